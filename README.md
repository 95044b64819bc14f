# Republic of the Rowboat

A lawmaking game for five castaways, played over TCP with a plain line-by-line client.
