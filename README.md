# Republic of the Rowboat

A lawmaking game for five castaways, played over TCP with a plain line-by-line client. The boat has declared independence, everyone has a secret ambition, and they all share a leak. Bots take any empty seats, so one to five people can play.

Each day one citizen proposes a law from phrase cards, everyone votes, and then everyone may bargain for seats. The server settles conflicts by rank, narrowness and age, and prints a decree:

    Gull, in seat 5
      BAIL          #3 bylaw: the citizen in the stern must bail
      3 biscuits    #4 bylaw: the poorest citizen gets 3 biscuits
      overruled     #2 bylaw: anyone in the back three seats must row
                    beaten by #3, which is narrower: it covers 1, not 3
      overruled     #1 bylaw: everyone gets 1 biscuit
                    beaten by #4, which is narrower: it covers 1, not 5

Row 50 miles in 15 days without sinking, and the citizen who did best by their ambition wins.

## Running it

    stet build
    tmp/main --listen 127.0.0.1:9000

Each player connects with a client such as `nc 127.0.0.1 9000`, and types lines like these:

    join dory Ann
    start
    try 1 3 7
    propose 3 7
    offer Gull 2
    ready

Friends who join the same boat before `start` sail together. `rules` explains the game, and `help` lists the commands. A line from the server that begins with `>` says what you can do next, and one that begins with `!` is a refusal.

`--phase-time 45s` changes how long people may keep each other waiting, from 2 minutes. `--seed 7` gives every voyage the same deal, so anyone who knows the seed can learn the secrets. Games are kept in memory, and connections aren't encrypted.

## What's proved
These hold for every set of laws and every seating.
- Nobody gets two duties, except singing with rowing or bailing, and nobody gets a duty that a standing law forbids them.
- Every law that covers a citizen either stands or is recorded with a law that beat it. The winner stands, contradicts it, and isn't behind it by rank, then narrowness, then age. Whom a phrase covers, and which orders contradict each other beyond the line above, are only tested.
- A vote is counted under the laws as they were before it, and the same ballots would give the same result for any other new law. Five ayes carry any motion. The arithmetic of other counts is only tested.
- A decree serves no more biscuits than the tin held that morning, and nobody more than their ration. Nobody goes short while a biscuit is left. Who goes short first is only tested.
- The biscuits in the tin, in pockets and eaten always add up to those that came aboard.
- Nobody shares a seat. Seats change only when an open offer is accepted for the citizen it was made to, and then its two parties get its stated seats and price.

## What's only tested
- The printed text. test/voyages.py plays whole voyages on the built server, and audits each decree from its text alone. With 2,000 boats and 6,000 players at once, the server used about 210 MB.
- That ambitions and cards stay private, and that each line acts for the player who sent it.
- Rowing, bailing, hunger, scoring and the bots.
- The clock, leaving and rejoining, and players who act at the same moment.

## The code
From the rules outward, in src/:
- `crew`, `phrase`, `court`, `decree`, `boat`, `assembly` and `market` are the laws and their effects.
- `hand`, `ambition` and `game` make a game of them, and `bot` plays it.
- `gazette` and `news` print what's public, and `briefing` what's private.
- `voyage`, `room`, `harbor`, `command` and `talk` connect the players to it.
