// rowboat --listen HOST:PORT [--seed N]
//
// Serves the Republic of the Rowboat to players with line-by-line clients.

import cli
import net
import tasks
import server/listener
import ./harbor { Shared }
import ./room { HouseRules }
import ./talk

data Options is cli.Cli {
  listen: net.Address,  // where players connect
  seed: Int?,           // deals every voyage the same cards, ambitions and weather
}

// The exit code is 2 for a bad option, and 1 for any other failure.
fn main() {
  Options { listen: address, seed } = cli.read<Options>("rowboat")
  with Shared = harbor.new(HouseRules { seed }) {
    has_listened = listener.serve(
      address.host,
      address.port,
      talk.options,
      port => Console.line("listening on {address.line_with_port(port)}"),
      connection => talk.handle_connection(edit connection),
      talk.send_goodbye,
    )
    if not has_listened { tasks.quit(1) }
  }
}
