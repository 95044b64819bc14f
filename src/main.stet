// rowboat --listen HOST:PORT [--phase-time 2m] [--seed N]
//
// Serves the Republic of the Rowboat to players with line-by-line clients.

import cli
import net
import tasks
import server/listener
import ./briefing
import ./game { Game }
import ./harbor { Shared }
import ./room { HouseRules, Room }
import ./talk
import ./voyage { Voyage }

// Every move is a person's own, or is made by a bot in `carry_on`. A phase ends there too, unless
// time is called. The claims on those functions say for whom, and when.
claim never uses Game.act except [Voyage.play, Voyage.carry_on]
claim never uses Game.close_phase except [Voyage.call_time, Voyage.carry_on]
claim never uses Voyage.play except [Room.request]

// Only these read a secret. The first three claim whose it is, and the finale waits for the end.
claim never uses Game.secret except [
  Voyage.show,
  Voyage.brief,
  Voyage.next_bot_move,
  briefing.finale,
]

claim never uses Voyage.show except [Room.request]

type PhaseTime = Duration where it >= 1s, "has to be at least 1s"

data Options is cli.Cli {
  listen: net.Address,         // where players connect
  phase_time: PhaseTime = 2m,  // how long to wait for a proposal, a vote or a round of bargaining
  seed: Int?,                  // deals every voyage the same cards, ambitions and weather
}

// The exit code is 2 for a bad option, and 1 for any other failure.
fn main() {
  // The harbor has a seed only if the command line gave it one.
  claim before harbor.new(house_rules) {
    any cli.read<Options>(_) returned given { house_rules.seed == given.seed }
  }

  Options { listen: address, phase_time, seed } = cli.read<Options>("rowboat")
  with Shared = harbor.new(HouseRules { seed, phase_time }) {
    has_listened = listener.serve(
      address.host,
      address.port,
      talk.options(phase_time),
      port => Console.line("listening on {address.line_with_port(port)}"),
      connection => talk.handle_connection(edit connection),
      talk.send_goodbye,
      background: harbor.keep_time,
    )
    if not has_listened { tasks.quit(1) }
  }
}
