import ./room { HouseRules }

with Shared = harbor.new(HouseRules { seed: 1, phase_time: 2m })

fn connect() -> SessionId { shared_state.change(Shared, (state, _) => state.connect()) }

// Does what a connection's loop does with a line that it has read. Returns what the client is sent,
// or none if that's the end of the connection.
fn take_turn(session: SessionId, line: Str) -> Text? {
  while answer(session, :whole(copy line.bytes)) is :wait(delay) { _ = tasks.sleep(delay) }
  outbox = shared_state.change(Shared, (state, _) => state.take_output(session))
  if not outbox.is_last { return outbox.text }
  disconnect(session)
  none
}

type Slot = Int where 0 <= it < 4
type Attempt = as_ann | as_bob | wrong_ticket | newcomer | chat

// A connection only learns that it has been replaced after its next line, which is the worst
// timing.
test "whatever order their lines arrive in, nobody who stays is left without a connection" (
  is_at_sea: Bool,
  attempts: List<(Slot, Attempt)>,
) {
  var sessions = List.filled_by(4, _ => connect())
  watcher = connect()
  ways_back = [(sessions[0], "Ann"), (sessions[1], "Bob"), (watcher, "Cy")].map(
    ((session, name)) => {
      rest = take_turn(session, "join dory {name}")?.cut_text("come back with: ").1
      Text((rest else panic("no ticket was given")).lines()[0])
    }
  )

  if is_at_sea { _ = take_turn(watcher, "start") }
  for (slot, attempt) in attempts {
    line: Text = match attempt {
      :as_ann => ways_back[0]
      :as_bob => ways_back[1]
      :wrong_ticket => "rejoin dory 0"
      :newcomer => "join dory P{slot}"
      :chat => "say ahoy"
    }

    if take_turn(sessions[slot], line) is none { sessions[slot] = connect() }
  }

  for session in sessions { _ = take_turn(session, "say still here") }
  heard = take_turn(watcher, "") else panic("nobody else has Cy's ticket")
  expect not heard.contains("A bot takes over") and not heard.contains("swims off")
  for name in ["Ann", "Bob"] { expect heard.count("{name} says: still here") == 1 }
}
