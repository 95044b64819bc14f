import ./helpers { ticket_in }
import ./room { HouseRules }

with Shared = harbor.new(HouseRules { seed: 1, phase_time: 2m })

fn connect() -> SessionId { shared_state.change(Shared, (state, _) => state.connect()) }

// Does what a connection's loop does with a line that it has read. Returns what the client is sent,
// or none if that's the end of the connection.
fn take_turn(session: SessionId, line: Str) -> Text? {
  while answer(session, :whole(copy line.bytes)) is :wait(delay) { _ = tasks.sleep(delay) }
  outbox = shared_state.change(Shared, (state, _) => state.take_output(session))
  if not outbox.is_last { return outbox.text }
  disconnect(session)
  none
}

type Slot = Int where 0 <= it < 4
type Attempt = as_ann | as_bob | wrong_ticket | newcomer | chat

// A connection only learns that it has been replaced after its next line, which is the worst
// timing.
test "whatever order their lines arrive in, nobody who stays is left without a connection" (
  is_at_sea: Bool,
  attempts: List<(Slot, Attempt)>,
) {
  var sessions = List.filled_by(4, _ => connect())
  watcher = connect()
  ways_back = [(sessions[0], "Ann"), (sessions[1], "Bob"), (watcher, "Cat")].map(
    ((session, name)) => {
      reply = take_turn(session, "join dory {name}") else panic("joining closes no connection")
      "rejoin dory {ticket_in(reply, "dory")}"
    }
  )

  if is_at_sea { _ = take_turn(watcher, "start") }
  for (slot, attempt) in attempts {
    line: Text = match attempt {
      :as_ann => ways_back[0]
      :as_bob => ways_back[1]
      :wrong_ticket => "rejoin dory 0"
      :newcomer => "join dory P{slot}"
      :chat => "say ahoy"
    }

    if take_turn(sessions[slot], line) is none { sessions[slot] = connect() }
  }

  for session in sessions { _ = take_turn(session, "say still here") }
  heard = take_turn(watcher, "") else panic("nobody else has Cat's ticket")
  expect not heard.contains("A bot takes over") and not heard.contains("swims off")
  for name in ["Ann", "Bob"] { expect heard.count("{name} says: still here") == 1 }
}

table Glyph | spelling: Str {
  space     | " "
  letter    | "x"
  accented  | "é"
  han       | "漢"
  emoji     | "🚣"
}

type NameSize = Int where 1 <= it <= 12
type RunSize = Int where 1 <= it <= 80

// Expects the boat to hear all the words, in lines that name the speaker and are as full as fits.
fn expect_heard_as_chat(name: Str, words: Str) {
  (speaker, hearer) = (connect(), connect())
  _ = take_turn(speaker, "join {name} {name}")
  _ = take_turn(hearer, "join {name} Ann")
  _ = take_turn(speaker, "say {words}")
  heard = take_turn(hearer, "") else panic("chat closes no connection")
  expect heard.ends_with("\n")

  var unheard = words
  for line in heard.lines() {
    expect line.size <= 79
    part = line.strip_prefix("{name} says: ") else panic("a line has no speaker")
    expect not part.is_empty() and part == part.trim()
    after = unheard.strip_prefix(part) else panic("the words were changed")
    unheard = after.trim_start()
    next_word = unheard.words().first() else continue
    if after.starts_with(" ") {
      expect line.size + after.size - unheard.size + next_word.size > 79
    } else {
      expect not part.contains(" ") and line.size + next_word.char_list()[0].utf8_size() > 79
    }
  }

  expect unheard == ""
  for session in [speaker, hearer] { disconnect(session) }
}

test "every line of chat names its speaker and fits 79 bytes, and is broken as late as it can be" (
  name_size: NameSize,
  runs: List<(Glyph, RunSize, Bool)>,
) {
  typed = runs.map(((glyph, size, has_gap)) => {
    glyph.spelling.repeat(size) + if has_gap { " " } else { "" }
  })

  expect_heard_as_chat("B".repeat(name_size), "x{typed.join("")}".first_bytes(396).trim())
}

test "chat is broken rightly wherever its spaces fall around the limit" {
  head = each("x", "x x")
  for at in 62..=72 {
    for gap in 1..=3 {
      for tail in ["y", "y y", "漢漢", "y".repeat(70)] {
        expect_heard_as_chat("Bob", "{head}{"x".repeat(at)}{" ".repeat(gap)}{tail}")
      }
    }
  }
}
