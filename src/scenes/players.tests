// What the players do in a scene. Each has a connection of their own, under their name.
import server/scenarios { checkpoint, wait, write_bytes }
import /src/helpers { citizens, ticket_in }
import /src/main { with_options }

// Sends text on the named connection, which stays open, and returns what arrives within a second.
pub fn send(connection: Str, text: Str) -> Text {
  write_bytes(connection, text, 1s).bytes().utf8_lossy()
}

pub fn receive(connection: Str) -> Text { send(connection, "") }

// Reads whatever these people have been sent so far.
pub fn catch_up(names: [Text]) {
  for name in names { _ = receive(name) }
}

// Each of these people types the line. Returns what the last of them is sent in reply.
pub fn all_type(names: [Text], line: Str) -> Text {
  var reply = ""
  for name in names {
    _ = receive(name)
    reply = send(name, "{line}\n")
  }

  reply
}

// Unlike `send`, this leaves out what was sent before the line.
pub fn ask(name: Str, line: Str) -> Text { all_type([name], line) }

// One of the five types the line. Returns what they're sent, and then what each of the others is.
pub fn heard_by_all(name: Str, line: Str) -> List<Text> {
  catch_up(citizens)
  reply = send(name, "{line}\n")
  [reply] + citizens.filter(other => other != name).map(other => receive(other))
}

// Expects the line to get this reply, and the other four to hear the same.
pub fn expect_all_hear(name: Str, line: Str, reply: Str) {
  for heard in heard_by_all(name, line) { expect heard == reply }
}

// Sends the text, and expects these last words and the end of the connection.
pub fn expect_closed_with(connection: Str, text: Str, last_words: Str) {
  reply = write_bytes(connection, text, 1s)
  expect reply.bytes() == last_words
  expect reply.is_closed()
}

// Nobody has anything left to read afterward.
pub fn board(boat: Str, names: [Text]) {
  for name in names {
    expect send(name, "join {boat} {name}\n").contains("{name} climbs into")
  }

  catch_up(names)
}

// Joins the boat dory, and returns the line that the player was told to come back with.
pub fn join_dory(name: Str) -> Text {
  "rejoin dory {ticket_in(send(name, "join dory {name}\n"), "dory")}\n"
}

pub fn set_sail(names: [Text]) {
  board("dory", names)
  expect send(names[0], "start\n").contains("=== DAY 1 OF 15 ===")
  catch_up(names)
}

// Returns the line to come back with.
pub fn sail_alone(name: Str) -> Text {
  way_back = join_dory(name)
  _ = send(name, "start\n")
  way_back
}

// Ann, Bob, Cat, Dan and Eve have just set sail, in that order from the bow.
pub fn with_five_citizens(scenario: fn()) {
  with_options(["--seed", "7"], () => {
    set_sail(citizens)
    scenario()
  })
}

// Ends the day with everyone ready. Returns the decree and the next morning.
pub fn nightfall() -> Text { all_type(citizens, "ready") }

// Returns the numbers of the cards that `hand` shows.
pub fn cards_of(name: Str) -> List<Int> {
  ask(name, "hand")
    .lines()[2..]
    .filter_map(line => line.words().filter_map(word => word.to_int()).first())
}

// Returns what the decree in this text says of one citizen.
pub fn orders_of(name: Str, text: Str) -> Text {
  below = (text.cut_text("\n{name}, in seat ").1 else panic("there's no decree")).lines()[1..]
  size = below.find_where(line => not line.starts_with(" ")) else panic("a decree has totals")
  below[..size].map(line => "{line}\n").join("")
}

pub const one_biscuit = "  1 biscuit     #1 bylaw: everyone gets 1 biscuit\n"

pub fn now() -> Moment { Moment.from_ms(checkpoint().at) }

// Doesn't wait if that time has passed.
pub fn wait_until(time: Moment) { wait(max(time - now(), 0s)) }
