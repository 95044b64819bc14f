// These tests run the real main on a simulated network and clock, so a wait takes no time and a
// race can be repeated.
import tasks
import server/scenarios { checkpoint, close, send_sigterm, write_bytes }

fn with_server(scenario: fn()) {
  scenarios.run(main, settings: ["--listen", "127.0.0.1:8090"], scenario)
}

// Sends text on the named connection, which stays open, and returns what arrives within a second.
fn send(connection: Str, text: Str) -> Text {
  write_bytes(connection, text, 1s).bytes().utf8_lossy()
}

fn receive(connection: Str) -> Text { send(connection, "") }

// Each name is also that player's connection. Nobody has anything left to read afterward.
fn board(boat: Str, names: [Str]) {
  for name in names {
    expect send(name, "join {boat} {name}\n").contains("{name} climbs into")
  }

  for name in names { _ = receive(name) }
}

test "people in one boat hear each other, and other boats don't" with scenarios {
  with_server(() => {
    board("dory", ["Ann", "Bob"])
    board("skiff", ["Cy"])
    expect send("Ann", "say ahoy\r\n") == "Ann says: ahoy\n"
    expect receive("Bob") == "Ann says: ahoy\n"
    expect receive("Cy") == ""

    close("Bob")
    expect receive("Ann") == "Bob swims off.\n"
    expect write_bytes("Ann", "quit\nsay unheard\n", 1s).is_closed()
  })
}

test "a bad line is refused, and the connection carries on" with scenarios {
  with_server(() => {
    board("dory", ["Ann"])
    expect receive("other").starts_with("REPUBLIC OF THE ROWBOAT\n")
    expect send("other", "say hello\n").starts_with("! You aren't in a boat")
    expect send("other", "join DORY ann\n").starts_with("! Someone in that boat")
    expect send("Ann", "join skiff Ann\n") == "! You're already in a boat.\n"
    expect send("Ann", "say {"a".repeat(999)}\nsay b\n")
      == "! That line is too long.\nAnn says: b\n"
  })
}

test "of six who join at once, five get in" with scenarios {
  with_server(() => {
    replies = simulate(only: [], () => tasks.map_index(6, i => send("c{i}", "join dory P{i}\n")))
    expect replies.count(reply => reply.contains("already has five")) == 1
  })
}

test "a flood of chat is slowed down" with scenarios {
  with_server(() => {
    board("dory", ["Ann", "Bob"])
    _ = send("Ann", "say spam\n".repeat(1000))
    expect 100 <= receive("Bob").lines().size <= 130
  })
}

test "a shutdown doesn't wait for an idle client" with scenarios {
  with_server(() => {
    board("dory", ["Ann"])
    since = checkpoint()
    send_sigterm()
    expect since.exit_codes() == [0]
    elapsed_ms = checkpoint().at - since.at
    expect elapsed_ms < 1000
  })
}
