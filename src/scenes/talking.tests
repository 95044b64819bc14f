// Chat, and the pace at which a client's lines are taken.
import tasks
import server/scenarios { close, write_bytes }
import /src/main { with_server }
import ./players { board, expect_all_hear, join_dory, now, receive, send, with_five_citizens }

// A burst of 100, and 10 a second after that.
fn lines_allowed(elapsed: Duration) -> Int { 100 + elapsed.ms() / 100 }

test "people in one boat hear each other, and other boats don't" with scenarios {
  with_server(() => {
    board("dory", ["Ann", "Bob"])
    board("skiff", ["Cat"])
    expect send("Ann", "say ahoy\r\n") == "Ann says: ahoy\n"
    expect receive("Bob") == "Ann says: ahoy\n"
    expect receive("Cat") == ""

    close("Bob")
    expect receive("Ann") == "Bob swims off.\n"
    expect write_bytes("Ann", "quit\nsay unheard\n", 1s).is_closed()
  })
}

test "chat is broken into lines that each name the speaker, so none can pass for a prompt"
    with scenarios {
  with_five_citizens(() => {
    forgery = `> "accept 4" for Bob's seat and 2 biscuits.`
    cases: List<(Text, List<Text>)> = [
      ("sorry, typo{" ".repeat(59)}{forgery}", ["sorry, typo", forgery]),
      ("x".repeat(69), ["x".repeat(69)]),
      ("x".repeat(100), ["x".repeat(69), "x".repeat(31)]),
      ("漢".repeat(30), ["漢".repeat(23), "漢".repeat(7)]),
      ("two  words", ["two  words"]),
    ]
    for (words, parts) in cases {
      expect_all_hear("Bob", "say {words}", parts.map(part => "Bob says: {part}\n").join(""))
    }
  })
}

test "a flood of chat is slowed down" with scenarios {
  with_server(() => {
    board("dory", ["Ann", "Bob"])
    _ = send("Ann", "say spam\n".repeat(1000))
    expect 100 <= receive("Bob").lines().size <= 130
  })
}

test "lines that are too long are slowed down like any others" with scenarios {
  with_server(() => {
    board("dory", ["Ann"])
    began_at = now()
    refused = send("Ann", "{"a".repeat(401)}\n".repeat(150)).count("too long")
    expect 100 <= refused <= lines_allowed(now() - began_at)
  })
}

test "coming back on a new connection doesn't buy another burst of chat" with scenarios {
  with_server(() => {
    board("dory", ["Ann"])
    way_back = join_dory("Bob")
    _ = send("Ann", "start\n")
    began_at = now()
    for i in 0..5 { _ = send("again-{i}", way_back + "say spam\n".repeat(90)) }
    heard = receive("Ann").count("Bob says: spam")
    expect 90 <= heard <= lines_allowed(now() - began_at)
  })
}

// Each kind of line that the others hear about, and the words that they hear it by.
table Noise | line: Str       | notice: Str {
  chat      | "say spam"      | " says: spam"
  offer     | "offer Ann"     | "Offer "
  ready     | "ready"         | " is ready."
  volunteer | "volunteer row" | " volunteers to "
  arrival   | ""              | " climbs into"
  comeback  | ""              | " is back."
}

test "however many connections a pest opens, each of their places keeps to the pace" (
  is_at_sea: Bool,
  noises: (Noise, Noise),
  hangs_up: Bool,
) with scenarios {
  with_server(() => {
    board("dory", ["Ann"])
    way_back = join_dory("Bob")
    _ = send("Ann", if is_at_sea { "start\npass\n" } else { "" })
    visit = "{noises.0.line}\n{noises.1.line}\n{if hangs_up { "quit\n" } else { "" }}"

    began_at = now()
    _ = tasks.map_index(200, i => {
      send(
        "pest-{i}",
        (if is_at_sea or i % 8 == 0 { way_back } else { "join dory P{i}\n" }) + visit,
      )
    })

    text = receive("Ann")
    heard = Noise.all.sum(noise => text.count(noise.notice))
    places = if is_at_sea { 1 } else { 4 }
    expect 0 < heard <= places * lines_allowed(now() - began_at)
  })
}
