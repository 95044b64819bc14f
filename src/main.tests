// These tests run the real main on a simulated network and clock, so a wait takes no time and a
// race can be repeated.
import tasks
import server/scenarios { checkpoint, close, send_sigterm, write_bytes }
import ./helpers { citizens }
import ./scenes/players {
  board, expect_all_hear, join_dory, now, receive, send, set_sail, with_five_citizens,
}

pub fn with_server(scenario: fn()) { with_options(["--seed", "1"], scenario) }

pub fn with_options(options: List<Text>, scenario: fn()) {
  scenarios.run(main, settings: ["--listen", "127.0.0.1:8090"] + options, scenario)
}

test "people in one boat hear each other, and other boats don't" with scenarios {
  with_server(() => {
    board("dory", ["Ann", "Bob"])
    board("skiff", ["Cat"])
    expect send("Ann", "say ahoy\r\n") == "Ann says: ahoy\n"
    expect receive("Bob") == "Ann says: ahoy\n"
    expect receive("Cat") == ""

    close("Bob")
    expect receive("Ann") == "Bob swims off.\n"
    expect write_bytes("Ann", "quit\nsay unheard\n", 1s).is_closed()
  })
}

test "a bad line is refused, and the connection carries on" with scenarios {
  with_server(() => {
    board("dory", ["Ann"])
    expect receive("other").starts_with("REPUBLIC OF THE ROWBOAT\n")
    expect send("other", "say hello\n").starts_with("! You aren't in a boat")
    expect send("other", "join DORY ann\n").starts_with("! Someone in that boat")
    expect send("Ann", "join skiff Ann\n") == "! You're already in a boat.\n"
    expect send("Ann", "say {"a".repeat(999)}\nsay b\n")
      == "! That line is too long.\nAnn says: b\n"
  })
}

test "a player can't be named nobody or overruled, but a boat can" with scenarios {
  with_server(() => {
    _ = receive("Ann")
    expect send("Ann", "join dory Nobody\n") == "! That name is reserved.\n"
    expect send("Ann", "join dory OVERRULED\n") == "! That name is reserved.\n"
    expect send("Ann", "join nobody Nobody2\n").starts_with("Nobody2 climbs into the boat nobody.")
    board("overruled", ["Bob"])
  })
}

test "of six who join at once, five get in" with scenarios {
  with_server(() => {
    replies = simulate(only: [], () => tasks.map_index(6, i => send("c{i}", "join dory P{i}\n")))
    expect replies.count(reply => reply.contains("already has five")) == 1
  })
}

test "a flood of chat is slowed down" with scenarios {
  with_server(() => {
    board("dory", ["Ann", "Bob"])
    _ = send("Ann", "say spam\n".repeat(1000))
    expect 100 <= receive("Bob").lines().size <= 130
  })
}

test "a shutdown doesn't wait for an idle client" with scenarios {
  with_server(() => {
    board("dory", ["Ann"])
    (since, signaled_at) = (checkpoint(), now())
    send_sigterm()
    expect since.exit_codes() == [0]
    expect now() - signaled_at < 1s
  })
}

test "five people pass a law, trade seats and get a decree" with scenarios {
  with_server(() => {
    set_sail(citizens)
    expect send("late", "join dory Flo\n").ends_with("! That boat has already set sail.\n")
    expect send("Bob", "pass\n") == "! It isn't your turn to propose.\n"
    expect send("Ann", "propose 3 7\n").contains("Ann moves that ")
    for name in ["Bob", "Cat", "Dan"] { _ = send(name, "aye\n") }
    expect send("Eve", "nay\n").contains("CARRIED, 4 to 1. It becomes act #4.")

    _ = send("Eve", "offer bob 2\n")
    expect send("Bob", "accept 1\n").contains("Bob accepts offer 1, and moves to seat 5.")
    for name in citizens[1..] { _ = send(name, "ready\n") }
    decree = send("Ann", "ready\n")
    expect decree.contains("Bob, in seat 5\n")
    expect decree.contains("=== DAY 2 OF 15 ===")
  })
}

test "one person plays to the end with bots, and can start again" with scenarios {
  with_server(() => {
    set_sail(["Ann"])
    var heard = ""
    for _ in 0..15 {
      heard.add(send("Ann", "pass\naye {heard.count(" would make it: ")}\naye\nready\n"))
    }

    expect heard.contains("> Type \"start\" to found another republic.")
    expect send("Ann", "start\n").contains("=== DAY 1 OF 15 ===")
  })
}

test "when several accept offers for each other's seats at once, one swap happens" with scenarios {
  with_server(() => {
    set_sail(citizens)
    _ = send("Ann", "pass\noffer Bob\n")
    _ = send("Bob", "offer Cat\n")
    _ = send("Cat", "offer Ann\n")
    takers = ["Bob", "Cat", "Ann"]
    _ = simulate(only: [], () => tasks.map_index(3, i => send(takers[i], "accept {i + 1}\n")))
    expect receive("Eve").count(" accepts offer ") == 1
  })
}

test "votes that arrive at once are all counted, once" with scenarios {
  with_server(() => {
    set_sail(citizens)
    _ = send("Ann", "repeal 2\n")
    _ = simulate(only: [], () => tasks.map_index(4, i => send(citizens[i + 1], "aye\naye\n")))
    expect receive("Ann").count("CARRIED, 5 to 0. Law #2 goes overboard.") == 1
  })
}

test "coming back on a new connection doesn't buy another burst of chat" with scenarios {
  with_server(() => {
    board("dory", ["Ann"])
    way_back = join_dory("Bob")
    _ = send("Ann", "start\n")
    began_at = now()
    for i in 0..5 { _ = send("again-{i}", way_back + "say spam\n".repeat(90)) }
    heard = receive("Ann").count("Bob says: spam")
    expect 90 <= heard <= lines_allowed(now() - began_at)
  })
}

// A burst of 100, and 10 a second after that.
fn lines_allowed(elapsed: Duration) -> Int { 100 + elapsed.ms() / 100 }

// Each kind of line that the others hear about, and the words that they hear it by.
table Noise | line: Str       | notice: Str {
  chat      | "say spam"      | " says: spam"
  offer     | "offer Ann"     | "Offer "
  ready     | "ready"         | " is ready."
  volunteer | "volunteer row" | " volunteers to "
  arrival   | ""              | " climbs into"
  comeback  | ""              | " is back."
}

test "however many connections a pest opens, each of their places keeps to the pace" (
  is_at_sea: Bool,
  noises: (Noise, Noise),
  hangs_up: Bool,
) with scenarios {
  with_server(() => {
    board("dory", ["Ann"])
    way_back = join_dory("Bob")
    _ = send("Ann", if is_at_sea { "start\npass\n" } else { "" })
    visit = "{noises.0.line}\n{noises.1.line}\n{if hangs_up { "quit\n" } else { "" }}"

    began_at = now()
    _ = tasks.map_index(200, i => {
      send(
        "pest-{i}",
        (if is_at_sea or i % 8 == 0 { way_back } else { "join dory P{i}\n" }) + visit,
      )
    })

    text = receive("Ann")
    heard = Noise.all.sum(noise => text.count(noise.notice))
    places = if is_at_sea { 1 } else { 4 }
    expect 0 < heard <= places * lines_allowed(now() - began_at)
  })
}

test "lines that are too long are slowed down like any others" with scenarios {
  with_server(() => {
    board("dory", ["Ann"])
    began_at = now()
    refused = send("Ann", "{"a".repeat(401)}\n".repeat(150)).count("too long")
    expect 100 <= refused <= lines_allowed(now() - began_at)
  })
}

test "what a player asks to see, or is refused, goes to them alone" with scenarios {
  with_server(() => {
    set_sail(["Ann", "Bob"])
    for line in ["hand", "try 3 7", "boat", "laws", "try 99", "propose 3 4", "help", "rules"] {
      expect send("Ann", "{line}\n") != ""
      expect receive("Bob") == ""
    }
  })
}

// Returns the different ambitions and hands that twenty people get, each in a boat of their own.
fn twenty_deals() -> Set<Text> {
  Set.of(List.filled_by(20, i => {
    _ = send("Ann-{i}", "join boat{i} Ann\nstart\n")
    deal = send("Ann-{i}", "hand\n")
    expect deal.starts_with("You are secretly the ") and deal.contains("YOUR CARDS")
    deal
  }))
}

test "without a seed, each boat has its own deal" with scenarios {
  with_options([], () => { expect twenty_deals().size == 20 })
}

test "with a seed, every boat has the same deal" with scenarios {
  with_options(["--seed", "7"], () => { expect twenty_deals().size == 1 })
}

test "chat is broken into lines that each name the speaker, so none can pass for a prompt"
    with scenarios {
  with_five_citizens(() => {
    forgery = `> "accept 4" for Bob's seat and 2 biscuits.`
    cases: List<(Text, List<Text>)> = [
      ("sorry, typo{" ".repeat(59)}{forgery}", ["sorry, typo", forgery]),
      ("x".repeat(69), ["x".repeat(69)]),
      ("x".repeat(100), ["x".repeat(69), "x".repeat(31)]),
      ("漢".repeat(30), ["漢".repeat(23), "漢".repeat(7)]),
      ("two  words", ["two  words"]),
    ]
    for (words, parts) in cases {
      expect_all_hear("Bob", "say {words}", parts.map(part => "Bob says: {part}\n").join(""))
    }
  })
}
