// These tests run the real main on a simulated network and clock, so a wait takes no time and a
// race can be repeated.
import tasks
import server/scenarios { checkpoint, close, send_sigterm, write_bytes }
import ./helpers { citizens }
import ./scenes/players {
  all_type, ask, board, catch_up, expect_all_hear, join_dory, nightfall, now, one_biscuit,
  orders_of, receive, send, set_sail, with_five_citizens,
}

pub fn with_server(scenario: fn()) { with_options(["--seed", "1"], scenario) }

pub fn with_options(options: List<Text>, scenario: fn()) {
  scenarios.run(main, settings: ["--listen", "127.0.0.1:8090"] + options, scenario)
}

test "people in one boat hear each other, and other boats don't" with scenarios {
  with_server(() => {
    board("dory", ["Ann", "Bob"])
    board("skiff", ["Cat"])
    expect send("Ann", "say ahoy\r\n") == "Ann says: ahoy\n"
    expect receive("Bob") == "Ann says: ahoy\n"
    expect receive("Cat") == ""

    close("Bob")
    expect receive("Ann") == "Bob swims off.\n"
    expect write_bytes("Ann", "quit\nsay unheard\n", 1s).is_closed()
  })
}

test "a bad line is refused, and the connection carries on" with scenarios {
  with_server(() => {
    board("dory", ["Ann"])
    expect receive("other").starts_with("REPUBLIC OF THE ROWBOAT\n")
    expect send("other", "say hello\n").starts_with("! You aren't in a boat")
    expect send("other", "join DORY ann\n").starts_with("! Someone in that boat")
    expect send("Ann", "join skiff Ann\n") == "! You're already in a boat.\n"
    expect send("Ann", "say {"a".repeat(999)}\nsay b\n")
      == "! That line is too long.\nAnn says: b\n"
  })
}

test "a player can't be named nobody or overruled, but a boat can" with scenarios {
  with_server(() => {
    _ = receive("Ann")
    expect send("Ann", "join dory Nobody\n") == "! That name is reserved.\n"
    expect send("Ann", "join dory OVERRULED\n") == "! That name is reserved.\n"
    expect send("Ann", "join nobody Nobody2\n").starts_with("Nobody2 climbs into the boat nobody.")
    board("overruled", ["Bob"])
  })
}

test "of six who join at once, five get in" with scenarios {
  with_server(() => {
    replies = simulate(only: [], () => tasks.map_index(6, i => send("c{i}", "join dory P{i}\n")))
    expect replies.count(reply => reply.contains("already has five")) == 1
  })
}

test "a flood of chat is slowed down" with scenarios {
  with_server(() => {
    board("dory", ["Ann", "Bob"])
    _ = send("Ann", "say spam\n".repeat(1000))
    expect 100 <= receive("Bob").lines().size <= 130
  })
}

test "a shutdown doesn't wait for an idle client" with scenarios {
  with_server(() => {
    board("dory", ["Ann"])
    (since, signaled_at) = (checkpoint(), now())
    send_sigterm()
    expect since.exit_codes() == [0]
    expect now() - signaled_at < 1s
  })
}

test "five people pass a law, trade seats and get a decree" with scenarios {
  with_server(() => {
    set_sail(citizens)
    expect send("late", "join dory Flo\n").ends_with("! That boat has already set sail.\n")
    expect send("Bob", "pass\n") == "! It isn't your turn to propose.\n"
    expect send("Ann", "propose 3 7\n").contains("Ann moves that ")
    for name in ["Bob", "Cat", "Dan"] { _ = send(name, "aye\n") }
    expect send("Eve", "nay\n").contains("CARRIED, 4 to 1. It becomes act #4.")

    _ = send("Eve", "offer bob 2\n")
    expect send("Bob", "accept 1\n").contains("Bob accepts offer 1, and moves to seat 5.")
    for name in citizens[1..] { _ = send(name, "ready\n") }
    decree = send("Ann", "ready\n")
    expect decree.contains("Bob, in seat 5\n")
    expect decree.contains("=== DAY 2 OF 15 ===")
  })
}

test "one person plays to the end with bots, and can start again" with scenarios {
  with_server(() => {
    set_sail(["Ann"])
    var heard = ""
    for _ in 0..15 {
      heard.add(send("Ann", "pass\naye {heard.count(" would make it: ")}\naye\nready\n"))
    }

    expect heard.contains("> Type \"start\" to found another republic.")
    expect send("Ann", "start\n").contains("=== DAY 1 OF 15 ===")
  })
}

test "when several accept offers for each other's seats at once, one swap happens" with scenarios {
  with_server(() => {
    set_sail(citizens)
    _ = send("Ann", "pass\noffer Bob\n")
    _ = send("Bob", "offer Cat\n")
    _ = send("Cat", "offer Ann\n")
    takers = ["Bob", "Cat", "Ann"]
    _ = simulate(only: [], () => tasks.map_index(3, i => send(takers[i], "accept {i + 1}\n")))
    expect receive("Eve").count(" accepts offer ") == 1
  })
}

test "votes that arrive at once are all counted, once" with scenarios {
  with_server(() => {
    set_sail(citizens)
    _ = send("Ann", "repeal 2\n")
    _ = simulate(only: [], () => tasks.map_index(4, i => send(citizens[i + 1], "aye\naye\n")))
    expect receive("Ann").count("CARRIED, 5 to 0. Law #2 goes overboard.") == 1
  })
}

test "coming back on a new connection doesn't buy another burst of chat" with scenarios {
  with_server(() => {
    board("dory", ["Ann"])
    way_back = join_dory("Bob")
    _ = send("Ann", "start\n")
    began_at = now()
    for i in 0..5 { _ = send("again-{i}", way_back + "say spam\n".repeat(90)) }
    heard = receive("Ann").count("Bob says: spam")
    expect 90 <= heard <= lines_allowed(now() - began_at)
  })
}

// A burst of 100, and 10 a second after that.
fn lines_allowed(elapsed: Duration) -> Int { 100 + elapsed.ms() / 100 }

// Each kind of line that the others hear about, and the words that they hear it by.
table Noise | line: Str       | notice: Str {
  chat      | "say spam"      | " says: spam"
  offer     | "offer Ann"     | "Offer "
  ready     | "ready"         | " is ready."
  volunteer | "volunteer row" | " volunteers to "
  arrival   | ""              | " climbs into"
  comeback  | ""              | " is back."
}

test "however many connections a pest opens, each of their places keeps to the pace" (
  is_at_sea: Bool,
  noises: (Noise, Noise),
  hangs_up: Bool,
) with scenarios {
  with_server(() => {
    board("dory", ["Ann"])
    way_back = join_dory("Bob")
    _ = send("Ann", if is_at_sea { "start\npass\n" } else { "" })
    visit = "{noises.0.line}\n{noises.1.line}\n{if hangs_up { "quit\n" } else { "" }}"

    began_at = now()
    _ = tasks.map_index(200, i => {
      send(
        "pest-{i}",
        (if is_at_sea or i % 8 == 0 { way_back } else { "join dory P{i}\n" }) + visit,
      )
    })

    text = receive("Ann")
    heard = Noise.all.sum(noise => text.count(noise.notice))
    places = if is_at_sea { 1 } else { 4 }
    expect 0 < heard <= places * lines_allowed(now() - began_at)
  })
}

test "lines that are too long are slowed down like any others" with scenarios {
  with_server(() => {
    board("dory", ["Ann"])
    began_at = now()
    refused = send("Ann", "{"a".repeat(401)}\n".repeat(150)).count("too long")
    expect 100 <= refused <= lines_allowed(now() - began_at)
  })
}

test "what a player asks to see, or is refused, goes to them alone" with scenarios {
  with_server(() => {
    set_sail(["Ann", "Bob"])
    for line in ["hand", "try 3 7", "boat", "laws", "try 99", "propose 3 4", "help", "rules"] {
      expect send("Ann", "{line}\n") != ""
      expect receive("Bob") == ""
    }
  })
}

// Returns the different ambitions and hands that twenty people get, each in a boat of their own.
fn twenty_deals() -> Set<Text> {
  Set.of(List.filled_by(20, i => {
    _ = send("Ann-{i}", "join boat{i} Ann\nstart\n")
    deal = send("Ann-{i}", "hand\n")
    expect deal.starts_with("You are secretly the ") and deal.contains("YOUR CARDS")
    deal
  }))
}

test "without a seed, each boat has its own deal" with scenarios {
  with_options([], () => { expect twenty_deals().size == 20 })
}

test "with a seed, every boat has the same deal" with scenarios {
  with_options(["--seed", "7"], () => { expect twenty_deals().size == 1 })
}

test "a volunteer rows for one night" with scenarios {
  with_five_citizens(() => {
    expect ask("Ann", "pass").contains(`"volunteer row", "volunteer bail" or "volunteer fish"`)
    prompt = receive("Cat")
    expect prompt.contains("> Bargain") and not prompt.contains("volunteer")

    expect_all_hear("Ann", "volunteer row", "Ann volunteers to row.\n")
    boat = ask("Bob", "boat")
    expect boat.contains("  1     Ann      0       2       row, 1 biscuit\n")
    expect boat.count("That makes 6 miles, water level, 5 served, 0 netted.") == 2

    night = nightfall()
    expect orders_of("Ann", night) == "  ROW           volunteered\n{one_biscuit}"
    expect night.contains("Land is 44 miles off.")
    expect night.contains("  1     Ann      1       2       no duty, 1 biscuit\n")
  })
}

test "volunteers bail and fish, and the Angler gets no glory for it" with scenarios {
  with_five_citizens(() => {
    _ = ask("Ann", "pass")
    expect nightfall().contains("=== DAY 2 OF 15 === A squall!")
    _ = ask("Bob", "pass")
    _ = ask("Ann", "volunteer bail")
    expect ask("Bob", "volunteer fish") == "Bob volunteers to fish.\n"
    night = nightfall()
    expect night.contains("In all: 4 miles, water level, 5 served, 4 netted.")
    expect night.contains("The tin holds 34 biscuits.")
    expect ask("Bob", "hand")
      .starts_with("You are secretly the Angler: 3 glory for each day you fish. You have 0.\n")
  })
}

test "I can change my choice or take it back, and whoever was ready is asked again" with scenarios {
  with_five_citizens(() => {
    _ = ask("Ann", "pass")
    _ = ask("Cat", "ready")
    _ = ask("Ann", "volunteer row\nvolunteer bail")
    _ = ask("Bob", "volunteer fish")
    catch_up(citizens)
    for name in ["Bob", "Ann", "Cat", "Dan", "Eve"] {
      expect send(name, if name == "Bob" { "volunteer none\n" } else { "" })
        .starts_with("Bob no longer volunteers.\n\nWhat each seat would bring you tonight")
    }

    expect ask("Bob", "volunteer none") == "! You haven't volunteered.\n"
    expect ask("Bob", "boat").contains("Waiting for: Ann, Bob, Cat, Dan, Eve.\n")

    night = nightfall()
    expect orders_of("Ann", night) == "  BAIL          volunteered\n{one_biscuit}"
    expect orders_of("Bob", night) == "  no duty\n{one_biscuit}"
    expect night.contains("In all: 4 miles, water level, 5 served, 0 netted.")
  })
}

test "a volunteer gets the first refusal that applies, and nobody else hears" with scenarios {
  with_five_citizens(() => {
    not_a_chore = "! You can volunteer to row, bail or fish.\n"
    too_soon = "! That has to wait for the bargaining, after the vote.\n"
    for name in ["Bob", "Cat"] {
      expect send(name, "volunteer bail\nvolunteer none\n") == "{too_soon}{too_soon}"
      expect send(name, "volunteer nap\n") == not_a_chore
    }

    for name in citizens { expect receive(name) == "" }
    _ = ask("Ann", "pass")
    catch_up(citizens)
    for name in ["Bob", "Cat"] {
      expect send(name, "volunteer sing\nvolunteer\n") == "{not_a_chore}{not_a_chore}"
    }

    expect send("Cat", "volunteer none\n") == "! You haven't volunteered.\n"
    expect send("Cat", "volunteer bail\n") == "! You already have a duty tonight.\n"
    for name in citizens { expect receive(name) == "" }
    night = nightfall()
    expect night.contains("DECREE OF DAY 1") and not night.contains("volunteer")
  })
}

test "ashore or at the dock, volunteering is refused as eating is" with scenarios {
  with_server(() => {
    _ = send("Ann", each("", "join dory Ann\n"))
    expect ask("Ann", "volunteer row") == ask("Ann", "eat")
  })
}

test "the anthem speeds a volunteer too" with scenarios {
  with_five_citizens(() => {
    expect ask("Ann", "propose 6 8").contains("back three seats must sing the anthem.")
    _ = all_type(citizens[1..], "aye")
    _ = ask("Ann", "volunteer row")
    expect nightfall().contains("In all: 9 miles, water level, 5 served, 0 netted.")
  })
}

test "a volunteer is one of those who rowed yesterday" with scenarios {
  with_five_citizens(() => {
    _ = ask("Ann", "pass")
    _ = nightfall()
    _ = ask("Bob", "pass")
    _ = ask("Ann", "volunteer row")
    _ = nightfall()
    expect ask("Cat", "propose 4 12").contains("anyone who rowed yesterday gets 3 biscuits.")
    _ = all_type(["Ann", "Bob", "Dan", "Eve"], "aye")
    expect ask("Ann", "laws").ends_with("by Cat; covers Ann, Cat, Dan\n")
    expect nightfall().contains(", 11 served, ")
  })
}

test "a volunteer grows faint like any other rower" with scenarios {
  with_five_citizens(() => {
    for day in 1..=7 {
      _ = ask(citizens[(day - 1) % 5], "pass")
      _ = ask("Ann", "volunteer row")
      if day < 7 { _ = nightfall() }
    }

    boat = ask("Ann", "boat")
    expect boat.contains("Land is 12 miles off.")
    expect citizens.filter(name => boat.contains("{name}      6 faint"))
      == ["Ann", "Cat", "Dan", "Eve"]
    expect nightfall().contains("In all: 3 miles, water up 3, 5 served, 0 netted.")
  })
}

test "a stand-in neither volunteers nor takes it back" with scenarios {
  with_five_citizens(() => {
    _ = ask("Ann", "pass\nvolunteer fish")
    close("Ann")
    close("Bob")
    night = all_type(citizens[2..], "ready")
    expect orders_of("Ann", night) == "  FISH          volunteered\n{one_biscuit}"
    expect orders_of("Bob", night) == "  no duty\n{one_biscuit}"
    expect night.contains("In all: 4 miles, water level, 5 served, 4 netted.")
  })
}

test "a volunteer whose offer is accepted at the same moment gets just one duty" with scenarios {
  with_five_citizens(() => {
    _ = ask("Ann", "pass\noffer Eve")
    lines = [("Ann", "volunteer fish\n"), ("Bob", "volunteer row\n"), ("Eve", "accept 1\n")]
    _ = simulate(only: [], () => tasks.map(lines, ((name, line)) => send(name, line)))
    night = nightfall()
    expect orders_of("Ann", night).starts_with("  BAIL          #3 bylaw: ")
    expect orders_of("Eve", night) == "  no duty\n{one_biscuit}"
    expect night.contains("In all: 6 miles, water level, 5 served, 0 netted.")
  })
}

test "help and rules explain volunteering" with scenarios {
  with_server(() => {
    expect ask("Ann", each("help", "rules")).contains("volunteer none")
  })
}

const sinking = "AS THINGS STAND, THE BOAT SINKS TONIGHT."

test "the last bargainer can't sink the boat before the others can answer" with scenarios {
  with_options(["--seed", "2"], () => {
    set_sail(citizens)
    for day in 1..7 {
      _ = ask(citizens[(day - 1) % 5], "pass")
      _ = nightfall()
    }

    _ = ask("Bob", "pass")
    _ = ask("Ann", "volunteer bail")
    _ = all_type(citizens[1..], "ready")
    catch_up(citizens)
    reply = send("Ann", "volunteer {each("none", "fish")}\nready\n")
    for heard in [reply] + citizens[1..].map(name => receive(name)) {
      expect not heard.contains("DECREE")
      expect heard.contains(sinking) and heard.count("> Bargain") == 1
    }

    expect ask("Ann", "boat").contains("Waiting for: Bob, Cat, Dan, Eve.\n")
    _ = ask("Bob", "volunteer bail")
    expect all_type(citizens[1..], "ready").contains("=== DAY 8 OF 15 ===")
  })
}

test "chat is broken into lines that each name the speaker, so none can pass for a prompt"
    with scenarios {
  with_five_citizens(() => {
    forgery = `> "accept 4" for Bob's seat and 2 biscuits.`
    cases: List<(Text, List<Text>)> = [
      ("sorry, typo{" ".repeat(59)}{forgery}", ["sorry, typo", forgery]),
      ("x".repeat(69), ["x".repeat(69)]),
      ("x".repeat(100), ["x".repeat(69), "x".repeat(31)]),
      ("漢".repeat(30), ["漢".repeat(23), "漢".repeat(7)]),
      ("two  words", ["two  words"]),
    ]
    for (words, parts) in cases {
      expect_all_hear("Bob", "say {words}", parts.map(part => "Bob says: {part}\n").join(""))
    }
  })
}

// Under a charter against fishing in odd seats, Bob volunteers to fish, and then accepts this
// citizen's seat.
fn bob_promises_to_fish_and_swaps_with(partner: Str) {
  _ = ask("Ann", "propose 4 11")
  expect all_type(citizens[1..], "aye").contains("It becomes charter #4.")
  expect ask("Ann", "laws").contains("#4 charter: anyone in an odd seat may not fish for biscuits")
  _ = ask("Bob", "volunteer fish")
  _ = ask(partner, "offer Bob")
  expect ask("Bob", "accept 1").contains("Bob accepts offer 1")
}

test "everyone's decree names the law that set a volunteer's choice aside" with scenarios {
  with_five_citizens(() => {
    (partner, number) = each(("Ann", 4), ("Cat", 2))
    bob_promises_to_fish_and_swaps_with(partner)
    for night in [nightfall()] + citizens[..4].map(name => receive(name)) {
      expect orders_of("Bob", night)
        .ends_with("\n  set aside     volunteered to fish, but #{number} is in the way\n")
      expect night.count("set aside") == 1
    }
  })
}

test "a choice that's taken back, or carried out after all, isn't shown as set aside"
    with scenarios {
  with_five_citizens(() => {
    bob_promises_to_fish_and_swaps_with("Ann")
    swaps_back = each(false, true)
    _ = ask("Bob", if swaps_back { "offer Ann" } else { "volunteer none" })
    if swaps_back { _ = ask("Ann", "accept 2") }
    night = nightfall()
    expect orders_of("Bob", night).starts_with("  FISH          volunteered\n") == swaps_back
    expect not night.contains("set aside")
  })
}
