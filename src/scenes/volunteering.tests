// Volunteering for a night's work.
import tasks
import server/scenarios { close }
import /src/helpers { citizens }
import /src/main { with_options, with_server }
import ./players {
  all_type, ask, catch_up, expect_all_hear, heard_by_all, nightfall, one_biscuit, orders_of,
  receive, send, set_sail, with_five_citizens,
}

const sinking = "AS THINGS STAND, THE BOAT SINKS TONIGHT."

// Under a charter against fishing in odd seats, Bob volunteers to fish, and then accepts this
// citizen's seat.
fn bob_promises_to_fish_and_swaps_with(partner: Str) {
  _ = ask("Ann", "propose 4 11")
  expect all_type(citizens[1..], "aye").contains("It becomes charter #4.")
  expect ask("Ann", "laws").contains("#4 charter: anyone in an odd seat may not fish for biscuits")
  _ = ask("Bob", "volunteer fish")
  _ = ask(partner, "offer Bob")
  expect ask("Bob", "accept 1").contains("Bob accepts offer 1")
}

test "help and rules explain volunteering" with scenarios {
  with_server(() => {
    expect ask("Ann", each("help", "rules")).contains("volunteer none")
  })
}

test "a volunteer rows for one night" with scenarios {
  with_five_citizens(() => {
    expect ask("Ann", "pass").contains(`"volunteer row", "volunteer bail" or "volunteer fish"`)
    prompt = receive("Cat")
    expect prompt.contains("> Bargain") and not prompt.contains("volunteer")

    expect_all_hear("Ann", "volunteer row", "Ann volunteers to row.\n")
    boat = ask("Bob", "boat")
    expect boat.contains("  1     Ann      0       2       row, 1 biscuit\n")
    expect boat.count("That makes 6 miles, water level, 5 served, 0 netted.") == 2

    night = nightfall()
    expect orders_of("Ann", night) == "  ROW           volunteered\n{one_biscuit}"
    expect night.contains("Land is 44 miles off.")
    expect night.contains("  1     Ann      1       2       no duty, 1 biscuit\n")
  })
}

test "volunteers bail and fish, and the Angler gets no glory for it" with scenarios {
  with_five_citizens(() => {
    _ = ask("Ann", "pass")
    expect nightfall().contains("=== DAY 2 OF 15 === A squall!")
    _ = ask("Bob", "pass")
    _ = ask("Ann", "volunteer bail")
    expect ask("Bob", "volunteer fish") == "Bob volunteers to fish.\n"
    night = nightfall()
    expect night.contains("In all: 4 miles, water level, 5 served, 4 netted.")
    expect night.contains("The tin holds 34 biscuits.")
    expect ask("Bob", "hand")
      .starts_with("You are secretly the Angler: 3 glory for each day you fish. You have 0.\n")
  })
}

test "the anthem speeds a volunteer too" with scenarios {
  with_five_citizens(() => {
    expect ask("Ann", "propose 6 8").contains("back three seats must sing the anthem.")
    _ = all_type(citizens[1..], "aye")
    _ = ask("Ann", "volunteer row")
    expect nightfall().contains("In all: 9 miles, water level, 5 served, 0 netted.")
  })
}

test "a volunteer is one of those who rowed yesterday" with scenarios {
  with_five_citizens(() => {
    _ = ask("Ann", "pass")
    _ = nightfall()
    _ = ask("Bob", "pass")
    _ = ask("Ann", "volunteer row")
    _ = nightfall()
    expect ask("Cat", "propose 4 12").contains("anyone who rowed yesterday gets 3 biscuits.")
    _ = all_type(["Ann", "Bob", "Dan", "Eve"], "aye")
    expect ask("Ann", "laws").ends_with("by Cat; covers Ann, Cat, Dan\n")
    expect nightfall().contains(", 11 served, ")
  })
}

test "a volunteer grows faint like any other rower" with scenarios {
  with_five_citizens(() => {
    for day in 1..=7 {
      _ = ask(citizens[(day - 1) % 5], "pass")
      _ = ask("Ann", "volunteer row")
      if day < 7 { _ = nightfall() }
    }

    boat = ask("Ann", "boat")
    expect boat.contains("Land is 12 miles off.")
    expect citizens.filter(name => boat.contains("{name}      6 faint"))
      == ["Ann", "Cat", "Dan", "Eve"]
    expect nightfall().contains("In all: 3 miles, water up 3, 5 served, 0 netted.")
  })
}

test "a volunteer gets the first refusal that applies, and nobody else hears" with scenarios {
  with_five_citizens(() => {
    not_a_chore = "! You can volunteer to row, bail or fish.\n"
    too_soon = "! That has to wait for the bargaining, after the vote.\n"
    for name in ["Bob", "Cat"] {
      expect send(name, "volunteer bail\nvolunteer none\n") == "{too_soon}{too_soon}"
      expect send(name, "volunteer nap\n") == not_a_chore
    }

    for name in citizens { expect receive(name) == "" }
    _ = ask("Ann", "pass")
    catch_up(citizens)
    for name in ["Bob", "Cat"] {
      expect send(name, "volunteer sing\nvolunteer\n") == "{not_a_chore}{not_a_chore}"
    }

    expect send("Cat", "volunteer none\n") == "! You haven't volunteered.\n"
    expect send("Cat", "volunteer bail\n") == "! You already have a duty tonight.\n"
    for name in citizens { expect receive(name) == "" }
    night = nightfall()
    expect night.contains("DECREE OF DAY 1") and not night.contains("volunteer")
  })
}

test "ashore or at the dock, volunteering is refused as eating is" with scenarios {
  with_server(() => {
    _ = send("Ann", each("", "join dory Ann\n"))
    expect ask("Ann", "volunteer row") == ask("Ann", "eat")
  })
}

test "I can change my choice or take it back, and whoever was ready is asked again" with scenarios {
  with_five_citizens(() => {
    _ = ask("Ann", "pass")
    _ = ask("Cat", "ready")
    _ = ask("Ann", "volunteer row\nvolunteer bail")
    _ = ask("Bob", "volunteer fish")
    for heard in heard_by_all("Bob", "volunteer none") {
      expect heard.starts_with(
        "Bob no longer volunteers.\n\nWhat each seat would bring you tonight"
      )
    }

    expect ask("Bob", "volunteer none") == "! You haven't volunteered.\n"
    expect ask("Bob", "boat").contains("Waiting for: Ann, Bob, Cat, Dan, Eve.\n")

    night = nightfall()
    expect orders_of("Ann", night) == "  BAIL          volunteered\n{one_biscuit}"
    expect orders_of("Bob", night) == "  no duty\n{one_biscuit}"
    expect night.contains("In all: 4 miles, water level, 5 served, 0 netted.")
  })
}

test "the last bargainer can't sink the boat before the others can answer" with scenarios {
  with_options(["--seed", "2"], () => {
    set_sail(citizens)
    for day in 1..7 {
      _ = ask(citizens[(day - 1) % 5], "pass")
      _ = nightfall()
    }

    _ = ask("Bob", "pass")
    _ = ask("Ann", "volunteer bail")
    _ = all_type(citizens[1..], "ready")
    for heard in heard_by_all("Ann", "volunteer {each("none", "fish")}\nready") {
      expect not heard.contains("DECREE")
      expect heard.contains(sinking) and heard.count("> Bargain") == 1
    }

    expect ask("Ann", "boat").contains("Waiting for: Bob, Cat, Dan, Eve.\n")
    _ = ask("Bob", "volunteer bail")
    expect all_type(citizens[1..], "ready").contains("=== DAY 8 OF 15 ===")
  })
}

test "a stand-in neither volunteers nor takes it back" with scenarios {
  with_five_citizens(() => {
    _ = ask("Ann", "pass\nvolunteer fish")
    close("Ann")
    close("Bob")
    night = all_type(citizens[2..], "ready")
    expect orders_of("Ann", night) == "  FISH          volunteered\n{one_biscuit}"
    expect orders_of("Bob", night) == "  no duty\n{one_biscuit}"
    expect night.contains("In all: 4 miles, water level, 5 served, 4 netted.")
  })
}

test "a volunteer whose offer is accepted at the same moment gets just one duty" with scenarios {
  with_five_citizens(() => {
    _ = ask("Ann", "pass\noffer Eve")
    lines = [("Ann", "volunteer fish\n"), ("Bob", "volunteer row\n"), ("Eve", "accept 1\n")]
    _ = simulate(only: [], () => tasks.map(lines, ((name, line)) => send(name, line)))
    night = nightfall()
    expect orders_of("Ann", night).starts_with("  BAIL          #3 bylaw: ")
    expect orders_of("Eve", night) == "  no duty\n{one_biscuit}"
    expect night.contains("In all: 6 miles, water level, 5 served, 0 netted.")
  })
}

test "everyone's decree names the law that set a volunteer's choice aside" with scenarios {
  with_five_citizens(() => {
    (partner, number) = each(("Ann", 4), ("Cat", 2))
    bob_promises_to_fish_and_swaps_with(partner)
    for night in [nightfall()] + citizens[..4].map(name => receive(name)) {
      expect orders_of("Bob", night)
        .ends_with("\n  set aside     volunteered to fish, but #{number} is in the way\n")
      expect night.count("set aside") == 1
    }
  })
}

test "a choice that's taken back, or carried out after all, isn't shown as set aside"
    with scenarios {
  with_five_citizens(() => {
    bob_promises_to_fish_and_swaps_with("Ann")
    swaps_back = each(false, true)
    _ = ask("Bob", if swaps_back { "offer Ann" } else { "volunteer none" })
    if swaps_back { _ = ask("Ann", "accept 2") }
    night = nightfall()
    expect orders_of("Bob", night).starts_with("  FISH          volunteered\n") == swaps_back
    expect not night.contains("set aside")
  })
}
