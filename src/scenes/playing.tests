// Joining a boat, and the days of a voyage.
import tasks
import server/scenarios
import /src/helpers { citizens }
import /src/main { with_options, with_server }
import ./players {
  all_type, ask, board, expect_all_hear, nightfall, one_biscuit, orders_of, receive, send, set_sail,
  with_five_citizens,
}

test "a bad line is refused, and the connection carries on" with scenarios {
  with_server(() => {
    board("dory", ["Ann"])
    expect receive("other").starts_with("REPUBLIC OF THE ROWBOAT\n")
    expect send("other", "say hello\n").starts_with("! You aren't in a boat")
    expect send("other", "join DORY ann\n").starts_with("! Someone in that boat")
    expect send("Ann", "join skiff Ann\n") == "! You're already in a boat.\n"
    expect send("Ann", "say {"a".repeat(999)}\nsay b\n")
      == "! That line is too long.\nAnn says: b\n"
  })
}

test "a player can't be named nobody or overruled, but a boat can" with scenarios {
  with_server(() => {
    _ = receive("Ann")
    expect send("Ann", "join dory Nobody\n") == "! That name is reserved.\n"
    expect send("Ann", "join dory OVERRULED\n") == "! That name is reserved.\n"
    expect send("Ann", "join nobody Nobody2\n").starts_with("Nobody2 climbs into the boat nobody.")
    board("overruled", ["Bob"])
  })
}

test "of six who join at once, five get in" with scenarios {
  with_server(() => {
    replies = simulate(only: [], () => tasks.map_index(6, i => send("c{i}", "join dory P{i}\n")))
    expect replies.count(reply => reply.contains("already has five")) == 1
  })
}

test "the day in README.md goes as it's shown" with scenarios {
  with_options(["--seed", "7"], () => {
    lines = ["join dory Ann", "start", "try 4 7", "propose 4 7", "accept 2", "ready"]
    heard = lines.map(line => ask("Ann", line)).join("")
    expect not heard.lines().any(line => line.starts_with("!"))
    expect heard.contains("Offer 2: Kipper offers seat 3 and 1 biscuit for Ann's seat 1.\n")
    expect heard.contains("""
      Ann, in seat 3
        ROW           #2 bylaw: anyone in the back three seats must row
        3 biscuits    #4 act: anyone in an odd seat gets 3 biscuits
        overruled     #1 bylaw: everyone gets 1 biscuit
                      beaten by #4, which has the higher rank
      """)
  })
}

test "five people pass a law, trade seats and get a decree" with scenarios {
  with_server(() => {
    set_sail(citizens)
    expect send("late", "join dory Flo\n").ends_with("! That boat has already set sail.\n")
    expect send("Bob", "pass\n") == "! It isn't your turn to propose.\n"
    expect send("Ann", "propose 3 7\n").contains("Ann moves that ")
    for name in ["Bob", "Cat", "Dan"] { _ = send(name, "aye\n") }
    expect send("Eve", "nay\n").contains("CARRIED, 4 to 1. It becomes act #4.")

    _ = send("Eve", "offer bob 2\n")
    expect send("Bob", "accept 1\n").contains("Bob accepts offer 1, and moves to seat 5.")
    for name in citizens[1..] { _ = send(name, "ready\n") }
    decree = send("Ann", "ready\n")
    expect decree.contains("Bob, in seat 5\n")
    expect decree.contains("=== DAY 2 OF 15 ===")
  })
}

test "an offer is closed when its recipient declines it or its maker withdraws it" with scenarios {
  with_five_citizens(() => {
    no_such_offer = "! You have no open offer with that number. It may have lapsed.\n"
    _ = ask("Ann", "pass")
    expect ask("Ann", "offer Zed") == "! Nobody in the boat has that name.\n"
    _ = ask("Ann", "offer bob 1")
    expect ask("Cat", "decline 1") == no_such_offer
    expect_all_hear("Bob", "decline 1", "Bob declines offer 1.\n")

    _ = ask("Ann", "offer Bob")
    expect_all_hear("Ann", "withdraw 2", "Ann withdraws offer 2.\n")
    expect ask("Bob", "accept 2") == no_such_offer
  })
}

test "someone who rowed yesterday still did after changing seats" with scenarios {
  with_five_citizens(() => {
    for speaker in ["Ann", "Bob"] {
      _ = ask(speaker, "pass")
      _ = nightfall()
    }

    _ = ask("Cat", "propose 4 12")
    _ = all_type(citizens, "aye")
    _ = ask("Cat", "offer Ann")
    _ = ask("Ann", "accept 1")
    charter = "#4 charter: anyone who rowed yesterday gets 3 biscuits\n"
    expect ask("Ann", "laws").ends_with("{charter}       by Cat; covers Cat, Dan\n")

    night = nightfall()
    expect night.contains("\nCat, in seat 1\n  no duty\n  3 biscuits    {charter}")
    expect night.contains("\nAnn, in seat 3\n")
    expect orders_of("Ann", night)
      == "  ROW           #2 bylaw: anyone in the back three seats must row\n{one_biscuit}"
  })
}

test "with every law repealed, nobody has a duty or a biscuit" with scenarios {
  with_five_citizens(() => {
    for day in 1..=3 {
      _ = ask(citizens[day - 1], "repeal {day}")
      expect all_type(citizens.filter(name => name != citizens[day - 1]), "aye")
        .contains("CARRIED, 5 to 0. Law #{day} goes overboard.\n")
      if day < 3 { _ = nightfall() }
    }

    expect ask("Ann", "laws") == "There are no laws at all.\n"
    night = nightfall()
    for name in citizens {
      expect orders_of(name, night) == "  no duty\n  no biscuits   no law provides any\n"
    }
  })
}

test "a double vote governs later votes, and a show of hands breaks the tie that it makes"
    with scenarios {
  with_five_citizens(() => {
    expect ask("Ann", "try 3 13") == """
      You could move that the poorest citizen votes twice.
        If it's carried, tonight's duties and rations stay the same.
        It would govern later votes, but not this one.

      """
    _ = ask("Ann", "propose 3 13")
    _ = all_type(citizens[1..], "aye")
    _ = nightfall()

    _ = ask("Bob", "repeal 1")
    _ = all_type(["Ann", "Dan"], "nay")
    expect all_type(["Cat", "Eve"], "aye")
      .contains("\nCARRIED, 3 to 3, on a show of hands. Law #1 goes overboard.\n")
  })
}

test "one person plays to the end with bots, and can start again" with scenarios {
  with_server(() => {
    set_sail(["Ann"])
    var heard = ""
    for _ in 0..15 {
      heard.add(send("Ann", "pass\naye {heard.count(" would make it: ")}\naye\nready\n"))
    }

    expect heard.contains("> Type \"start\" to found another republic.")
    expect send("Ann", "start\n").contains("=== DAY 1 OF 15 ===")
  })
}

test "what a player asks to see, or is refused, goes to them alone" with scenarios {
  with_server(() => {
    set_sail(["Ann", "Bob"])
    for line in ["hand", "try 3 7", "boat", "laws", "try 99", "propose 3 4", "help", "rules"] {
      expect send("Ann", "{line}\n") != ""
      expect receive("Bob") == ""
    }
  })
}

test "votes that arrive at once are all counted, once" with scenarios {
  with_server(() => {
    set_sail(citizens)
    _ = send("Ann", "repeal 2\n")
    _ = simulate(only: [], () => tasks.map_index(4, i => send(citizens[i + 1], "aye\naye\n")))
    expect receive("Ann").count("CARRIED, 5 to 0. Law #2 goes overboard.") == 1
  })
}

test "when several accept offers for each other's seats at once, one swap happens" with scenarios {
  with_server(() => {
    set_sail(citizens)
    _ = send("Ann", "pass\noffer Bob\n")
    _ = send("Bob", "offer Cat\n")
    _ = send("Cat", "offer Ann\n")
    takers = ["Bob", "Cat", "Ann"]
    _ = simulate(only: [], () => tasks.map_index(3, i => send(takers[i], "accept {i + 1}\n")))
    expect receive("Eve").count(" accepts offer ") == 1
  })
}
