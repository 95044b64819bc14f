// Joining a boat, and the days of a voyage.
import tasks
import server/scenarios
import /src/helpers { citizens }
import /src/main { with_server }
import ./players { board, receive, send, set_sail }

test "a bad line is refused, and the connection carries on" with scenarios {
  with_server(() => {
    board("dory", ["Ann"])
    expect receive("other").starts_with("REPUBLIC OF THE ROWBOAT\n")
    expect send("other", "say hello\n").starts_with("! You aren't in a boat")
    expect send("other", "join DORY ann\n").starts_with("! Someone in that boat")
    expect send("Ann", "join skiff Ann\n") == "! You're already in a boat.\n"
    expect send("Ann", "say {"a".repeat(999)}\nsay b\n")
      == "! That line is too long.\nAnn says: b\n"
  })
}

test "a player can't be named nobody or overruled, but a boat can" with scenarios {
  with_server(() => {
    _ = receive("Ann")
    expect send("Ann", "join dory Nobody\n") == "! That name is reserved.\n"
    expect send("Ann", "join dory OVERRULED\n") == "! That name is reserved.\n"
    expect send("Ann", "join nobody Nobody2\n").starts_with("Nobody2 climbs into the boat nobody.")
    board("overruled", ["Bob"])
  })
}

test "of six who join at once, five get in" with scenarios {
  with_server(() => {
    replies = simulate(only: [], () => tasks.map_index(6, i => send("c{i}", "join dory P{i}\n")))
    expect replies.count(reply => reply.contains("already has five")) == 1
  })
}

test "five people pass a law, trade seats and get a decree" with scenarios {
  with_server(() => {
    set_sail(citizens)
    expect send("late", "join dory Flo\n").ends_with("! That boat has already set sail.\n")
    expect send("Bob", "pass\n") == "! It isn't your turn to propose.\n"
    expect send("Ann", "propose 3 7\n").contains("Ann moves that ")
    for name in ["Bob", "Cat", "Dan"] { _ = send(name, "aye\n") }
    expect send("Eve", "nay\n").contains("CARRIED, 4 to 1. It becomes act #4.")

    _ = send("Eve", "offer bob 2\n")
    expect send("Bob", "accept 1\n").contains("Bob accepts offer 1, and moves to seat 5.")
    for name in citizens[1..] { _ = send(name, "ready\n") }
    decree = send("Ann", "ready\n")
    expect decree.contains("Bob, in seat 5\n")
    expect decree.contains("=== DAY 2 OF 15 ===")
  })
}

test "one person plays to the end with bots, and can start again" with scenarios {
  with_server(() => {
    set_sail(["Ann"])
    var heard = ""
    for _ in 0..15 {
      heard.add(send("Ann", "pass\naye {heard.count(" would make it: ")}\naye\nready\n"))
    }

    expect heard.contains("> Type \"start\" to found another republic.")
    expect send("Ann", "start\n").contains("=== DAY 1 OF 15 ===")
  })
}

test "what a player asks to see, or is refused, goes to them alone" with scenarios {
  with_server(() => {
    set_sail(["Ann", "Bob"])
    for line in ["hand", "try 3 7", "boat", "laws", "try 99", "propose 3 4", "help", "rules"] {
      expect send("Ann", "{line}\n") != ""
      expect receive("Bob") == ""
    }
  })
}

test "votes that arrive at once are all counted, once" with scenarios {
  with_server(() => {
    set_sail(citizens)
    _ = send("Ann", "repeal 2\n")
    _ = simulate(only: [], () => tasks.map_index(4, i => send(citizens[i + 1], "aye\naye\n")))
    expect receive("Ann").count("CARRIED, 5 to 0. Law #2 goes overboard.") == 1
  })
}

test "when several accept offers for each other's seats at once, one swap happens" with scenarios {
  with_server(() => {
    set_sail(citizens)
    _ = send("Ann", "pass\noffer Bob\n")
    _ = send("Bob", "offer Cat\n")
    _ = send("Cat", "offer Ann\n")
    takers = ["Bob", "Cat", "Ann"]
    _ = simulate(only: [], () => tasks.map_index(3, i => send(takers[i], "accept {i + 1}\n")))
    expect receive("Eve").count(" accepts offer ") == 1
  })
}
