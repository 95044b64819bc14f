// Losing a connection, and what a ticket then gets its holder.
import tasks
import server/scenarios { close, wait, write_bytes }
import /src/helpers { ticket_in }
import /src/main { with_options, with_server }
import ./players {
  board, catch_up, expect_closed_with, join_dory, now, receive, sail_alone, send, set_sail,
  wait_until,
}

const wrong_ticket = "! No boat of that name has a place for that ticket.\n"
const voyage_is_over = "> That voyage is over. Type \"join BOAT NAME\" to climb in.\n"

// Ann has her old connection, and two new ones are open. Each of these sends her `rejoin` line the
// given number of times, all at once.
fn cross_rejoins(is_at_sea: Bool, senders: [(Str, Size)]) {
  way_back = join_dory("Ann")
  board("dory", ["Bob"])
  if is_at_sea { _ = send("Bob", "start\n") }
  anns: List<Text> = ["Ann", "second", "third"]
  catch_up(anns)

  _ = simulate(only: [], () => tasks.map(senders, ((name, times)) => {
    write_bytes(name, way_back.repeat(times), 0s)
  }))

  heard = receive("Bob")
  expect heard.contains("Ann is back.")
  expect not heard.contains("A bot takes over") and not heard.contains("Ann swims off.")
  answers = anns.map(name => send(name, "say here\npass\n"))
  expect answers.count(answer => answer.contains("Ann says: here")) == 1
  expect receive("Bob").contains("Ann proposes nothing today.") == is_at_sea
}

// These people start the boat dory, with a clock of 20 seconds, and the first of them is cut off
// during the bargaining. `scenario` is given their way back, and when that phase began.
fn with_one_cut_off(names: [Text], scenario: fn(Str, Moment)) {
  with_options(["--seed", "7", "--phase-time", "20s"], () => {
    way_back = join_dory(names[0])
    board("dory", names[1..])
    _ = send(names[0], "start\n")
    passed_at = now()
    _ = send(names[0], "pass\n")
    close(names[0])
    catch_up(names[1..])
    scenario(way_back, passed_at)
  })
}

// These people make the plainest moves until the voyage ends. Returns the finale that the last of
// them reads, from its heading to the verdict.
fn play_to_the_end(names: [Text]) -> Text {
  var heard = ""
  for _ in 0..45 * names.size {
    if heard.contains("another republic") { break }
    moves = "pass\naye {heard.count(" would make it: ")}\naye\nready\n"
    replies = names.map(name => send(name, moves))
    heard.add(replies[names.size - 1])
  }

  (voyage, after) = heard.cut_text("> Type \"start\" to found another republic.\n")
  expect after is not none
  "=== {voyage.split_text("\n=== ").last() else panic("a finale has a heading")}"
}

test "a bot takes over from someone who disconnects" with scenarios {
  with_server(() => {
    set_sail(["Ann", "Bob"])
    close("Ann")
    expect receive("Bob").starts_with("Ann stares out to sea. A bot takes over.\n\nAnn moves ")
  })
}

// With this seed, Bob is the Angler.
test "losing my connection doesn't give away my ambition" with scenarios {
  with_options(["--seed", "7"], () => {
    set_sail(["Ann", "Bob"])
    _ = send("Ann", "pass\nready\n")
    expect send("Bob", "ready\n").contains("You are secretly the Angler")
    _ = receive("Ann")
    close("Bob")
    motion = receive("Ann").lines().first_where(line => line.starts_with("Bob moves "))
      else panic("Bob's stand-in passed")
    expect not motion.contains("must fish")
  })
}

test "a ticket gets a player's place back, and nothing else does" with scenarios {
  with_server(() => {
    way_back = sail_alone("Ann")
    hand = send("Ann", "hand\n")
    close("Ann")
    wait(14m)

    expect send("thief", "join dory Ann\n").ends_with("! That boat has already set sail.\n")
    expect_closed_with("thief", "rejoin dory {"0".repeat(32)}\nhand\n", wrong_ticket)

    expect send("again", way_back).contains("=== DAY 1 OF 15 ===")
    wait(5m)
    expect send("again", "hand\n") == hand
  })
}

test "every ticket is different, and part of one gets nobody in" with scenarios {
  with_server(() => {
    tickets = [("dory", "Ann"), ("dory", "Bob"), ("skiff", "Ann")].map(((boat, name)) => {
      ticket_in(send("{boat}-{name}", "join {boat} {name}\n"), boat)
    })

    expect Set.of(tickets).size == 3

    for at, guess in [tickets[0].first_bytes(31), "{tickets[0]}0", tickets[2]] {
      expect send("thief-{at}", "rejoin dory {guess}\n").ends_with("a place for that ticket.\n")
    }
  })
}

test "the boat hears that someone has come or come back, but not their ticket or ambition"
    with scenarios {
  with_server(() => {
    board("dory", ["Ann"])
    way_back = join_dory("Bob")
    expect receive("Ann") == "Bob climbs into the boat dory. Aboard: Ann, Bob.\n"

    _ = send("Ann", "start\n")
    close("Bob")
    expect receive("Ann") == "Bob stares out to sea. A bot takes over.\n"
    expect send("again", way_back).contains("You are secretly the ")
    expect receive("Ann") == "Bob is back.\n> (120s on the clock)\n"

    _ = send("Ann", "repeal 1\n")
    expect send("again", "abstain\n").contains("ABSTAIN: Bob\n")
  })
}

test "a ticket replaces a connection that's still open, even if two use it at once" with scenarios {
  with_server(() => {
    way_back = sail_alone("Ann")
    _ = simulate(only: [], () => tasks.map_index(2, i => send("again-{i}", way_back)))
    expect receive("Ann") == "You have come back on another connection.\n"
    answers = ["again-0", "again-1"].map(each => send(each, "say here\n"))
    expect answers.count(answer => answer.contains("Ann says: here")) == 1
  })
}

test "rejoining on a new connection and my old one at once leaves me one of them" with scenarios {
  with_options(["--seed", "7"], () => cross_rejoins(each(true, false), [("second", 1), ("Ann", 1)]))
}

test "rejoining twice on each of two new connections leaves me one of them" with scenarios {
  with_options(["--seed", "7"], () => cross_rejoins(each(true, false), [
    ("second", 2),
    ("third", 2),
  ]))
}

test "if the clock ran on without me, I alone am told how long is left" with scenarios {
  with_one_cut_off(["Ann", "Bob", "Cat"], (way_back, began_at) => {
    wait_until(began_at + 5.5s)
    welcome = send("Ann", way_back)
    expect welcome.ends_with("\n> (15s on the clock)\n") and welcome.count("on the clock") == 1
    for name in ["Bob", "Cat"] { expect receive(name) == "Ann is back.\n" }
  })
}

test "a return that restarts the clock tells everyone, once" with scenarios {
  with_one_cut_off(["Ann", "Bob"], (way_back, _) => {
    for heard in [send("Ann", way_back), receive("Bob")] {
      expect heard.ends_with("\n> (20s on the clock)\n") and heard.count("on the clock") == 1
    }
  })
}

test "a return to a stopped clock gets no notice of it" with scenarios {
  with_one_cut_off(["Ann"], (way_back, _) => {
    welcome = send("Ann", way_back)
    expect welcome.contains("Ann is back.") and not welcome.contains("on the clock")
  })
}

test "a deserted voyage is forgotten in the end" with scenarios {
  with_server(() => {
    way_back = sail_alone("Ann")
    close("Ann")
    wait(16m)
    expect send("again", way_back).contains("! No boat of that name")
    board("dory", ["Bob"])
  })
}

test "a voyage isn't forgotten while anyone is still connected" with scenarios {
  with_server(() => {
    board("dory", ["Ann"])
    way_back = join_dory("Bob")
    _ = send("Ann", "start\n")
    close("Bob")
    _ = receive("Ann")
    wait(16m)
    expect send("Ann", "boat\n").starts_with("=== DAY 1 OF 15 ===")
    expect send("again", way_back).contains("You are secretly the ")
  })
}

test "if the voyage ended without me, my ticket gets me its finale, and no place" with scenarios {
  with_one_cut_off(["Ann", "Bob"], (way_back, _) => {
    finale = play_to_the_end(["Bob"])
    expect finale.contains("President for life: ") or finale.ends_with("Nobody wins.\n")
    _ = receive("Ann")
    for _ in 0..2 { expect send("Ann", way_back) == "{finale}{voyage_is_over}" }
    expect send("Ann", "say hello\n").starts_with("! You aren't in a boat")
    expect receive("Bob") == ""
    expect send("Ann", "join dory Ann\n")
      .starts_with("Ann climbs into the boat dory. Aboard: Bob, Ann.\n")
  })
}

test "the finale isn't for a wrong ticket, or for mine once the boat sails again or empties"
    with scenarios {
  with_one_cut_off(["Ann", "Bob"], (way_back, _) => {
    _ = play_to_the_end(["Bob"])
    (bobs_line, anns_line): (Str, Text) =
      each(("", "rejoin dory {"0".repeat(32)}\n"), ("start\n", way_back), ("quit\n", way_back))
    _ = send("Bob", bobs_line)
    _ = receive("Ann")
    expect_closed_with("Ann", anns_line, wrong_ticket)
  })
}

test "if I saw the voyage end, my ticket is for my place at the dock, until I quit" with scenarios {
  with_options(["--seed", "7"], () => {
    way_back = join_dory("Ann")
    board("dory", ["Bob"])
    _ = send("Ann", "start\n")
    _ = play_to_the_end(["Ann", "Bob"])
    catch_up(["Ann", "Bob", "again", "too late"])

    expect send("again", way_back) == "Ann is back.\n"
    expect receive("Bob") == "Ann is back.\n"
    expect_closed_with("Ann", "", "You have come back on another connection.\n")

    _ = send("again", "quit\n")
    expect_closed_with("too late", way_back, wrong_ticket)
  })
}
