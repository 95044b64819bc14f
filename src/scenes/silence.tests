// When a client that says nothing, or reads nothing, is disconnected.
import server/scenarios { close, wait, write_bytes }
import /src/helpers { citizens }
import /src/main { with_options, with_server }
import ./players { all_type, ask, board, join_dory, now, receive, send, set_sail, wait_until }

const farewell = "You have been silent for too long. Farewell.\n"

test "someone who's silent for 30 minutes is disconnected" with scenarios {
  with_server(() => {
    board("dory", ["Ann"])
    wait(29m)
    expect receive("Ann") == ""
    wait(2m)
    expect receive("Ann") == farewell
  })
}

test "with a long phase time, the limit on silence is four of them" with scenarios {
  with_options(["--phase-time", "45m"], () => {
    _ = receive("idler")
    wait(179m)
    expect receive("idler") == ""
    wait(2m)
    expect receive("idler") == farewell
  })
}

test "someone who lets the clock run out is disconnected at the limit, even at sea" with scenarios {
  with_server(() => {
    joined_at = now()
    board("dory", ["Ann", "Bob"])
    wait(each(0m, 20m))
    _ = send("Ann", "start\n")
    wait_until(joined_at + 30m - 20s)
    expect not receive("Bob").contains(farewell)
    wait(1m)
    expect receive("Bob").ends_with(farewell)
  })
}

test "a bot takes over from someone who stops reading, within the clock" with scenarios {
  with_server(() => {
    set_sail(["Ann", "Bob"])
    _ = write_bytes("Ann", "rules\n".repeat(99), 0s)
    wait(119s)
    expect receive("Bob").starts_with("Ann stares out to sea. A bot takes over.\n\nAnn moves ")
  })
}

test "someone who waits out three long phases can still vote" with scenarios {
  with_options(["--seed", "1", "--phase-time", "45m"], () => {
    four = citizens[..4]
    set_sail(four)
    for speaker in ["Ann", "Bob"] {
      _ = send(speaker, "pass\n")
      for name in four { _ = send(name, "ready\n") }
    }

    expect send("Cat", "pass\n").contains("=== DAY 3 OF 15 ===")
    _ = send("Bob", "ready\n")
    wait(44m)
    for name in ["Ann", "Cat", "Dan"] { _ = send(name, "ready\n") }
    wait(44m)
    expect send("Dan", "propose 3 7\n").contains("Dan moves that ")
    for name in ["Ann", "Cat"] { _ = send(name, "aye\n") }
    wait(44m)
    expect send("Bob", "abstain\n").contains("Bob has voted.\n\nAYE: ")
  })
}

test "someone who waits out four long phases can still vote on an amendment" with scenarios {
  with_options(["--seed", "7", "--phase-time", "45m"], () => {
    set_sail(citizens)
    _ = ask("Ann", "pass")
    _ = ask("Eve", "ready")
    for (names, line) in [
      (citizens[..4], "ready"),
      (citizens[1..2], "propose 6 9"),
      (citizens[2..3], "amend 8"),
    ] {
      wait(45m - 10s)
      _ = all_type(names, line)
    }

    wait(45m - 10s)
    expect ask("Eve", "nay 1") == "Eve has voted.\n"
  })
}

test "a long wait at the dock doesn't get me thrown out before I'm asked to act" with scenarios {
  with_server(() => {
    board("dory", ["Ann", "Bob"])
    wait(29m)
    _ = send("Ann", "start\n")
    wait(110s)
    _ = send("Ann", "propose 3 7\n")
    wait(110s)
    expect send("Bob", "aye 1\n").contains("Bob has voted.")  // A bot has moved an amendment.
  })
}

test "someone who was spared has just the usual limit after their next line" with scenarios {
  with_server(() => {
    board("dory", ["Ann", "Bob"])
    wait(29m)
    _ = send("Ann", "start\n")
    spoke_at = now()
    _ = send("Bob", "say ahoy\n")
    wait_until(spoke_at + 30m - 20s)
    expect not receive("Bob").contains(farewell)
    wait(1m)
    expect receive("Bob").ends_with(farewell)
  })
}

// What Ann does, before a tenth of a phase goes by.
type Whim = dawdle | play | amend | drop_out

type Tenths = Int where 0 <= it <= 8

// Bob only speaks when he's asked to act, and then after some tenths of a phase. Before the start,
// and whenever Ann drops out, he waits alone for as long as the limit on silence lets him.
test "someone who always acts within the clock is never thrown out of a voyage with others" (
  has_long_phases: Bool,
  waits_at_dock: Bool,
  delay: Tenths,
  whims: [(Whim, Tenths); 8],
) with scenarios {
  (phase, limit) = if has_long_phases { (20m, 80m) } else { (2m, 30m) }
  with_options(["--seed", "1", "--phase-time", "{phase}"], () => {
    way_back = join_dory("Ann")
    var spoke_at = now(), asked_for: Int? = none, amendments = 0
    _ = send("Bob", "join dory Bob\n")
    if waits_at_dock { wait_until(spoke_at + limit - 20s) }
    _ = send("Ann", "start\n")

    for (whim, tenths) in whims {
      if whim is :drop_out {
        close("Ann")
        wait_until(spoke_at + limit - 20s)
        _ = send("Ann", way_back)
      }

      for _ in 0..=tenths {
        _ = send("Ann", match whim {
          :play => "propose 3 7\naye {amendments}\naye\nready\n"
          :amend => "pass\namend 1\nready\n"
          :dawdle | :drop_out => "\n"
        })

        heard = receive("Bob")
        amendments += heard.count(" would make it: ")
        expect not heard.contains(farewell)

        // A late swap can reopen the bargaining with less time left than he takes.
        if heard.lines().any(line => line.starts_with("Time is up") and line.contains("Bob")) {
          return
        }

        if heard.contains("another republic") { return }

        is_asked = ["> Your turn", "> Vote", "> Bargain"].any(prompt => heard.contains(prompt))
        asked_for = asked_for.map(ticks => ticks + 1) else if is_asked { 0 } else { none }
        if asked_for == delay {
          spoke_at = now()
          asked_for = none
          _ = write_bytes("Bob", "pass\naye {amendments}\naye\nready\n", 0s)
        }

        wait(phase / 10)
      }
    }
  })
}
