// The clock on each phase. coming_back.tests has what a player is told of it on their return.
import server/scenarios { close, wait }
import /src/helpers { citizens }
import /src/main { with_options, with_server }
import ./players {
  ask, board, cards_of, join_dory, now, one_biscuit, orders_of, receive, send, set_sail, wait_until,
  with_five_citizens,
}

test "the clock ends each phase for those who are silent, and dealing doesn't restart it"
    with scenarios {
  with_server(() => {
    set_sail(["Ann", "Bob"])
    wait(110s)
    expect receive("Bob") == ""
    wait(10s)
    expect receive("Bob").starts_with("Time is up for Ann.\nAnn proposes nothing today.\n")

    wait(100s)
    expect send("Bob", "offer Ann\nready\n").contains("Bob is ready.")
    wait(20s)
    expect receive("Bob").starts_with("Time is up for Ann.\n\n--- DECREE OF DAY 1 ---")

    _ = send("Bob", "repeal 1\n")
    wait(121s)
    expect receive("Bob").contains("ABSTAIN: Ann\n")
  })
}

test "someone who's alone has no clock" with scenarios {
  with_server(() => {
    set_sail(["Ann", "Bob"])
    close("Bob")
    _ = receive("Ann")
    wait(10m)
    expect receive("Ann") == ""
  })
}

test "the clock stops while someone is alone, and goes on from there" with scenarios {
  with_server(() => {
    board("dory", ["Ann"])
    way_back = join_dory("Bob")
    _ = send("Ann", "start\n")
    wait(100s)
    close("Bob")
    wait(10m)
    _ = send("again", way_back)
    wait(15s)
    expect receive("again") == ""
    wait(10s)
    expect receive("again").starts_with("Time is up for Ann.\n")
  })
}

test "an amendment and the return to the bill each get a full clock, and I can rejoin in it"
    with scenarios {
  with_options(["--seed", "7", "--phase-time", "45s"], () => {
    ways_back = citizens.map(name => join_dory(name))
    _ = ask("Ann", "start")
    proposed_at = now()
    _ = ask("Ann", "propose 6 9")
    wait_until(proposed_at + 44s)
    moved_at = now()
    expect send("Bob", "amend 3\n").ends_with("> (45s on the clock)\n")

    wait_until(moved_at + 10s)
    close("Cat")
    expect ask("Ann", "boat").contains("Waiting for: Ann, Dan, Eve.\n")
    heard = send("Cat", ways_back[2])
    expect heard.contains("Ann moves that anyone in the back three seats must bail.\n")
    expect heard.contains("Amendment 1: Bob would make it: the citizen in the bow must bail.\n")
    expect heard.contains(`> Vote "aye 1", "nay 1" or "abstain 1"`)
    expect cards_of("Cat") == List.filled_by(13, at => at + 1)
    expect ask("Cat", "nay 1") == "Cat has voted.\n"

    wait_until(moved_at + 43s)
    expect receive("Cat") == ""
    wait_until(moved_at + 46s)
    verdict = receive("Cat")
    expect verdict.contains("ABSTAIN: Ann, Dan, Eve\nAmendment 1 is DEFEATED, 1 to 1")
    expect verdict.ends_with("> (45s on the clock)\n")

    wait_until(moved_at + 88s)
    expect receive("Cat") == ""
    wait_until(moved_at + 92s)
    expect receive("Cat").starts_with("Time is up for Bob, Cat, Dan, Eve.\n")
  })
}

test "volunteering leaves the clock alone, and stands when time is called" with scenarios {
  with_five_citizens(() => {
    passed_at = now()
    _ = send("Ann", "pass\n")
    wait_until(passed_at + 100s)
    _ = ask("Ann", "volunteer row\nvolunteer none\nvolunteer bail")
    wait_until(passed_at + 118s)
    expect receive("Ann") == ""
    wait_until(passed_at + 121s)
    expect orders_of("Ann", receive("Ann")) == "  BAIL          volunteered\n{one_biscuit}"
  })
}

test "only a change of mind undoes ready, and the clock runs on through any number of them"
    with scenarios {
  with_options(["--seed", "7", "--phase-time", "20s"], () => {
    set_sail(citizens)
    passed_at = now()
    _ = send("Ann", "pass\n")
    _ = send("Bob", "ready\n")
    expect send("Ann", "volunteer bail\nvolunteer bail\nvolunteer nap\n").ends_with(
      "{"Ann volunteers to bail.\n".repeat(2)}! You can volunteer to row, bail or fish.\n"
    )
    expect send("Ann", "boat\n").contains("Waiting for: Ann, Cat, Dan, Eve.\n")
    expect send("Ann", "volunteer fish\nboat\n").contains("Waiting for: Ann, Bob, Cat, Dan, Eve.\n")

    while now() < passed_at + 19.5s {
      heard = send("Ann", "volunteer row\nvolunteer none\nvolunteer fish\n")
      expect not heard.contains("on the clock") and not heard.contains("Time is up")
    }

    wait_until(passed_at + 21s)
    expect receive("Ann").contains("Time is up for Ann, Bob, Cat, Dan, Eve.\n")
  })
}
