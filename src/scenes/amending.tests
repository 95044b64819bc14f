// Amending a bill.
import tasks
import server/scenarios { wait }
import /src/helpers { citizens }
import ./players {
  all_type, ask, cards_of, catch_up, heard_by_all, nightfall, receive, send, with_five_citizens,
}

const no_such_card = "! You have no card with that number. Try: hand\n"

fn carry_bobs_amendment() {
  for heard in heard_by_all("Bob", "amend 3") {
    expect heard.contains("Amendment 1: Bob would make it: the citizen in the bow must bail.\n")
    expect heard.contains("Ann: no duty, 1 biscuit -> bail, 1 biscuit\n")
  }

  _ = all_type(["Cat", "Dan"], "aye 1")
  expect all_type(["Ann", "Eve"], "nay 1").contains(
    "\nAmendment 1 is CARRIED, 3 to 2.\n"
      + "Everyone votes afresh. The bill is now that the citizen in the bow must bail.\n"
  )
}

test "an amended bill gets a vote of its own, and the card is spent" with scenarios {
  with_five_citizens(() => {
    _ = ask("Ann", "propose 6 9")
    carry_bobs_amendment()
    expect ask("Ann", "laws").count("#") == 3
    boat = ask("Ann", "boat")
    expect boat.contains("Ann's bill, amended by Bob, is that the citizen in the bow must bail.\n")
    expect boat.contains("Waiting for: Ann, Bob, Cat, Dan, Eve.\n")
    expect all_type(citizens, "aye").contains("CARRIED, 5 to 0. It becomes charter #4.")
    expect ask("Ann", "laws").contains("by Ann, amended by Bob; covers Ann\n")
    expect not cards_of("Bob").has(3) and ask("Bob", "hand").contains("WHO     4  everyone\n")

    _ = nightfall()
    expect ask("Bob", "propose 3 7") == no_such_card
    expect ask("Bob", "propose 4 7").contains("Bob moves that everyone must fish for biscuits.")
  })
}

test "after a lost amendment, the bill's vote resumes with its ballots" with scenarios {
  with_five_citizens(() => {
    _ = ask("Ann", "propose 6 9")
    _ = ask("Cat", "nay")
    _ = ask("Dan", "aye")
    _ = ask("Bob", "amend 3")
    expect ask("Eve", each("aye", "nay", "abstain")) == "! Amendment 1 comes first.\n"
    expect all_type(["Ann", "Cat", "Dan", "Eve"], "nay 1")
      .contains("Amendment 1 is DEFEATED, 1 to 4.")
    expect ask("Ann", "boat").contains("Waiting for: Bob, Eve.\n")
    expect all_type(["Bob", "Eve"], "aye").contains("CARRIED, 4 to 1. It becomes act #4.")
    expect ask("Ann", "laws")
      .contains("#4 act: anyone in the back three seats must bail\n       by Ann; covers")
    expect not cards_of("Bob").has(3)
  })
}

test "a ballot on the old wording doesn't count on the new one" with scenarios {
  with_five_citizens(() => {
    _ = ask("Ann", "propose 6 9")
    _ = all_type(["Cat", "Dan"], "aye")
    carry_bobs_amendment()
    _ = ask("Bob", "aye")
    _ = all_type(["Ann", "Eve"], "nay")
    wait(2m)
    heard = receive("Eve")
    expect heard.contains("ABSTAIN: Cat, Dan\nDEFEATED, 1 to 2.\n") and heard.contains("> Bargain")
    expect ask("Ann", "laws").count("#") == 3
  })
}

test "a veto governs no vote on its own passage, but can stop a later amendment" with scenarios {
  with_five_citizens(() => {
    _ = ask("Ann", "propose 3 13")
    expect ask("Bob", "amend 12").contains("it: the poorest citizen holds a veto.")
    _ = all_type(["Ann", "Eve"], "nay 1")
    expect all_type(["Cat", "Dan"], "aye 1").contains("Amendment 1 is CARRIED, 3 to 2.")

    expect ask("Dan", "amend 2")
      .contains("it: whoever sits behind the poorest citizen holds a veto.")
    _ = all_type(["Ann", "Bob"], "nay 2")
    expect all_type(["Cat", "Eve"], "aye 2").contains("Amendment 2 is CARRIED, 3 to 2.")
    _ = all_type(["Ann", "Bob"], "nay")
    expect all_type(["Cat", "Dan", "Eve"], "aye").contains("CARRIED, 3 to 2. It becomes bylaw #4.")
    expect ask("Ann", "laws").contains("by Ann, amended by Bob, Dan; covers Bob\n")

    _ = nightfall()
    _ = ask("Bob", "propose 6 9")
    _ = ask("Cat", "amend 8")
    _ = ask("Bob", "nay 3")
    heard = all_type(["Ann", "Cat", "Dan", "Eve"], "aye 3") + receive("Ann")
    expect heard.contains("Amendment 3 is VETOED by Bob, though the vote was 4 to 1.\n")
    expect heard.contains("The bill is still that anyone in the front two seats must row.\n")
  })
}

test "there's no bill to amend before a proposal, on a repeal, or after the vote" with scenarios {
  with_five_citizens(() => {
    _ = ask("Ann", each("", "repeal 1", "pass"))
    for name in ["Ann", "Bob"] {
      expect ask(name, "amend 3") == "! There's no bill to amend.\n"
      expect ask(name, "try amend 99") == "! There's no bill to amend.\n"
      expect ask(name, "aye 1") == "! No such amendment is open.\n"
    }
  })
}

test "amending or trying it gets the first refusal that applies, and spends nothing"
    with scenarios {
  with_five_citizens(() => {
    amend = each("amend", "try amend")
    (bobs_cards, cats_cards) = (cards_of("Bob"), cards_of("Cat"))
    _ = ask("Ann", "propose 5 9")
    for card in [3, 99] {
      expect ask("Ann", "{amend} {card}") == "! You can't amend your own bill.\n"
    }

    catch_up(citizens)
    expect ask("Bob", "{amend} 13") == no_such_card
    for card in [5, 8] {
      expect ask("Bob", "{amend} {card}") == "! That wouldn't change the bill.\n"
    }

    // Nobody else hears of those refusals, or of a trial.
    expect ask("Bob", "try amend 9")
      .starts_with("You could make it: the hungriest citizen must row.\n  If it's carried, tonight")
    for name in citizens { expect receive(name) == "" }

    expect ask("Bob", "amend 9").contains("Amendment 1: Bob would make it: the hungriest")
    for name in citizens {
      expect ask(name, "{amend} 8") == "! Amendment 1 comes first.\n"
    }

    expect ask("Cat", "aye 2") == "! No such amendment is open.\n"
    expect all_type(["Ann", "Cat", "Dan", "Eve"], "nay 1").contains("Amendment 1 is ")
    expect ask("Cat", "aye 1") == "! No such amendment is open.\n"
    for card in [7, 9] {
      expect ask("Bob", "{amend} {card}") == "! You've already moved an amendment today.\n"
    }

    expect cards_of("Bob") == bobs_cards.filter(card => card != 9)
    expect cards_of("Cat") == cats_cards
  })
}

test "I have to keep a WHO card, and I get a whole new hand after my day" with scenarios {
  with_five_citizens(() => {
    for at, (bill, card) in [("6 9", 3), ("4 11", 4), ("5 10", 5), ("4 9", 8)] {
      _ = ask(citizens[at], "propose {bill}")
      if at == 3 {
        expect ask("Eve", "amend 6") == "! You must keep one WHO card and one WHAT card.\n"
      }

      expect ask("Eve", "amend {card}").contains("Amendment {at + 1}: Eve would make it: ")
      expect all_type(citizens[..4], "nay {at + 1}").contains("is DEFEATED, 1 to 4.")
      expect all_type(citizens, "nay").contains("DEFEATED, 0 to 5.")
      _ = nightfall()
    }

    expect cards_of("Eve").filter(card => 3 <= card <= 6) == [6]
    expect ask("Eve", "propose 6 7").contains("Eve moves that ")
    _ = all_type(citizens[..4], "nay")
    expect nightfall().contains("=== DAY 6 OF 15 ===")
    expect cards_of("Eve").first_items(12) == List.filled_by(12, at => at + 1)
  })
}

test "of several who amend at once, one does, and only that card is spent" with scenarios {
  with_five_citizens(() => {
    _ = ask("Ann", "propose 6 9")
    _ = simulate(only: [], () => tasks.map_index(4, i => send(citizens[i + 1], "amend 1\n")))
    heard = receive("Ann")
    expect heard.count("Amendment ") == 1
    for name in citizens {
      expect cards_of(name).has(1) != heard.contains("Amendment 1: {name} would")
    }
  })
}

test "a ballot that crosses with an amendment never counts on its wording" with scenarios {
  with_five_citizens(() => {
    _ = ask("Ann", "propose 6 9")
    lines = ["aye\n", "amend 3\n", "aye\n", "aye\n", "aye\n"]
    _ = simulate(only: [], () => tasks.map_index(5, i => send(citizens[i], lines[i])))
    _ = simulate(only: [], () => tasks.map_index(5, i => send(citizens[i], "aye 1\n")))
    expect ask("Ann", "boat").contains("Waiting for: Ann, Bob, Cat, Dan, Eve.\n")
  })
}
