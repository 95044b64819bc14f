import ./boat { Boat }
import ./court { Rank }
import ./helpers { citizens, in_order, law, new_republic }
import ./phrase { Chore, Who }

test "the first morning" {
  republic = new_republic()
  expect situation(republic) + forecast(republic) == """
    === DAY 1 OF 15 === Calm.
       bow \\ 1 Ann | 2 Bob | 3 Cat | 4 Dan | 5 Eve | stern
      ~~~~~~\\______________________________________/~~~~~~
    Land is 50 miles off. The tin holds 40 biscuits.
    The boat holds 0 of the 15 buckets that would sink it. Today's leak is 3.
      seat  citizen  hunger  pocket  as the laws stand
      1     Ann      0       2       no duty, 1 biscuit
      2     Bob      0       2       no duty, 1 biscuit
      3     Cat      0       2       row, 1 biscuit
      4     Dan      0       2       row, 1 biscuit
      5     Eve      0       2       bail, 1 biscuit
      That makes 4 miles, water level, 5 served, 0 netted.

    """
  expect law_book(republic).ends_with("must bail\n       a founding law; covers Eve\n")
}

test "the outlook warns of the night when the boat would sink, and no other" {
  var republic = new_republic()
  while republic.boat.fate() is none {
    is_warned = outlook(republic).contains("THE BOAT SINKS TONIGHT")
    _ = republic.boat.live_day(republic.book.laws, :calm)
    expect is_warned == (republic.boat.fate() is :sunk)
  }

  expect republic.boat.fate() is :sunk
}

test "orders cite their laws, each ground for overruling, and a short ration" {
  laws = [
    law(1, :bylaw, :everyone, :must(:fish)),
    law(2, :act, :odd, :must(:row)),
    law(3, :act, :back_three, :must(:bail)),
    law(4, :bylaw, :everyone, :must(:bail)),
    law(5, :bylaw, :middle, :ration(3)),
    law(6, :bylaw, :everyone, :ration(1)),
  ]
  made = Decree(laws, in_order, 2)
  expect orders(made, 2) == """
      BAIL          #3 act: anyone in the back three seats must bail (and #4)
      2 biscuits    #5 bylaw: the citizen amidships gets 3 biscuits
                    cut short: the tin ran out
      overruled     #2 act: anyone in an odd seat must row
                    beaten by #3, which is newer
      overruled     #6 bylaw: everyone gets 1 biscuit
                    beaten by #5, which is narrower: it covers 1, not 5
      overruled     #1 bylaw: everyone must fish for biscuits
                    beaten by #3, which has the higher rank

    """
}

test "a volunteer's duty cites no law, and isn't printed if a law is in its way" {
  var crew = in_order
  for id in [0, 1] { crew[id].volunteers_to = :bail }
  laws = [law(1, :bylaw, :bow, :must_not(:row)), law(2, :bylaw, :even, :must_not(:bail))]
  made = Decree(laws, crew, 0)
  expect (lot(made, 0), lot(made, 1)) == ("bail, no biscuits", "no duty, no biscuits")
  expect orders(made, 0) + orders(made, 1) == """
      BAIL          volunteered
      may not row   #1 bylaw: the citizen in the bow may not row
      no biscuits   no law provides any
      no duty
      may not bail  #2 bylaw: anyone in an even seat may not bail
      no biscuits   no law provides any

    """
}

test "a decree prints every law that covers each citizen" (drafts: List<Law>) {
  laws = List.filled_by(drafts.size, at => Law { ..drafts[at], number: 1000 + at })
  var boat = Boat()
  day = boat.live_day(laws, :calm)
  sections = decree(citizens, 1, day).split_text(", in seat ").list()
  for id in bow_to_stern(day.crew) {
    section = sections[day.crew[id].seat]
    for each in laws {
      expect section.contains("#{each.number}") == each.phrase.covers(day.crew, id)
    }

    for ruling in day.decree.judgments[id].overruled {
      expect section.contains(
        "{cite(ruling.loser.law)}\n{" ".repeat(16)}beaten by #{ruling.winner.law.number},"
      )
    }
  }
}

// Says in the words of `rules` whether a law keeps a citizen from a chore.
fn is_in_the_way(what: What, chore: Duty) -> Bool {
  match what {
    :must_not(duty) => duty == chore
    :must(duty) => duty != chore and (duty is not :sing or chore is :fish)
    :ration(_) | :power(_) => false
  }
}

test "a decree shows each choice as carried out, or ends with the first law that's in its way" (
  drafts: List<(Rank, Who, Duty, Bool)>,
  choices: [Chore?; 5],
) {
  var laws = List<Law>(), boat = Boat()
  for (rank, who, duty, is_required) in drafts {
    laws.push(
      law(laws.size + 1, rank, who, if is_required { :must(duty) } else { :must_not(duty) })
    )
  }

  for id, choice in choices { boat.volunteer(id, choice) }
  day = boat.live_day(laws, :calm)
  entries = decree(citizens, 1, day).split_text(", in seat ").list()[1..]
  for id, choice in choices {
    lines = entries[id].lines().filter(line => line.starts_with("  "))
    chore = choice else {
      expect not entries[id].contains("volunteered")
      continue
    }

    standing = day.decree.judgments[id].standing.map(case => case.law)
    in_the_way = standing.filter(each => is_in_the_way(each.phrase.what, chore))
    is_done = lines.any(line => line.starts_with("  {chore.name.upper_ascii()} "))
    expect is_done == in_the_way.is_empty()
    expect entries[id].count("set aside") == if is_done { 0 } else { 1 }
    if in_the_way.map(each => each.number).min() is some(first) {
      expect lines[lines.size - 1]
        == "  set aside     volunteered to {chore.name}, but #{first} is in the way"
    }
  }
}
