import ./assembly { Ballots }
import ./court { judge }
import ./crew { everyone, for_each_citizen }
import ./helpers { new_republic }
import ./phrase { Phrase, Power, Where, Who }

fn Republic.hold_vote(edit self, motion: Motion, ballots: Ballots) -> Text {
  tally = @book.put_to_vote(motion, 0, @boat.crew, ballots)
  report(self, :counted(motion, tally)).trim()
}

test "a proposal shows what it would do at each rank" {
  expect report(new_republic(), :proposed(:enact(Phrase { who: :odd, what: :must(:fish) }))).trim()
    == """
      Ann moves that anyone in an odd seat must fish for biscuits.
        As a bylaw, tonight makes 2 miles, water level, 5 served, 8 netted:
          Ann: no duty, 1 biscuit -> fish, 1 biscuit
          Cat: row, 1 biscuit -> fish, 1 biscuit
        As an act (4 hands), tonight makes 2 miles, water up 3, 5 served, 12 netted:
          Ann: no duty, 1 biscuit -> fish, 1 biscuit
          Cat: row, 1 biscuit -> fish, 1 biscuit
          Eve: bail, 1 biscuit -> fish, 1 biscuit
      """
}

test "a count cites the voting laws that governed it, and not the one that it passed" {
  var republic = new_republic()
  double: Motion = :enact(Phrase { who: :bow, what: :power(:double_vote) })
  expect republic.hold_vote(double, [:aye, :aye, :aye, :aye, :abstain]) == """
    AYE: Ann, Bob, Cat, Dan
    ABSTAIN: Eve
    CARRIED, 4 to 0. It becomes act #4.
    """
  expect republic.hold_vote(:repeal(republic.book.laws[3]), [:nay, :aye, :aye, :aye, :abstain])
    == """
      AYE: Bob, Cat, Dan
      NAY: Ann
      ABSTAIN: Eve
        Ann           #4 act: the citizen in the bow votes twice
      FAILED, though the vote was 3 to 2. Repealing an act takes 4 hands.
      """
}

test "a count shows an overruled voting law, and the law that beat it" {
  var republic = new_republic()
  _ = republic.hold_vote(:enact(Phrase { who: :front_two, what: :power(:veto) }), [:aye; 5])
  _ = republic.hold_vote(:enact(Phrase { who: :bow, what: :power(:no_vote) }), [:aye; 5])
  expect republic.hold_vote(:repeal(republic.book.laws[0]), [:nay, :aye, :aye, :aye, :nay]) == """
    AYE: Bob, Cat, Dan
    NAY: Ann, Eve
      Ann           #5 charter: the citizen in the bow has no vote
      overruled     #4 charter: anyone in the front two seats holds a veto
                    beaten by #5, which is narrower: it covers 1, not 2
      Bob           #4 charter: anyone in the front two seats holds a veto
    CARRIED, 3 to 1. Law #1 goes overboard.
    """
}

// The number is how many hands the law had beyond three, which sets its rank.
type VotingLaw = (Where?, Who, Power, Extra)
type Extra = Int where 0 <= it <= 2

test "a count prints every voting law once for each citizen it covers" (drafts: List<VotingLaw>) {
  var republic = new_republic()
  republic.boat.swap_seats(0, 3, 1)
  for (place, who, power, extra) in drafts {
    ballots: Ballots = for_each_citizen(id => if id < 3 + extra { Ballot.aye } else { :abstain })
    _ = republic.hold_vote(:enact(Phrase { place, who, what: :power(power) }), ballots)
  }

  (laws, crew) = (republic.book.laws, republic.boat.crew)
  text = republic.hold_vote(:repeal(laws[0]), [:aye; 5])
  for law in laws[3..] {
    expect text.count(gazette.cite(law)) == law.phrase.reach(crew)
  }

  for id in everyone {
    for ruling in judge(laws, crew, id).overruled.filter(each => each.loser.law.number > 3) {
      expect text.contains(gazette.entry(republic.names[id], gazette.cite(ruling.winner.law)))
      expect text.contains(
        "{gazette.cite(ruling.loser.law)}\n{" ".repeat(16)}beaten by #{ruling.winner.law.number},"
      )
    }
  }
}

test "an offer states its terms" {
  offer = Offer { number: 7, from: 0, to: 4, from_seat: 1, to_seat: 5, price: 2 }
  expect report(new_republic(), :offered(offer))
    == "Offer 7: Ann offers seat 1 and 2 biscuits for Eve's seat 5.\n"
  expect report(new_republic(), :swapped(offer))
    == "Eve accepts offer 7, and moves to seat 1. Ann moves to seat 5.\n"
}
