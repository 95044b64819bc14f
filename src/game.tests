import ./assembly { Book }
import ./briefing
import ./gazette
import ./helpers { new_game }
import ./phrase { What }

fn Game.awaited(self) -> List<Id> { everyone.filter(id => @is_waiting_for(id)) }

test "a day goes from proposal to vote to bargaining to decree" {
  var game = new_game()
  expect game.act(1, :pass) fails :not_speaker
  expect game.act(0, :vote(:aye)) fails :no_vote_open
  expect game.act(0, :repeal(9)) fails :no_such_law
  expect game.act(0, :propose([3, 7])) is :proposed(_)
  expect game.awaited() == [1, 2, 3, 4]
  expect game.act(1, :eat) fails :not_bargaining

  for id in [1, 2, 3] { _ = game.act(id, :vote(:aye)) }
  _ = game.act(3, :vote(:nay))
  expect game.close_phase() is :counted(_, tally)
    and tally.ballots == [:aye, :aye, :aye, :nay, :abstain]
  expect game.republic.book.laws.size == 4

  expect game.close_phase() is :lived(_)
  expect game.republic.boat.day == 2
  expect game.awaited() == [1]
}

test "a swap changes which laws apply, and gives everyone another say" {
  var game = new_game()
  _ = game.act(0, :pass)
  _ = game.act(2, :ready)
  _ = game.act(4, :offer(0, 1))
  expect game.awaited() == [0, 1, 3, 4]
  _ = game.act(0, :accept(1))
  expect game.awaited() == [0, 1, 2, 3, 4]

  expect game.close_phase() is :lived(day)
    and day.decree.judgments[0].requires(:bail)
    and not day.decree.judgments[4].requires(:bail)
}

test "a snack gives everyone another say" {
  var game = new_game()
  for _ in 0..3 { _ = game.close_phase() }
  _ = game.act(2, :ready)
  _ = game.act(4, :eat)
  expect game.awaited() == [0, 1, 2, 3, 4]
}

test "eating a promised biscuit ends the offer, and so does nightfall" {
  var game = new_game()
  for _ in 0..3 { _ = game.close_phase() }
  expect game.act(0, :eat) fails :not_hungry
  _ = game.act(4, :offer(0, 2))
  _ = game.act(4, :eat)
  expect game.republic.market.offers.is_empty()

  _ = game.act(4, :offer(0, 1))
  for _ in 0..2 { _ = game.close_phase() }
  expect game.act(0, :accept(2)) fails :no_such_offer
}

test "under the founding laws alone, the boat never lands" (seed: Int) {
  var game = new_game(seed)
  while game.republic.phase is not :over(_) { _ = game.close_phase() }
  expect game.republic.phase == :over(:sunk)
}

test "each night adds to everyone's glory, and deals a new hand to that day's speaker alone" (
  seed: Int,
) {
  var game = new_game(seed)
  while game.republic.phase is not :over(_) {
    before = game
    :lived(day) = game.close_phase() else continue
    for id in everyone {
      (was, secret) = (before.secret(id), game.secret(id))
      expect secret.ambition == was.ambition
      expect secret.glory == was.glory + was.ambition.glory(day.decree, id)
      expect secret.hand
        == if id == before.republic.speaker() {
          var rng = copy before.rng
          Hand.deal(edit rng, was.ambition.favorite)
        } else {
          was.hand
        }
    }
  }
}

test "no move panics, and a refused one changes nothing" (seed: Int, steps: List<(Id, Move?)>) {
  var game = new_game(seed)
  for (id, step) in steps {
    if game.republic.phase is :over(_) { return }
    before = game
    _ = if step is some(move) {
      game.act(id, move) catch _ {
        expect (game.republic, game.secrets, game.ballots, game.is_ready)
          == (before.republic, before.secrets, before.ballots, before.is_ready)
        expect game.amendment_ballots == before.amendment_ballots
        continue
      }
    } else {
      game.close_phase()
    }
  }
}

// Holds a vote in which the citizens with these ids say aye, and the rest nay.
fn Game.decide(edit self, motion: Motion, ayes: [Id]) -> Tally {
  _ = @open_vote(motion)
  for id in everyone {
    _ = @act(id, :vote(if ayes.has(id) { :aye } else { :nay }))
  }

  :counted(_, tally) = @close_phase() else panic("a vote ends in a count")
  tally
}

const anthem: Motion = :enact(Phrase { who: :everyone, what: :must(:sing) })

test "a veto goes with the seat" {
  var game = new_game()
  _ = game.decide(:enact(Phrase { who: :stern, what: :power(:veto) }), everyone)
  _ = game.act(4, :offer(1, 0))
  _ = game.act(1, :accept(1))
  _ = game.close_phase()
  expect game.decide(anthem, [0, 2, 3, 4]).verdict == :vetoed(1)
  expect game.decide(anthem, [0, 1, 2, 3]).verdict == :carried(:act)
}

test "the founding laws still apply when the book is as long as it can get" {
  var game = new_game()
  for _ in 0..15 { _ = game.decide(anthem, everyone) }
  :lived(day) = game.close_phase() else panic("bargaining ends in a decree")
  stern = day.decree.judgments[4]
  expect stern.standing.size == 17 and stern.requires(:bail)
  expect stern.overruled.map(each => each.loser.law.number) == [2]
}

test "nobody can accept an offer but the citizen it was made to" {
  var game = new_game()
  _ = game.act(0, :pass)
  _ = game.act(4, :offer(1, 2))
  expect game.act(each(0, 2, 3, 4), :accept(1)) fails :no_such_offer
  expect game.act(1, :accept(1)) is :swapped(_)
}

test "a ballot isn't carried over to the next vote" {
  var game = new_game()
  _ = game.decide(anthem, everyone)
  _ = game.close_phase()
  _ = game.act(1, :repeal(1))
  expect game.close_phase() is :counted(_, tally)
    and tally.ballots == [:abstain, :aye, :abstain, :abstain, :abstain]
}

test "at landfall, the best of glory plus pocket less hunger wins, and equal scores share" {
  var game = new_game()
  _ = game.act(0, :pass)
  _ = game.act(0, :offer(1, 2))
  _ = game.act(1, :accept(1))
  _ = game.close_phase()
  game.republic.phase = :over(:landfall)

  // Bob has 4 in his pocket and Ann none. The others have 2, and 1 hunger.
  (glories, winners) = each(
    ([0, 0, 0, 0, 0], "Bob"),
    ([5, 0, 0, 0, 0], "Ann"),
    ([0, 0, 2, 3, 0], "Bob and Dan"),
    ([0, 0, 0, 0, 4], "Eve"),
  )
  for id in everyone { game.secrets[id].glory = glories[id] }
  expect briefing.finale(game).ends_with("President for life: {winners}.\n")
}

// Bob plays this card, and then the citizens with these ids say aye, and the rest nay.
fn Game.decide_card(edit self, card: Int, ayes: [Id]) -> Tally {
  :amendment_moved(amendment) = @act(1, :amend(card)) else panic("that's what a card does")
  expect @awaited() == [0, 2, 3, 4]
  for id in everyone {
    _ = @act(id, :vote_on_amendment(amendment.number, if ayes.has(id) { :aye } else { :nay }))
  }

  :amendment_counted(_, tally) = @close_phase() else panic("a vote ends in a count")
  tally
}

test "a carried amendment throws away every ballot on the bill, and makes no law" {
  var game = new_game(7)
  _ = game.act(0, :propose([6, 9]))
  for id in [1, 2, 3] { _ = game.act(id, :vote(:aye)) }
  expect game.decide_card(3, everyone).verdict is :carried(_)
  expect game.republic.phase == :voting(:enact(Phrase { who: :bow, what: :must(:bail) }))
  expect game.close_phase() is :counted(_, tally) and tally.ballots == [:abstain; crew_size]
  expect game.republic.book == Book()
}

test "an amendment that's lost leaves the bill and its ballots as they were" {
  var game = new_game(7)
  _ = game.act(0, :propose([6, 9]))
  _ = game.act(2, :vote(:nay))
  phase = game.republic.phase
  expect game.decide_card(3, [1, 2]).verdict == :defeated
  expect game.republic.phase == phase
  expect game.close_phase() is :counted(_, tally)
    and tally.ballots == [:aye, :abstain, :nay, :abstain, :abstain]
}

test "an amendment is counted under the voting laws, but not under the bill" {
  var game = new_game(7)
  _ = game.decide(:enact(Phrase { who: :stern, what: :power(:double_vote) }), everyone)
  _ = game.open_vote(:enact(Phrase { who: :everyone, what: :power(:veto) }))
  tally = game.decide_card(3, [1, 4])
  expect (tally.ayes, tally.nays, tally.verdict) == (3, 3, :defeated)
}

test "amending changes neither the deal nor the weather" (seed: Int, card: u8) {
  var plain = new_game(seed)
  _ = plain.act(0, :propose([3, 7]))
  var amended = copy plain
  _ = amended.act(1, :amend(1 + card % 13)) catch _ { return }
  _ = amended.act(1, :vote_on_amendment(1, :nay))
  _ = amended.close_phase()
  while plain.republic.phase is not :over(_) {
    expect amended.close_phase() == plain.close_phase()
    expect amended.republic.boat == plain.republic.boat
    expect (amended.secrets == plain.secrets) == (plain.republic.boat.day > 2)
  }
}

test "a law credits its carried amendments in order, and none from a bill that was lost" {
  var game = new_game(7)
  _ = game.act(0, :propose([6, 9]))
  _ = game.decide_card(3, everyone)
  for _ in 0..2 { _ = game.close_phase() }

  // Only its mover votes on each amendment.
  _ = game.act(1, :propose([6, 9]))
  for (id, card, ballot) in [(4, 12, Ballot.aye), (3, 1, Ballot.nay), (2, 1, Ballot.aye)] {
    _ = game.act(id, :amend(card))
    _ = game.act(id, :vote_on_amendment(game.republic.next_amendment - 1, ballot))
    _ = game.close_phase()
  }

  _ = game.act(0, :vote(:aye))
  for _ in 0..2 { _ = game.close_phase() }
  _ = game.decide(anthem, everyone)
  credits = gazette.law_book(game.republic).lines().filter(line => line.contains("; covers"))
  expect credits.map(line => line.trim().cut(';').0)[2..]
    == ["a founding law", "by Bob, amended by Eve, Cat", "by Cat"]
}

test "a duty by law, or a law against it, refuses a volunteer and keeps their earlier choice" {
  var game = new_game()
  _ = game.act(0, :pass)
  _ = game.act(0, :volunteer(:bail))
  (what, refusal) = each(
    (What.must(:nap), Refusal.has_duty),
    (What.must(:sing), Refusal.has_duty),
    (What.must(:row), Refusal.has_duty),
    (What.must_not(:row), Refusal.forbidden(:row)),
  )
  _ = game.decide(:enact(Phrase { who: :bow, what }), everyone)
  expect game.act(0, :volunteer(:row)) fails reason and reason == refusal
  expect game.republic.boat.crew[0].volunteers_to is some(:bail)
  expect game.act(0, :volunteer(none)) == :changed_mind(0, none)
  expect game.act(0, :volunteer(none)) fails :not_volunteering
}

test "a volunteer who swaps into a duty does that one, unless they swap out again" {
  var game = new_game()
  _ = game.act(0, :pass)
  _ = game.act(0, :volunteer(:fish))
  swaps = each(1, 2)
  for number in 1..=swaps {
    _ = game.act(0, :offer(4, 0))
    _ = game.act(4, :accept(number))
  }

  expect game.close_phase() is :lived(day)
    and (day.bailed, day.caught) == (3, if swaps == 1 { 0 } else { 4 })
}

test "a snack can bring a volunteer under a law that forbids their choice" {
  var game = new_game()
  for _ in 0..3 { _ = game.close_phase() }
  _ = game.decide(:enact(Phrase { who: :poorest, what: :must_not(:row) }), everyone)
  _ = game.act(4, :offer(1, 0))
  _ = game.act(1, :accept(1))
  _ = game.act(4, :volunteer(:row))
  _ = game.act(4, :eat)
  expect game.close_phase() is :lived(day) and not day.decree.is_doing(4, :row)
}

test "a volunteer earns glory for their choice only if a law comes to require it" {
  var game = new_game()
  game.secrets[0].ambition = :athlete
  _ = game.act(0, :pass)
  _ = game.act(0, :volunteer(:row))
  (partner, miles, glory) = each((1, 6, 0), (2, 4, 2))
  _ = game.act(0, :offer(partner, 0))
  _ = game.act(partner, :accept(1))
  expect game.close_phase() is :lived(day) and day.miles == miles
  expect game.secret(0).glory == glory
}

test "volunteering and taking it back leaves the game as it was, but with nobody ready" (
  seed: Int,
  chore: Chore,
) {
  var game = new_game(seed)
  _ = game.act(0, :pass)
  for id in [0, 2] { _ = game.act(id, :ready) }
  before = game
  _ = game.act(0, :volunteer(chore))
  expect game.awaited() == [1, 3, 4]
  _ = game.act(0, :volunteer(none))
  expect (game.republic, game.secrets) == (before.republic, before.secrets)
  expect game.awaited() == [0, 1, 2, 3, 4]
}
