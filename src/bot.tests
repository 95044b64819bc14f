import ./game { Event, Game }
import ./helpers { new_game, new_republic }
import ./phrase { Phrase }

// Plays a voyage with five bots. Any move that the game refuses fails the test.
fn play(seed: Int) -> (Game, List<Event>) {
  var game = new_game(seed), events = List<Event>()
  var offered = Set<(Int, Int)>()
  while game.republic.phase is not :over(_) {
    today = game.republic.boat.day
    if game.republic.market.offers.first() is some(offer) {
      offered.add((today, offer.from))
      events.push(game.act(offer.to, answer(game.republic, game.secret(offer.to), offer)))
    } else if everyone.first_where(id => game.is_waiting_for(id)) is some(id) {
      (has_offered, may_amend) = (offered.has((today, id)), not game.republic.has_amended.has(true))
      events.push(game.act(id, move(game.republic, game.secret(id), id, has_offered, may_amend)))
    } else {
      events.push(game.close_phase())
    }
  }

  (game, events)
}

test "bots play whole voyages by the rules, and their politics are varied" {
  var landfalls = 0, events = List<Event>()
  for seed in 0..30 {
    (game, history) = play(seed)
    if game.republic.phase is :over(:landfall) { landfalls += 1 }
    events.append(history)
  }

  expect 15 <= landfalls < 30
  expect events.any(event => event is :swapped(_))
  expect events.any(event => event is :counted(:repeal(_), _))
  verdicts =
    events.filter_map(event => if event is :counted(_, tally) { tally.verdict } else { none })
  for rank in Rank.all { expect verdicts.has(:carried(rank)) }
  expect verdicts.has(:defeated)
  expect verdicts.any(verdict => verdict is :vetoed(_))
}

test "a bot gives up its seat only for one that suits its ambition" {
  game = new_game()
  martyr = Secret { ..game.secret(4), ambition: :martyr }
  athlete = Secret { ..game.secret(4), ambition: :athlete }
  offer = Offer { number: 1, from: 2, to: 4, from_seat: 3, to_seat: 5, price: 2 }
  expect answer(game.republic, martyr, offer) == :cancel(1)
  expect answer(game.republic, athlete, offer) == :accept(1)
}

test "a bot opposes a law that's harmless as a bylaw, but would sink the boat as an act" {
  var republic = new_republic()
  _ = republic.boat.live_day([], :calm)
  motion: Motion = :enact(Phrase { who: :everyone, what: :must(:nap) })
  expect ballot(republic, :athlete, each(2, 3), motion) == :nay
}

test "a stand-in gives up its seat for its pocket and its hunger" {
  republic = new_republic()
  to_bail = Offer { number: 1, from: 4, to: 0, from_seat: 5, to_seat: 1, price: 0 }
  to_rest = Offer { number: 1, from: 0, to: 4, from_seat: 1, to_seat: 5, price: 0 }
  to_earn = Offer { number: 1, from: 0, to: 1, from_seat: 1, to_seat: 2, price: 1 }
  expect answer(republic, none, to_bail) == :cancel(1)
  expect answer(republic, none, each(to_rest, to_earn)) == :accept(1)
}

test "a bot or a stand-in votes for an amendment only if it likes that wording better" {
  game = new_game()
  secret = each(some(Secret { ..game.secret(2), ambition: :glutton }), none)
  feast = Phrase { who: :middle, what: :ration(3) }
  fast = Phrase { who: :middle, what: :ration(0) }
  (bill, wording, expected) =
    each((fast, feast, Ballot.aye), (feast, fast, Ballot.nay), (feast, feast, Ballot.nay))
  amendment = Amendment { number: 6, mover: 1, bill, wording }
  republic = Republic { ..game.republic, phase: :amending(amendment) }
  expect move(republic, secret, 2, false, true) == :vote_on_amendment(6, expected)
}

test "a bot holds no grudge against its own bill, once that's been amended" {
  republic = new_republic()
  expect ballot(republic, none, 0, :enact(Phrase { who: :bow, what: :ration(2) })) == :aye
  expect ballot(republic, none, 0, :enact(Phrase { who: :bow, what: :ration(0) })) == :nay
}

test "a bot spends a card only on a wording that clearly serves it" {
  game = new_game(7)
  angler = game.secret(1)
  republic = Republic {
    ..game.republic,
    phase: :voting(:enact(Phrase { who: :front_two, what: :ration(0) })),
  }

  expect move(republic, angler, 1, false, true) == :amend(7)
  expect move(republic, angler, 1, false, false) is :vote(_)
  expect move(republic, none, 1, false, true) is :vote(_)

  fishing = Phrase { who: :front_two, what: :must(:fish) }
  expect move(Republic { ..republic, phase: :voting(:enact(fishing)) }, angler, 1, false, true)
    == :vote(:aye)
}
