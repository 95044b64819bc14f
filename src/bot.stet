// Plays a citizen whom no person is playing. A bot sees just what a person in its place would.
// One that's standing in for a person is given no secret, so it has no ambition, it proposes
// from the spare hand, and it has no card to amend with.
import ./ambition { Ambition, score }
import ./assembly { Ballot, Motion, votes }
import ./boat { Boat, sinks_at }
import ./court { Law, Rank }
import ./crew { Id, crew_size, everyone }
import ./decree { Decree }
import ./game { Move, Secret }
import ./market { Offer }
import ./republic { Amendment, Republic }

const days_foreseen = 3
const point = 10  // what a bot thinks one point of its own score is worth
const max_bribe = 2
const clear_gain = 8 * point  // what an amendment has to be worth for a bot to spend a card on it

// Returns what the bot does when the game is waiting for it. It makes one offer a day at most.
pub fn move(
  republic: Republic,
  secret: Secret?,
  id: Id,
  has_offered: Bool,
  may_amend: Bool,
) -> Move {
  claim if result is :amend(_) { may_amend and secret is not none }
  claim result is not :volunteer(_)

  match republic.phase {
    :proposing => best_motion(republic, secret, id)
    :voting(motion) => {
      if may_amend and secret is some(own) and card_to_amend(republic, own, id) is some(card) {
        return :amend(card)
      }

      :vote(ballot(republic, secret?.ambition, id, motion))
    }
    :amending(amendment) => {
      gain = gain_from_amendment(republic, secret?.ambition, id, amendment)
      :vote_on_amendment(amendment.number, if gain > 0 { :aye } else { :nay })
    }
    :bargaining => if has_offered {
      :ready
    } else {
      best_offer(republic, secret?.ambition, id) else :ready
    }
    :over(_) => panic("the game waits for nobody once it's over")
  }
}

fn ballot(republic: Republic, ambition: Ambition?, id: Id, motion: Motion) -> Ballot {
  gain = worth_if_carried(republic, ambition, id, motion)
    - worth(republic.boat, republic.book.laws, ambition, id)
  if gain >= grudge((republic.speaker() - id).floor_mod(crew_size)) { :aye } else { :nay }
}

// Returns the card that makes the best bill, if that's clearly better and the bot would vote for
// it.
fn card_to_amend(republic: Republic, secret: Secret, id: Id) -> Int? {
  var options = List<(Int, Amendment)>()
  for card in 1..=secret.hand.cards.size {
    options.push((card, republic.draft_amendment(id, secret.hand, card) catch _ { continue }))
  }

  (card, best) = try options.max_by(((_, each)) => {
    laws = republic.book.laws_if_carried(:enact(each.wording), :bylaw, republic.speaker())
    worth(republic.boat, laws, secret.ambition, id)
  })

  if gain_from_amendment(republic, secret.ambition, id, best) < clear_gain { return none }
  if ballot(republic, secret.ambition, id, :enact(best.wording)) is :aye { card } else { none }
}

fn gain_from_amendment(
  republic: Republic,
  ambition: Ambition?,
  id: Id,
  amendment: Amendment,
) -> Int {
  worth_if_carried(republic, ambition, id, :enact(amendment.wording))
    - worth_if_carried(republic, ambition, id, :enact(amendment.bill))
}

// The bot's own hand may raise the law's rank, so it weighs the motion at every rank.
fn worth_if_carried(republic: Republic, ambition: Ambition?, id: Id, motion: Motion) -> Int {
  speaker = republic.speaker()
  total = Rank.all.sum(
    rank => worth(republic.boat, republic.book.laws_if_carried(motion, rank, speaker), ambition, id)
  )
  total / Rank.all.size
}

// Returns what a motion has to be worth to win the bot's vote. Each bot indulges the two speakers
// who follow it and distrusts the other two, so the assembly has factions.
table grudge(turns_until_speaker: Int) -> Int {
  0    => 0  // its own bill, once that's been amended
  1    => -3 * point
  2    => -point
  3    => 2 * point
  else => 5 * point
}

pub fn answer(republic: Republic, secret: Secret?, offer: Offer) -> Move {
  gain = gain_from_swap(republic, secret?.ambition, offer.to, offer.from, offer.to, offer.price)
  if gain > 0 { :accept(offer.number) } else { :cancel(offer.number) }
}

fn best_motion(republic: Republic, secret: Secret?, id: Id) -> Move {
  var options: List<(Move, List<Law>)> = [(:pass, republic.book.laws)]
  hand = secret?.hand else republic.spare_hand()
  for cards in hand.sentences() {
    phrase = hand.compose(cards) catch _ { panic("a hand can compose its own sentences") }
    proposal: Move = if secret is none { :propose_spare(cards) } else { :propose(cards) }
    options.push((proposal, republic.book.laws_if_carried(:enact(phrase), :bylaw, id)))
  }

  // A charter is too hard to repeal to spend a turn on.
  for law in republic.book.laws.filter(each => each.rank is not :charter) {
    options.push((:repeal(law.number), republic.book.laws_if_carried(:repeal(law), law.rank, id)))
  }

  best = options.max_by(((_, laws)) => worth(republic.boat, laws, secret?.ambition, id))
    else panic("passing is always an option")
  best.0
}

// Offers up to half of what the best seat is worth to the bot.
fn best_offer(republic: Republic, ambition: Ambition?, id: Id) -> Move? {
  others = everyone.filter(other => other != id)
  gains = others.map(other => (other, gain_from_swap(republic, ambition, id, id, other, 0)))
  (partner, gain) = try gains.max_by(((_, each)) => each)
  if gain < 2 * point { return none }
  :offer(partner, min(min(gain / (2 * point), max_bribe), republic.boat.crew[id].pocket))
}

fn gain_from_swap(
  republic: Republic,
  ambition: Ambition?,
  id: Id,
  payer: Id,
  payee: Id,
  price: Size,
) -> Int {
  var swapped = copy republic.boat
  swapped.swap_seats(payer, payee, price)
  laws = republic.book.laws
  worth(swapped, laws, ambition, id) - worth(republic.boat, laws, ambition, id)
}

// Judges a boat and its laws by where they lead in a few calm days.
fn worth(boat: Boat, laws: [Law], ambition: Ambition?, id: Id) -> Int {
  var later = copy boat, glory: Size = 0, power = 0
  for _ in 0..days_foreseen {
    decree = later.live_day(laws, :calm).decree
    if ambition is some(own) { glory += own.glory(decree, id) }
    power += clout(decree, id)
    if later.fate() is :landfall { break }
  }

  point * score(glory, later.crew[id]) + power + common_good(later)
}

// Returns how much more say the citizen has than the others.
fn clout(decree: Decree, id: Id) -> Int {
  says = decree.judgments.map(each => votes(each) + if each.has_power(:veto) { 1 } else { 0 })
  3 * (says.size * says[id] - says.sum())
}

// The fuller the boat is, the more each bucket matters.
fn common_good(boat: Boat) -> Int {
  hunger = boat.crew.sum(citizen => citizen.hunger * citizen.hunger)
  flooding = 200 * boat.water * boat.water / (sinks_at * sinks_at)
  boat.tin - 6 * boat.miles_left - flooding - hunger / 2
}
