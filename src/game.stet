// One voyage. Each day has a proposal, a vote, a round of bargaining and a decree. An amendment
// interrupts the vote on a bill with a vote of its own.
part move_rules, secrecy

import random { Rng }
import ./ambition { Ambition }
import ./assembly { Ballot, Motion, Tally, count }
import ./boat { Day, Weather, has_had_supper }
import ./crew { Crew, Id, crew_size, everyone, for_each_citizen }
import ./decree { Decree }
import ./hand { Hand }
import ./market { Offer }
import ./phrase { Chore, Phrase }
import ./refusal { Refusal }
import ./republic { Amendment, Credit, Republic }

const climate: List<Weather> = [:calm, :calm, :calm, :squall, :breeze, :flotsam]

// What only one citizen may know, until the voyage is over.
pub data Secret { ambition: Ambition, hand: Hand, glory: Size = 0 }

pub type Move =
  | propose(cards: List<Int>)
  | propose_spare(cards: List<Int>)  // from the spare hand, which is for stand-ins
  | repeal(number: Int)
  | pass
  | vote(Ballot)
  | amend(card: Int)
  | vote_on_amendment(number: Int, ballot: Ballot)
  | offer(to: Id, price: Size)
  | accept(number: Int)
  | cancel(number: Int)
  | eat
  | volunteer(Chore?)  // none takes it back
  | ready

// Something that everyone is told.
pub type Event =
  | proposed(Motion)
  | passed
  | voted(Id)
  | counted(Motion, Tally)
  | amendment_moved(Amendment)
  | amendment_counted(Amendment, Tally)
  | offered(Offer)
  | swapped(Offer)
  | canceled(by: Id, offer: Offer)
  | ate(Id)
  | volunteered(Id, Chore)
  | changed_mind(Id, Chore?)  // none takes the choice back
  | readied(Id)
  | lived(Day)

pub type Game {
  pub readonly republic: Republic,
  secrets: [Secret; crew_size],
  ballots: [Ballot?; crew_size] = [none; crew_size],  // They're sealed until the count.
  amendment_ballots: [Ballot?; crew_size] = [none; crew_size],
  is_ready: [Bool; crew_size] = [false; crew_size],
  rng: Rng,
}
  claim every offer in @republic.market.offers { offer.can_be_honored(@republic.boat) }

  // An offer's number is never used again, so a late "accept" can't get other terms.
  claim every method {
    @republic.market.next_number >= (old @republic).market.next_number
  }

  // Only a citizen's move can change a seat or open an offer.
  claim every method except [act, offer, accept] {
    every id: Id {
      @republic.boat.crew[id].seat == (old @republic).boat.crew[id].seat
    } and every offer in @republic.market.offers { (old @republic).market.offers.has(offer) }
  }

  // No ballot outlives its wording. A new one starts with none, but for the aye of its proposer.
  claim every pub method {
    if @republic.motion() is some(motion) and (old @republic).motion() != motion {
      every id: Id {
        @ballots[id] is none or ((old @republic).phase is :proposing and id == @republic.speaker())
      }
    }
  }

  // The book changes only at the end of a vote on the motion itself.
  claim every pub method {
    @republic.book == (old @republic).book or (old @republic).phase is :voting(_)
  }

pub fn Game.new(names: [Text; crew_size], seed: i128) -> Game {
  claim every citizen in result.republic.boat.crew { citizen.volunteers_to is none }

  var rng = random.new(seed)
  ambitions = rng.sample(Ambition.all, crew_size)
  secrets = for_each_citizen(id => {
    Secret { ambition: ambitions[id], hand: Hand.deal(edit rng, ambitions[id].favorite) }
  })

  Game { republic: Republic { names }, secrets, rng }
}

pub fn Game.secret(self, id: Id) -> read Secret { @secrets[id] }

pub fn Game.is_waiting_for(self, id: Id) -> Bool {
  match @republic.phase {
    :proposing => id == @republic.speaker()
    :voting(_) => @ballots[id] is none
    :amending(_) => @amendment_ballots[id] is none
    :bargaining => not @is_ready[id]
    :over(_) => false
  }
}

// Makes the move, or refuses it. Each kind of move finds its own refusals.
pub fn Game.act(edit self, id: Id, move: Move) -> Event fails Refusal {
  // These hold for every move. move_rules.stet has the claims on each subject.
  claim if fails { identical(self, old self) }
  claim @republic.book == (old @republic).book

  match move {
    :propose(cards) => @propose(id, cards)
    :propose_spare(cards) => @propose_spare(id, cards)
    :repeal(number) => @repeal(id, number)
    :pass => @pass(id)
    :vote(ballot) => @vote(id, ballot)
    :amend(card) => @amend(id, card)
    :vote_on_amendment(number, ballot) => @vote_on_amendment(id, number, ballot)
    :offer(to, price) => @offer(id, to, price)
    :accept(number) => @accept(id, number)
    :cancel(number) => @cancel(id, number)
    :eat => @eat(id)
    :volunteer(choice) => @volunteer(id, choice)
    :ready => @ready(id)
  }
}

fn Game.propose(edit self, id: Id, cards: [Int]) -> Event fails Refusal {
  @republic.check_may_propose(id)
  @open_vote(:enact(@secrets[id].hand.compose(cards)))
}

fn Game.propose_spare(edit self, id: Id, cards: [Int]) -> Event fails Refusal {
  @republic.check_may_propose(id)
  @open_vote(:enact(@republic.spare_hand().compose(cards)))
}

fn Game.repeal(edit self, id: Id, number: Int) -> Event fails Refusal {
  @republic.check_may_propose(id)
  law = @republic.book.laws.first_where(each => each.number == number) else fail Refusal.no_such_law
  @open_vote(:repeal(law))
}

fn Game.open_vote(edit self, motion: Motion) -> Event {
  @ballots = [none; crew_size]
  @ballots[@republic.speaker()] = Ballot.aye
  @republic.phase = :voting(motion)
  @republic.amenders = []
  :proposed(motion)
}

fn Game.pass(edit self, id: Id) -> Event fails Refusal {
  @republic.check_may_propose(id)
  @pass_turn()
}

fn Game.vote(edit self, id: Id, ballot: Ballot) -> Event fails Refusal {
  if @republic.phase is :amending(open) { fail Refusal.amendment_first(open.number) }
  if @republic.phase is not :voting(_) { fail Refusal.no_vote_open }
  @ballots[id] = ballot
  :voted(id)
}

fn Game.amend(edit self, id: Id, card: Int) -> Event fails Refusal {
  amendment = @republic.draft_amendment(id, @secrets[id].hand, card)
  @secrets[id].hand.spend(card)
  @amendment_ballots = [none; crew_size]
  @amendment_ballots[id] = Ballot.aye
  @republic.phase = :amending(amendment)
  @republic.next_amendment += 1
  @republic.has_amended[id] = true
  :amendment_moved(amendment)
}

fn Game.vote_on_amendment(edit self, id: Id, number: Int, ballot: Ballot) -> Event fails Refusal {
  :amending(open) = @republic.phase else fail Refusal.no_such_amendment
  if open.number != number { fail Refusal.no_such_amendment }
  @amendment_ballots[id] = ballot
  :voted(id)
}

fn Game.offer(edit self, id: Id, to: Id, price: Size) -> Event fails Refusal {
  @republic.check_is_bargaining()
  :offered(@republic.market.offer(@republic.boat, id, to, price))
}

fn Game.accept(edit self, id: Id, number: Int) -> Event fails Refusal {
  @republic.check_is_bargaining()
  offer = @republic.market.accept(edit @republic.boat, id, number)
  @ask_everyone_to_bargain()
  :swapped(offer)
}

fn Game.cancel(edit self, id: Id, number: Int) -> Event fails Refusal {
  @republic.check_is_bargaining()
  :canceled(id, @republic.market.cancel(id, number))
}

fn Game.eat(edit self, id: Id) -> Event fails Refusal {
  @republic.check_is_bargaining()
  citizen = @republic.boat.crew[id]
  if citizen.pocket == 0 { fail Refusal.too_poor }
  if citizen.hunger == 0 { fail Refusal.not_hungry }

  @republic.boat.eat_from_pocket(id)
  @republic.market.drop_stale_offers(@republic.boat)
  @ask_everyone_to_bargain()
  :ate(id)
}

fn Game.volunteer(edit self, id: Id, choice: Chore?) -> Event fails Refusal {
  @republic.check_is_bargaining()
  if @republic.refusal_to_volunteer(id, choice) is some(reason) { fail reason }

  earlier = @republic.boat.crew[id].volunteers_to
  @republic.boat.volunteer(id, choice)
  if choice is some(chore) and (earlier is none or earlier == choice) {
    return :volunteered(id, chore)
  }

  @ask_everyone_to_bargain()
  :changed_mind(id, choice)
}

fn Game.ready(edit self, id: Id) -> Event fails Refusal {
  @republic.check_is_bargaining()
  @is_ready[id] = true
  :readied(id)
}

// This opens the bargaining. It also gives everyone another say after anything that may change whom
// the laws cover, or that takes away work which they were counting on.
fn Game.ask_everyone_to_bargain(edit self) {
  @republic.phase = :bargaining
  @is_ready = [false; crew_size]
}

// Ends the phase. Anyone who hasn't acted yet passes, abstains or stays in their seat.
pub fn Game.close_phase(edit self) -> Event {
  require @republic.phase is not :over(_)
  spec was = old @republic
  claim if was.phase is :proposing {
    result is :passed and @republic.book == was.book and @republic.boat == was.boat
  }

  // A vote is counted from the ballots that were cast, under the laws and seats of that moment.
  claim if was.phase is :voting(motion) {
    result is :counted(counted, tally)
      and counted == motion
      and every id: Id {
        tally.ballots[id] == ((old @ballots)[id] else Ballot.abstain)
      }
      and tally == count(was.book.laws, motion, was.boat.crew, tally.ballots)
      and @republic.book.laws == was.laws_after(motion, tally)
      and @republic.boat == was.boat
  }

  // So is an amendment, and the count would be the same whatever it said. It makes no law.
  claim if was.phase is :amending(amendment) {
    result is :amendment_counted(counted, tally)
      and counted == amendment
      and every id: Id {
        tally.ballots[id] == ((old @amendment_ballots)[id] else Ballot.abstain)
      }
      and every any_bill: Phrase {
        tally == count(was.book.laws, :enact(any_bill), was.boat.crew, tally.ballots)
      }
      and @republic.book == was.book
      and @republic.boat == was.boat
      and if tally.verdict is :carried(_) {
        @republic.phase == :voting(:enact(amendment.wording))
          and every id: Id { @ballots[id] is none }
      } else {
        @republic.phase == :voting(:enact(amendment.bill)) and @ballots == old @ballots
      }
  }

  // Only nightfall lets anyone amend again, or changes a hand, and then it's just the speaker's.
  claim every id: Id {
    @republic.has_amended[id] == (was.has_amended[id] and was.phase is not :bargaining)
      and (@secrets[id].hand == (old @secrets)[id].hand
        or (was.phase is :bargaining and id == was.speaker()))
  }

  // A decree applies the whole law book to the crew as they sit, and is served from the tin.
  claim if was.phase is :bargaining {
    result is :lived(day)
      and day.crew == was.boat.crew
      and day.decree == Decree(was.book.laws, was.boat.crew, was.boat.tin)
      and @republic.boat.tin == was.boat.tin - day.decree.served.sum() + day.caught
      and every id: Id {
        has_had_supper(day.decree, id, day.crew[id], @republic.boat.crew[id])
      }
      and @republic.book == was.book
      and @republic.market.offers.is_empty()
  }

  // It uses up the volunteers' choices, and is all that glory is earned from.
  claim every id: Id {
    if result is :lived(day) {
      @republic.boat.crew[id].volunteers_to is none
        and @secrets[id].glory
          == (old @secrets)[id].glory + (old @secrets)[id].ambition.glory(day.decree, id)
    } else {
      @secrets[id].glory == (old @secrets)[id].glory
    }
  }

  match @republic.phase {
    :proposing => @pass_turn()
    :voting(motion) => @count_ballots(motion)
    :amending(amendment) => @decide_amendment(amendment)
    :bargaining => @end_day()
    :over(_) => panic("the voyage is over")
  }
}

fn Game.pass_turn(edit self) -> Event {
  @ask_everyone_to_bargain()
  :passed
}

fn Game.count_ballots(edit self, motion: Motion) -> Event {
  ballots = for_each_citizen(id => @ballots[id] else Ballot.abstain)
  law_number = @republic.book.next_number
  tally = @republic.book.put_to_vote(motion, @republic.speaker(), @republic.boat.crew, ballots)
  if tally.verdict is :carried(_) {
    @republic.credits.append(@republic.amenders.map(amender => Credit { law_number, amender }))
  }

  @ask_everyone_to_bargain()
  :counted(motion, tally)
}

// An amendment is counted as a bill is, but the book is left alone, so its rank means nothing.
fn Game.decide_amendment(edit self, amendment: Amendment) -> Event {
  ballots = for_each_citizen(id => @amendment_ballots[id] else Ballot.abstain)
  tally = count(@republic.book.laws, :enact(amendment.wording), @republic.boat.crew, ballots)
  if tally.verdict is :carried(_) {
    @republic.phase = :voting(:enact(amendment.wording))
    @republic.amenders.push(amendment.mover)
    @ballots = [none; crew_size]
  } else {
    @republic.phase = :voting(:enact(amendment.bill))
  }

  :amendment_counted(amendment, tally)
}

fn Game.end_day(edit self) -> Event {
  edit spoken = @secrets[@republic.speaker()]
  spoken.hand = Hand.deal(edit @rng, spoken.ambition.favorite)

  @republic.market.close()
  @republic.has_amended = [false; crew_size]
  day = @republic.boat.live_day(@republic.book.laws, climate[@rng.below(climate.size)])
  for id in everyone {
    @secrets[id].glory += @secrets[id].ambition.glory(day.decree, id)
  }

  @republic.phase = if @republic.boat.fate() is some(fate) { :over(fate) } else { :proposing }
  :lived(day)
}
