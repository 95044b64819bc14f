// One voyage. Each day has a proposal, a vote, a round of bargaining and a decree. An amendment
// interrupts the vote on a bill with a vote of its own.
part secrecy

import random { Rng }
import ./ambition { Ambition }
import ./assembly { Ballot, Motion, Tally, count }
import ./boat { Day, Weather, has_had_supper }
import ./crew { Crew, Id, crew_size, everyone, for_each_citizen }
import ./decree { Decree }
import ./hand { Hand }
import ./market { Offer }
import ./phrase { Chore, Phrase }
import ./refusal { Refusal }
import ./republic { Amendment, Credit, Republic }

const climate: List<Weather> = [:calm, :calm, :calm, :squall, :breeze, :flotsam]

// What only one citizen may know, until the voyage is over.
pub data Secret { ambition: Ambition, hand: Hand, glory: Size = 0 }

pub type Move =
  | propose(cards: List<Int>)
  | propose_spare(cards: List<Int>)  // from the spare hand, which is for stand-ins
  | repeal(number: Int)
  | pass
  | vote(Ballot)
  | amend(card: Int)
  | vote_on_amendment(number: Int, ballot: Ballot)
  | offer(to: Id, price: Size)
  | accept(number: Int)
  | cancel(number: Int)
  | eat
  | volunteer(Chore?)  // none takes it back
  | ready

// Something that everyone is told.
pub type Event =
  | proposed(Motion)
  | passed
  | voted(Id)
  | counted(Motion, Tally)
  | amendment_moved(Amendment)
  | amendment_counted(Amendment, Tally)
  | offered(Offer)
  | swapped(Offer)
  | canceled(by: Id, offer: Offer)
  | ate(Id)
  | volunteered(Id, Chore)
  | changed_mind(Id, Chore?)  // none takes the choice back
  | readied(Id)
  | lived(Day)

pub type Game {
  pub readonly republic: Republic,
  secrets: [Secret; crew_size],
  ballots: [Ballot?; crew_size] = [none; crew_size],  // They're sealed until the count.
  amendment_ballots: [Ballot?; crew_size] = [none; crew_size],
  is_ready: [Bool; crew_size] = [false; crew_size],
  rng: Rng,
}
  claim every offer in @republic.market.offers { offer.can_be_honored(@republic.boat) }

  // An offer's number is never used again, so a late "accept" can't get other terms.
  claim every method {
    @republic.market.next_number >= (old @republic).market.next_number
  }

  // Only a citizen's move can change a seat or open an offer.
  claim every method except [act] {
    every id: Id {
      @republic.boat.crew[id].seat == (old @republic).boat.crew[id].seat
    } and every offer in @republic.market.offers { (old @republic).market.offers.has(offer) }
  }

  // No ballot outlives its wording. A new one starts with none, but for the aye of its proposer.
  claim every pub method {
    if @republic.motion() is some(motion) and (old @republic).motion() != motion {
      every id: Id {
        @ballots[id] is none or ((old @republic).phase is :proposing and id == @republic.speaker())
      }
    }
  }

  // The book changes only at the end of a vote on the motion itself.
  claim every pub method {
    @republic.book == (old @republic).book or (old @republic).phase is :voting(_)
  }

pub fn Game.new(names: [Text; crew_size], seed: i128) -> Game {
  claim every citizen in result.republic.boat.crew { citizen.volunteers_to is none }

  var rng = random.new(seed)
  ambitions = rng.sample(Ambition.all, crew_size)
  secrets = for_each_citizen(id => {
    Secret { ambition: ambitions[id], hand: Hand.deal(edit rng, ambitions[id].favorite) }
  })

  Game { republic: Republic { names }, secrets, rng }
}

pub fn Game.secret(self, id: Id) -> read Secret { @secrets[id] }

pub fn Game.is_waiting_for(self, id: Id) -> Bool {
  match @republic.phase {
    :proposing => id == @republic.speaker()
    :voting(_) => @ballots[id] is none
    :amending(_) => @amendment_ballots[id] is none
    :bargaining => not @is_ready[id]
    :over(_) => false
  }
}

pub fn Game.act(edit self, id: Id, move: Move) -> Event fails Refusal {
  // No move changes the laws, and only accepting an offer changes anyone's seat.
  claim @republic.book == (old @republic).book
  claim move is :accept(_) or every each: Id {
    @republic.boat.crew[each].seat == (old @republic).boat.crew[each].seat
  }

  spec was = old @republic
  claim if fails { identical(self, old self) }

  // An offer is only ever opened in the mover's name, on their terms, with a new number.
  claim every offer in @republic.market.offers {
    was.market.offers.has(offer) or (succeeds and result == :offered(offer))
  }

  claim if succeeds and result is :offered(offer) {
    move == :offer(offer.to, offer.price)
      and offer.from == id
      and offer.number >= was.market.next_number
      and @republic.market.offers.has(offer)
  }

  claim if move is :offer(to, price) {
    succeeds == (was.phase is :bargaining and to != id and price <= was.boat.crew[id].pocket)
  }

  // The citizen whom an offer was made to can accept it, and nobody else can.
  claim if move is :accept(number) {
    succeeds
      == (was.phase is :bargaining
        and was.market.offers.any(offer => offer.number == number and offer.to == id))
  }

  claim if succeeds and move is :accept(number) {
    result is :swapped(offer)
      and was.market.offers.has(offer)
      and offer.number == number
      and offer.to == id
      and is_swap(offer, was.boat.crew, @republic.boat.crew)
  }

  // Only its two parties can call an offer off, and then it's gone.
  claim if succeeds and move is :cancel(number) {
    was.market.offers.any(offer => offer.number == number and (offer.to == id or offer.from == id))
      and every offer in @republic.market.offers { offer.number != number }
  }

  // Only the speaker can open a vote, on the cards that they play or the law that they name.
  claim if succeeds and result is :proposed(motion) {
    was.phase is :proposing
      and id == was.speaker()
      and @republic.phase == :voting(motion)
      and every other: Id {
        @ballots[other] == if other == id { Ballot.aye } else { none }
      }
      and match (move, motion) {
        (:propose(cards), :enact(phrase)) => phrase == (old @secrets)[id].hand.compose(cards)
        (:propose_spare(cards), :enact(phrase)) => phrase == was.spare_hand().compose(cards)
        (:repeal(number), :repeal(law)) => law.number == number and was.book.laws.has(law)
        else => false
      }
  }

  // Anyone but the speaker can amend a bill, once a day, with a card of their own.
  claim if move is :amend(card) {
    succeeds
      == (was.phase is :voting(:enact(bill))
        and id != was.speaker()
        and not was.has_amended[id]
        and (old @secrets)[id].hand.can_reword(bill, card))
  }

  // That opens a vote with a new number, and leaves the bill's ballots as they are.
  claim if succeeds and move is :amend(card) {
    result is :amendment_moved(amendment)
      and amendment.number == was.next_amendment
      and amendment.mover == id
      and was.phase == :voting(:enact(amendment.bill))
      and amendment.wording == (old @secrets)[id].hand.reword(amendment.bill, card)
      and @republic.phase == :amending(amendment)
      and @republic.next_amendment == amendment.number + 1
      and @ballots == old @ballots
      and every other: Id {
        @amendment_ballots[other] == (if other == id { Ballot.aye } else { none })
          and @republic.has_amended[other] == (other == id or was.has_amended[other])
      }
  }

  // The only card that a move ever costs is the one that its mover amends with.
  claim every owner: Id {
    every number: Int {
      @secrets[owner].hand.card(number)
        == if succeeds and owner == id and move == :amend(number) {
          none
        } else {
          (old @secrets)[owner].hand.card(number)
        }
    }
  }

  // While an amendment is open, the only move is one's own ballot on it, by its number.
  claim if was.phase is :amending(amendment) {
    succeeds == (move is :vote_on_amendment(number, _) and number == amendment.number)
      and @republic == was
      and @ballots == old @ballots
      and (if succeeds and move is :vote_on_amendment(_, ballot) {
        @amendment_ballots[id] == ballot
      })
      and every other: Id {
        other == id or @amendment_ballots[other] == (old @amendment_ballots)[other]
      }
  }

  // While a vote is open, anyone can cast or change their own ballot. Only an amendment does more.
  claim if was.phase is :voting(_) and move is not :amend(_) {
    succeeds == (move is :vote(_))
      and @republic == was
      and (if move is :vote(ballot) { @ballots[id] == ballot })
      and every other: Id { other == id or @ballots[other] == (old @ballots)[other] }
  }

  // No move touches the tin, and a pocket only changes by a bargain or by its owner's snack.
  claim @republic.boat.tin == was.boat.tin
  claim move is :accept(_) | :eat | :volunteer(_) or @republic.boat == was.boat
  claim if succeeds and move is :eat {
    @republic.boat.crew[id].pocket == was.boat.crew[id].pocket - 1
      and @republic.boat.crew[id].hunger == was.boat.crew[id].hunger - 1
      and every other: Id {
        other == id or @republic.boat.crew[other] == was.boat.crew[other]
      }
  }

  // Whoever has no duty by law can volunteer for what isn't forbidden, and can take it back.
  claim if move is :volunteer(choice) {
    succeeds == (was.phase is :bargaining and was.may_volunteer(id, choice))
  }

  // No other move changes a citizen's choice.
  claim every each: Id {
    @republic.boat.crew[each].volunteers_to
      == if succeeds and each == id and move is :volunteer(choice) {
        choice
      } else {
        was.boat.crew[each].volunteers_to
      }
  }

  // And that one changes nothing else, except that a change of mind undoes everyone's "ready".
  claim if succeeds and move is :volunteer(choice) {
    identical(self, Game { ..old self, republic: @republic, is_ready: @is_ready })
      and identical(@republic, Republic { ..was, boat: @republic.boat })
      and @republic.boat.differs_only_in_choices(was.boat)
      and if @republic.keeps_the_choices_of(was) {
        choice is some(chore) and result == :volunteered(id, chore) and @is_ready == old @is_ready
      } else {
        result == :changed_mind(id, choice) and every each: Id { @is_waiting_for(each) }
      }
  }

  // Only the speaker can end the proposing, and only an amendment can interrupt another phase.
  claim if was.phase is :proposing {
    if succeeds {
      id == was.speaker() and move is :propose(_) | :propose_spare(_) | :repeal(_) | :pass
    }
  } else {
    @republic.phase == was.phase or (succeeds and move is :amend(_))
  }

  // Nor can any other phase be passed, which would be taken for its end.
  claim if move is :pass {
    succeeds == (was.phase is :proposing and id == was.speaker())
  }

  // A swap or a snack may change whom the laws cover, so everyone gets another say.
  claim if succeeds and move is :accept(_) | :eat | :pass {
    every each: Id { @is_waiting_for(each) }
  }

  // No "ready" outlives a change to the boat, unless all that's new is another volunteer.
  claim every each: Id {
    if was.phase is :bargaining and not @is_waiting_for(each) {
      @republic.boat.differs_only_in_choices(was.boat) and @republic.keeps_the_choices_of(was)
    }
  }

  // Nobody can say "ready" for someone else.
  claim every other: Id {
    other == id or (old @is_ready)[other] or not @is_ready[other]
  }

  if @refusal(id, move) is some(reason) { fail reason }

  match move {
    :propose(cards) => @open_vote(:enact(@secrets[id].hand.compose(cards)))
    :propose_spare(cards) => @open_vote(:enact(@republic.spare_hand().compose(cards)))
    :repeal(number) => {
      law = @republic.book.laws.first_where(each => each.number == number)
        else fail Refusal.no_such_law
      @open_vote(:repeal(law))
    }
    :pass => @pass_turn()
    :vote(ballot) => {
      @ballots[id] = ballot
      :voted(id)
    }
    :amend(card) => @open_amendment(id, card)
    :vote_on_amendment(_, ballot) => {
      @amendment_ballots[id] = ballot
      :voted(id)
    }
    :offer(to, price) => :offered(@republic.market.offer(@republic.boat, id, to, price))
    :accept(number) => {
      offer = @republic.market.accept(edit @republic.boat, id, number)
      @reopen_bargaining()
      :swapped(offer)
    }
    :cancel(number) => :canceled(id, @republic.market.cancel(id, number))
    :eat => @eat(id)
    :volunteer(choice) => @volunteer(id, choice)
    :ready => {
      @is_ready[id] = true
      :readied(id)
    }
  }
}

// The two parties get the seats and the price that the offer states, and nothing else changes.
spec fn is_swap(offer: Offer, before: Crew, after: Crew) -> Bool {
  before[offer.from].seat == offer.from_seat
    and before[offer.to].seat == offer.to_seat
    and after[offer.from].seat == offer.to_seat
    and after[offer.to].seat == offer.from_seat
    and after[offer.from].pocket == before[offer.from].pocket - offer.price
    and after[offer.to].pocket == before[offer.to].pocket + offer.price
    and every id: Id {
      id == offer.from or id == offer.to or after[id] == before[id]
    }
}

fn Game.refusal(self, id: Id, move: Move) -> Refusal? {
  phase = @republic.phase
  match move {
    :propose(_) | :propose_spare(_) | :repeal(_) | :pass => {
      if phase is :proposing and id == @republic.speaker() { none } else { :not_speaker }
    }
    :vote(_) => match phase {
      :voting(_) => none
      :amending(open) => :amendment_first(open.number)
      :proposing | :bargaining | :over(_) => :no_vote_open
    }
    :amend(_) => none  // Drafting it finds any refusal.
    :vote_on_amendment(number, _) => {
      if phase is :amending(open) and open.number == number { none } else { :no_such_amendment }
    }
    :offer(_, _) | :accept(_) | :cancel(_) | :eat | :ready => {
      if phase is :bargaining { none } else { :not_bargaining }
    }
    :volunteer(choice) => {
      if phase is :bargaining {
        @republic.refusal_to_volunteer(id, choice)
      } else {
        :not_bargaining
      }
    }
  }
}

// Ends the phase. Anyone who hasn't acted yet passes, abstains or stays in their seat.
pub fn Game.close_phase(edit self) -> Event {
  require @republic.phase is not :over(_)
  spec was = old @republic
  claim if was.phase is :proposing {
    result is :passed and @republic.book == was.book and @republic.boat == was.boat
  }

  // A vote is counted from the ballots that were cast, under the laws and seats of that moment.
  claim if was.phase is :voting(motion) {
    result is :counted(counted, tally)
      and counted == motion
      and every id: Id {
        tally.ballots[id] == ((old @ballots)[id] else Ballot.abstain)
      }
      and tally == count(was.book.laws, motion, was.boat.crew, tally.ballots)
      and @republic.book.laws == was.laws_after(motion, tally)
      and @republic.boat == was.boat
  }

  // So is an amendment, and the count would be the same whatever it said. It makes no law.
  claim if was.phase is :amending(amendment) {
    result is :amendment_counted(counted, tally)
      and counted == amendment
      and every id: Id {
        tally.ballots[id] == ((old @amendment_ballots)[id] else Ballot.abstain)
      }
      and every any_bill: Phrase {
        tally == count(was.book.laws, :enact(any_bill), was.boat.crew, tally.ballots)
      }
      and @republic.book == was.book
      and @republic.boat == was.boat
      and if tally.verdict is :carried(_) {
        @republic.phase == :voting(:enact(amendment.wording))
          and every id: Id { @ballots[id] is none }
      } else {
        @republic.phase == :voting(:enact(amendment.bill)) and @ballots == old @ballots
      }
  }

  // Only nightfall lets anyone amend again, or changes a hand, and then it's just the speaker's.
  claim every id: Id {
    @republic.has_amended[id] == (was.has_amended[id] and was.phase is not :bargaining)
      and (@secrets[id].hand == (old @secrets)[id].hand
        or (was.phase is :bargaining and id == was.speaker()))
  }

  // A decree applies the whole law book to the crew as they sit, and is served from the tin.
  claim if was.phase is :bargaining {
    result is :lived(day)
      and day.crew == was.boat.crew
      and day.decree == Decree(was.book.laws, was.boat.crew, was.boat.tin)
      and @republic.boat.tin == was.boat.tin - day.decree.served.sum() + day.caught
      and every id: Id {
        has_had_supper(day.decree, id, day.crew[id], @republic.boat.crew[id])
      }
      and @republic.book == was.book
      and @republic.market.offers.is_empty()
  }

  // It uses up the volunteers' choices, and is all that glory is earned from.
  claim every id: Id {
    if result is :lived(day) {
      @republic.boat.crew[id].volunteers_to is none
        and @secrets[id].glory
          == (old @secrets)[id].glory + (old @secrets)[id].ambition.glory(day.decree, id)
    } else {
      @secrets[id].glory == (old @secrets)[id].glory
    }
  }

  match @republic.phase {
    :proposing => @pass_turn()
    :voting(motion) => @count_ballots(motion)
    :amending(amendment) => @decide_amendment(amendment)
    :bargaining => @end_day()
    :over(_) => panic("the voyage is over")
  }
}

fn Game.open_vote(edit self, motion: Motion) -> Event {
  @ballots = [none; crew_size]
  @ballots[@republic.speaker()] = Ballot.aye
  @republic.phase = :voting(motion)
  @republic.amenders = []
  :proposed(motion)
}

fn Game.open_amendment(edit self, id: Id, card: Int) -> Event fails Refusal {
  amendment = @republic.draft_amendment(id, @secrets[id].hand, card)
  @secrets[id].hand.spend(card)
  @amendment_ballots = [none; crew_size]
  @amendment_ballots[id] = Ballot.aye
  @republic.phase = :amending(amendment)
  @republic.next_amendment += 1
  @republic.has_amended[id] = true
  :amendment_moved(amendment)
}

// An amendment is counted as a bill is, but the book is left alone, so its rank means nothing.
fn Game.decide_amendment(edit self, amendment: Amendment) -> Event {
  ballots = for_each_citizen(id => @amendment_ballots[id] else Ballot.abstain)
  tally = count(@republic.book.laws, :enact(amendment.wording), @republic.boat.crew, ballots)
  if tally.verdict is :carried(_) {
    @republic.phase = :voting(:enact(amendment.wording))
    @republic.amenders.push(amendment.mover)
    @ballots = [none; crew_size]
  } else {
    @republic.phase = :voting(:enact(amendment.bill))
  }

  :amendment_counted(amendment, tally)
}

fn Game.pass_turn(edit self) -> Event {
  @reopen_bargaining()
  :passed
}

fn Game.count_ballots(edit self, motion: Motion) -> Event {
  ballots = for_each_citizen(id => @ballots[id] else Ballot.abstain)
  law_number = @republic.book.next_number
  tally = @republic.book.put_to_vote(motion, @republic.speaker(), @republic.boat.crew, ballots)
  if tally.verdict is :carried(_) {
    @republic.credits.append(@republic.amenders.map(amender => Credit { law_number, amender }))
  }

  @reopen_bargaining()
  :counted(motion, tally)
}

// Everyone gets another say after anything that may change whom the laws cover, or that takes away
// work which they were counting on.
fn Game.reopen_bargaining(edit self) {
  @republic.phase = :bargaining
  @is_ready = [false; crew_size]
}

fn Game.eat(edit self, id: Id) -> Event fails Refusal {
  citizen = @republic.boat.crew[id]
  if citizen.pocket == 0 { fail Refusal.too_poor }
  if citizen.hunger == 0 { fail Refusal.not_hungry }

  @republic.boat.eat_from_pocket(id)
  @republic.market.drop_stale_offers(@republic.boat)
  @reopen_bargaining()
  :ate(id)
}

fn Game.volunteer(edit self, id: Id, choice: Chore?) -> Event {
  earlier = @republic.boat.crew[id].volunteers_to
  @republic.boat.volunteer(id, choice)
  if choice is some(chore) and (earlier is none or earlier == choice) {
    return :volunteered(id, chore)
  }

  @reopen_bargaining()
  :changed_mind(id, choice)
}

fn Game.end_day(edit self) -> Event {
  edit spoken = @secrets[@republic.speaker()]
  spoken.hand = Hand.deal(edit @rng, spoken.ambition.favorite)

  @republic.market.close()
  @republic.has_amended = [false; crew_size]
  day = @republic.boat.live_day(@republic.book.laws, climate[@rng.below(climate.size)])
  for id in everyone {
    @secrets[id].glory += @secrets[id].ambition.glory(day.decree, id)
  }

  @republic.phase = if @republic.boat.fate() is some(fate) { :over(fate) } else { :proposing }
  :lived(day)
}
