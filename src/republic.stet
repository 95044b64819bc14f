// The public side of a game, and what can be worked out from it alone.
import random
import ./assembly { Book, Motion, Tally }
import ./boat { Boat, Fate }
import ./court { Law, judge }
import ./crew { Id, crew_size }
import ./hand { Hand }
import ./market { Market }
import ./phrase { Chore, Duty, Phrase }
import ./refusal { Refusal }

// `mover` would have the bill say `wording` instead.
pub data Amendment { number: Size, mover: Id, bill: Phrase, wording: Phrase }

// A law in the book owes some of its words to this citizen. That's kept out of Law, which the bots
// copy so often that a list in it would slow them by a seventh.
pub data Credit { law_number: Size, amender: Id }

pub type Phase = proposing | voting(Motion) | amending(Amendment) | bargaining | over(Fate)

// What every citizen may know.
pub data Republic {
  names: [Text; crew_size],
  boat: Boat = Boat(),
  book: Book = Book(),
  market: Market = Market(),
  phase: Phase = :proposing,
  next_amendment: Size = 1,
  has_amended: [Bool; crew_size] = [false; crew_size],  // today, win or lose
  amenders: List<Id> = [],  // whose amendments to today's bill were carried, in order
  credits: List<Credit> = [],
}

// The right to propose goes round the citizens, wherever they sit.
pub fn Republic.speaker(self) -> Id { (@boat.day - 1).floor_mod(crew_size) }

// The cards that a stand-in proposes from. They come from what everyone knows, and not from the
// game's generator, so they show nothing of any hand that it has dealt or will deal.
pub fn Republic.spare_hand(self) -> Hand {
  var rng = random.stream(@boat.tin + @boat.water + @boat.miles_left, @boat.day)
  Hand.deal_plain(edit rng)
}

pub fn Republic.check_may_propose(self, id: Id) fails Refusal {
  if @phase is not :proposing or id != @speaker() { fail Refusal.not_speaker }
}

// Returns the bill, if this citizen may amend it now. That doesn't depend on their cards.
pub fn Republic.bill_to_amend(self, id: Id) -> Phrase fails Refusal {
  if @phase is :amending(open) { fail Refusal.amendment_first(open.number) }
  :voting(:enact(bill)) = @phase else fail Refusal.no_bill
  if id == @speaker() { fail Refusal.own_bill }
  if @has_amended[id] { fail Refusal.already_amended }
  bill
}

// Returns the amendment that this citizen would move by playing this card.
pub fn Republic.draft_amendment(self, id: Id, hand: Hand, card: Int) -> Amendment fails Refusal {
  bill = @bill_to_amend(id)
  Amendment { number: @next_amendment, mover: id, bill, wording: hand.reword(bill, card) }
}

pub fn Republic.check_is_bargaining(self) fails Refusal {
  if @phase is not :bargaining { fail Refusal.not_bargaining }
}

// Returns why this citizen can't make this choice during the bargaining, if they can't.
pub fn Republic.refusal_to_volunteer(self, id: Id, choice: Chore?) -> Refusal? {
  chore = choice else {
    return if @boat.crew[id].volunteers_to is none { :not_volunteering } else { none }
  }

  judgment = judge(@book.laws, @boat.crew, id)
  if Duty.all.any(duty => judgment.requires(duty)) { return :has_duty }
  if judgment.allows(chore) { none } else { :forbidden(chore) }
}

pub spec fn Republic.may_volunteer(self, id: Id, choice: Chore?) -> Bool {
  chore = choice else return @boat.crew[id].volunteers_to is not none
  every case in judge(@book.laws, @boat.crew, id).standing {
    case.law.phrase.what is not :must(_) and case.law.phrase.what != :must_not(chore)
  }
}

pub spec fn Republic.keeps_the_choices_of(self, earlier: Republic) -> Bool {
  every id: Id {
    earlier.boat.crew[id].volunteers_to is none
      or @boat.crew[id].volunteers_to == earlier.boat.crew[id].volunteers_to
  }
}

// The motion that the ballots are for, even while an amendment holds it up.
pub spec fn Republic.motion(self) -> Motion? {
  match @phase {
    :voting(motion) => motion
    :amending(amendment) => Motion.enact(amendment.bill)
    :proposing | :bargaining | :over(_) => none
  }
}

pub spec fn Republic.laws_after(self, motion: Motion, tally: Tally) -> [Law] {
  :carried(rank) = tally.verdict else return @book.laws
  match motion {
    :enact(phrase) =>
      @book.laws + [Law { number: @book.next_number, rank, phrase, author: @speaker() }]
    :repeal(repealed) => @book.laws.filter(law => law.number != repealed.number)
  }
}
