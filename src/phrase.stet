// The phrase cards, and what a sentence made of them means: whom it covers, and what it
// contradicts.
import ./crew { Citizen, Crew, Id, everyone, foremost }

pub table Who | words: Str {
  everyone    | "everyone"
  bow         | "the citizen in the bow"
  middle      | "the citizen amidships"
  stern       | "the citizen in the stern"
  front_two   | "anyone in the front two seats"
  back_three  | "anyone in the back three seats"
  odd         | "anyone in an odd seat"
  even        | "anyone in an even seat"
  hungriest   | "the hungriest citizen"
  best_fed    | "the best-fed citizen"
  richest     | "the richest citizen"
  poorest     | "the poorest citizen"
  rowers      | "anyone who rowed yesterday"
}

pub table Where | words: Str {
  behind        | "whoever sits behind"
  in_front      | "whoever sits in front of"
  beside        | "whoever sits next to"
  except        | "everyone except"
}

pub table Duty | verb: Str {
  row          | "row"
  bail         | "bail"
  fish         | "fish for biscuits"
  nap          | "nap"
  sing         | "sing the anthem"
}

// A duty that one can volunteer for.
pub type Chore = Duty where it is :row | :bail | :fish

pub table Power | words: Str {
  no_vote       | "has no vote"
  double_vote   | "votes twice"
  veto          | "holds a veto"
}

pub type Ration = Int where 0 <= it <= 3

pub type What = must(Duty) | must_not(Duty) | ration(Ration) | power(Power)

pub data Phrase { place: Where? = none, who: Who, what: What }

fn Who.includes(self, crew: Crew, id: Id) -> Bool {
  seat = crew[id].seat
  match self {
    :everyone => true
    :bow => seat == 1
    :middle => seat == 3
    :stern => seat == 5
    :front_two => seat <= 2
    :back_three => seat >= 3
    :odd => seat % 2 == 1
    :even => seat % 2 == 0
    :hungriest => id == foremost(crew, citizen => citizen.hunger)
    :best_fed => id == foremost(crew, citizen => -citizen.hunger)
    :richest => id == foremost(crew, citizen => citizen.pocket)
    :poorest => id == foremost(crew, citizen => -citizen.pocket)
    :rowers => crew[id].rowed_yesterday
  }
}

fn Who.includes_seat(self, crew: Crew, seat: Int) -> Bool {
  everyone.any(id => crew[id].seat == seat and @includes(crew, id))
}

pub fn Phrase.covers(self, crew: Crew, id: Id) -> Bool {
  seat = crew[id].seat
  match @place else return @who.includes(crew, id) {
    :behind => @who.includes_seat(crew, seat - 1)
    :in_front => @who.includes_seat(crew, seat + 1)
    :beside => @who.includes_seat(crew, seat - 1) or @who.includes_seat(crew, seat + 1)
    :except => not @who.includes(crew, id)
  }
}

// What each card's words say, for a crew in which nobody shares a seat.
pub proof fn a_phrase_covers_whom_it_says(phrase: Phrase, crew: Crew, id: Id) {
  require every a: Id {
    every b: Id { a == b or crew[a].seat != crew[b].seat }
  }

  claim phrase.covers(crew, id) == match phrase.place {
    none => is_named(phrase.who, crew, id)
    some(:except) => not is_named(phrase.who, crew, id)
    some(place) => everyone.any(
      other => is_named(phrase.who, crew, other)
        and ((place is :behind | :beside and crew[id].seat == crew[other].seat + 1)
          or (place is :in_front | :beside and crew[id].seat == crew[other].seat - 1))
    )
  }
}

spec fn is_named(who: Who, crew: Crew, id: Id) -> Bool {
  me = crew[id]
  match who {
    :everyone => true
    :bow => me.seat is 1
    :middle => me.seat is 3
    :stern => me.seat is 5
    :front_two => me.seat is 1 | 2
    :back_three => me.seat is 3 | 4 | 5
    :odd => me.seat is 1 | 3 | 5
    :even => me.seat is 2 | 4
    :hungriest => every other in crew { is_ahead(me.hunger - other.hunger, me, other) }
    :best_fed => every other in crew { is_ahead(other.hunger - me.hunger, me, other) }
    :richest => every other in crew { is_ahead(me.pocket - other.pocket, me, other) }
    :poorest => every other in crew { is_ahead(other.pocket - me.pocket, me, other) }
    :rowers => me.rowed_yesterday
  }
}

// A tie goes to the seat nearest the bow.
spec fn is_ahead(lead: Int, one: Citizen, other: Citizen) -> Bool {
  lead > 0 or (lead == 0 and one.seat <= other.seat)
}

// Returns how many citizens the phrase covers. The fewer, the narrower it is.
pub fn Phrase.reach(self, crew: Crew) -> Size {
  claim result == everyone.filter(id => @covers(crew, id)).size

  everyone.count(id => @covers(crew, id))
}

// Each duty takes the whole day, but one can sing at the oars or the bucket.
table can_do_both(one: Duty, other: Duty) -> Bool {
  :sing         | :row or :bail => true
  :row or :bail | :sing         => true
  _             | _             => false
}

// Returns true if one citizen can't be subject to both.
pub fn What.contradicts(self, other: What) -> Bool {
  claim result == other.contradicts(self)
  claim result == (rules_out(self, other) or rules_out(other, self))

  match (self, other) {
    (:must(a), :must(b)) => a != b and not can_do_both(a, b)
    (:must(a), :must_not(b)) | (:must_not(a), :must(b)) => a == b
    (:ration(a), :ration(b)) => a != b
    (:power(a), :power(b)) => (a is :no_vote) != (b is :no_vote)
    else => false
  }
}

// The pairs that can't both be obeyed, each in one order. Any other two laws can stand together.
spec fn rules_out(one: What, other: What) -> Bool {
  match (one, other) {
    (:must(:row), :must(:bail)) => true
    (:must(duty), :must(second)) => duty is :fish | :nap and second != duty
    (:must_not(duty), :must(second)) => second == duty
    (:ration(fewer), :ration(more)) => fewer < more
    (:power(:no_vote), :power(:double_vote | :veto)) => true
    else => false
  }
}

pub fn biscuits(count: Int) -> Text {
  if count == 0 { "no biscuits" } else { count.with_noun("biscuit", "biscuits") }
}

pub fn What.words(self) -> Text {
  match self {
    :must(duty) => "must {duty.verb}"
    :must_not(duty) => "may not {duty.verb}"
    :ration(count) => "gets {biscuits(count)}"
    :power(power) => power.words
  }
}

pub fn Phrase.words(self) -> Text {
  place = @place else return "{@who.words} {@what.words()}"
  "{place.words} {if @who is :everyone { "anyone" } else { @who.words }} {@what.words()}"
}
