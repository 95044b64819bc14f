// A player's phrase cards. They're numbered from 1: first the WHERE cards, then WHO, then WHAT.
import random { Rng }
import ./phrase { Duty, Phrase, Power, What, Where, Who }
import ./refusal { Refusal }

pub type Card = place(Where) | who(Who) | what(What)

pub table Card.kind(self) -> Str {
  :place(_) => "WHERE"
  :who(_)   => "WHO"
  :what(_)  => "WHAT"
}

// A card that's spent leaves a gap, so the others keep their numbers.
pub type Hand { pub readonly cards: List<Card?> }

pub fn Hand.deal(edit rng: Rng, favorite: What) -> Hand {
  // The weather comes from the same generator, so it mustn't show what the favorite is.
  claim identical(rng, after_drawing(old rng))

  (subjects, drawn) = draw(edit rng)
  whats = [favorite] + drawn.filter(what => what != favorite)
  Hand.of(subjects, whats)
}

// The generator as a draw leaves it, which no favorite has a part in.
spec fn after_drawing(rng: Rng) -> Rng {
  var later = copy rng
  _ = draw(edit later)
  later
}

// Deals a hand that suits no ambition in particular.
pub fn Hand.deal_plain(edit rng: Rng) -> Hand {
  (subjects, whats) = draw(edit rng)
  Hand.of(subjects, whats)
}

fn Hand.of(subjects: [Card], whats: [What]) -> Hand {
  Hand { cards: subjects.map(card => some(card)) + whats.map(what => some(Card.what(what))) }
}

// Returns the WHERE and WHO cards, and the orders for the WHAT cards.
fn draw(edit rng: Rng) -> (List<Card>, List<What>) {
  var whats = rng.sample(Duty.all, 3).map(duty => What.must(duty))
  whats.push(:must_not(Duty.all[rng.below(Duty.all.size)]))
  whats.push(:ration(rng.between(0, 3)))
  whats.push(:power(Power.all[rng.below(Power.all.size)]))

  places = rng.sample(Where.all, 2).map(place => Card.place(place))
  whos = rng.sample(Who.all, 4).map(who => Card.who(who))
  (places + whos, whats)
}

pub fn Hand.card(self, number: Int) -> Card? {
  if 1 <= number <= @cards.size { @cards[number - 1] } else { none }
}

// Makes a sentence from the cards with these numbers, which may come in any order.
pub fn Hand.compose(self, numbers: [Int]) -> Phrase fails Refusal {
  // The sentence has every card that was played, and no other.
  claim if succeeds {
    numbers.size == (if result.place is none { 2 } else { 3 })
      and @is_played(numbers, :who(result.who))
      and @is_played(numbers, :what(result.what))
      and if result.place is some(place) { @is_played(numbers, :place(place)) }
  }

  if numbers.any(number => @card(number) is none) { fail Refusal.no_such_card }

  match numbers.sorted().map(number => @cards[number - 1])[..] {
    [some(:who(who)), some(:what(what))] => Phrase { who, what }
    [some(:place(place)), some(:who(who)), some(:what(what))] => Phrase { place, who, what }
    else => fail Refusal.not_a_sentence
  }
}

spec fn Hand.is_played(self, numbers: [Int], card: Card) -> Bool {
  any number in numbers { 1 <= number <= @cards.size and @cards[number - 1] == card }
}

// Returns the bill with this card in place of its own of that kind, if the card can be spared.
pub fn Hand.reword(self, bill: Phrase, number: Int) -> Phrase fails Refusal {
  claim succeeds == @can_reword(bill, number)

  // The new wording has the card, and what the bill had of the other two kinds.
  claim if succeeds {
    @card(number) is some(played)
      and says(result, played)
      and (played is :place(_) or result.place == bill.place)
      and (played is :who(_) or result.who == bill.who)
      and (played is :what(_) or result.what == bill.what)
  }

  card = @card(number) else fail Refusal.no_such_card
  wording = match card {
    :place(place) => Phrase { ..bill, place }
    :who(who) => Phrase { ..bill, who }
    :what(what) => Phrase { ..bill, what }
  }

  if wording == bill { fail Refusal.same_wording }
  if card is :place(_) { return wording }

  for at, other in @cards {
    if at + 1 != number and other?.kind() == card.kind() { return wording }
  }

  fail Refusal.last_of_kind
}

pub spec fn Hand.can_reword(self, bill: Phrase, number: Int) -> Bool {
  @card(number) is some(card) and not says(bill, card) and @can_spare(number)
}

spec fn says(phrase: Phrase, card: Card) -> Bool {
  match card {
    :place(place) => phrase.place == place
    :who(who) => phrase.who == who
    :what(what) => phrase.what == what
  }
}

spec fn Hand.can_spare(self, number: Int) -> Bool {
  @card(number) is some(:place(_)) or any other in 1..=@cards.size {
    other != number
      and (@card(number), @card(other)) is (some(:who(_)), some(:who(_)))
        | (some(:what(_)), some(:what(_)))
  }
}

pub fn Hand.spend(edit self, number: Int) {
  require @card(number) is not none

  @cards[number - 1] = none
}

// Returns the card numbers of every sentence that the hand can make.
pub fn Hand.sentences(self) -> List<List<Int>> {
  var found = List<List<Int>>()
  for who in @numbers(card => card is :who(_)) {
    for what in @numbers(card => card is :what(_)) {
      found.push([who, what])
      for place in @numbers(card => card is :place(_)) { found.push([place, who, what]) }
    }
  }

  found
}

fn Hand.numbers(self, is_wanted: fn(Card) -> Bool) -> List<Int> {
  List
    .filled_by(@cards.size, at => at + 1)
    .filter(number => @card(number) is some(card) and is_wanted(card))
}
