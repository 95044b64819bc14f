// A player's phrase cards. They're numbered from 1: first the WHERE cards, then WHO, then WHAT.
import random { Rng }
import ./phrase { Duty, Phrase, Power, What, Where, Who }
import ./refusal { Refusal }

pub type Card = place(Where) | who(Who) | what(What)

pub type Hand { pub readonly cards: List<Card> }

pub fn Hand.deal(edit rng: Rng, favorite: What) -> Hand {
  // The weather comes from the same generator, so it mustn't show what the favorite is.
  claim identical(rng, after_drawing(old rng))

  (subjects, drawn) = draw(edit rng)
  whats = [favorite] + drawn.filter(what => what != favorite)
  Hand { cards: subjects + whats.map(what => Card.what(what)) }
}

// Deals a hand that suits no ambition in particular.
pub fn Hand.deal_plain(edit rng: Rng) -> Hand {
  (subjects, whats) = draw(edit rng)
  Hand { cards: subjects + whats.map(what => Card.what(what)) }
}

fn after_drawing(rng: Rng) -> Rng {
  var later = copy rng
  _ = draw(edit later)
  later
}

// Returns the WHERE and WHO cards, and the orders for the WHAT cards.
fn draw(edit rng: Rng) -> (List<Card>, List<What>) {
  var whats = rng.sample(Duty.all, 3).map(duty => What.must(duty))
  whats.push(:must_not(Duty.all[rng.below(Duty.all.size)]))
  whats.push(:ration(rng.between(0, 3)))
  whats.push(:power(Power.all[rng.below(Power.all.size)]))

  places = rng.sample(Where.all, 2).map(place => Card.place(place))
  whos = rng.sample(Who.all, 4).map(who => Card.who(who))
  (places + whos, whats)
}

// Makes a sentence from the cards with these numbers, which may come in any order.
pub fn Hand.compose(self, numbers: [Int]) -> Phrase fails Refusal {
  // The sentence has every card that was played, and no other.
  claim if succeeds {
    numbers.size == (if result.place is none { 2 } else { 3 })
      and @is_played(numbers, :who(result.who))
      and @is_played(numbers, :what(result.what))
      and if result.place is some(place) { @is_played(numbers, :place(place)) }
  }

  if numbers.any(number => not (1 <= number <= @cards.size)) { fail Refusal.no_such_card }

  match numbers.sorted().map(number => @cards[number - 1])[..] {
    [:who(who), :what(what)] => Phrase { who, what }
    [:place(place), :who(who), :what(what)] => Phrase { place, who, what }
    else => fail Refusal.not_a_sentence
  }
}

spec fn Hand.is_played(self, numbers: [Int], card: Card) -> Bool {
  any number in numbers { 1 <= number <= @cards.size and @cards[number - 1] == card }
}

// Returns the card numbers of every sentence that the hand can make.
pub fn Hand.sentences(self) -> List<List<Int>> {
  var found = List<List<Int>>()
  for who in @numbers(card => card is :who(_)) {
    for what in @numbers(card => card is :what(_)) {
      found.push([who, what])
      for place in @numbers(card => card is :place(_)) { found.push([place, who, what]) }
    }
  }

  found
}

fn Hand.numbers(self, is_wanted: fn(Card) -> Bool) -> List<Int> {
  List.filled_by(@cards.size, at => at + 1).filter(number => is_wanted(@cards[number - 1]))
}
