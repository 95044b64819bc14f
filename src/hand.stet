// A player's phrase cards. They're numbered from 1: first the WHERE cards, then WHO, then WHAT.
import random { Rng }
import ./phrase { Duty, Phrase, Power, What, Where, Who }
import ./refusal { Refusal }

pub type Card = place(Where) | who(Who) | what(What)

pub type Hand { pub readonly cards: List<Card> }

pub fn Hand.deal(edit rng: Rng, favorite: What) -> Hand {
  var whats: List<What> = [favorite]
  for duty in rng.sample(Duty.all, 3) { whats.push_unique(:must(duty)) }
  whats.push_unique(:must_not(Duty.all[rng.below(Duty.all.size)]))
  whats.push_unique(:ration(rng.between(0, 3)))
  whats.push_unique(:power(Power.all[rng.below(Power.all.size)]))

  places = rng.sample(Where.all, 2).map(place => Card.place(place))
  whos = rng.sample(Who.all, 4).map(who => Card.who(who))
  Hand { cards: places + whos + whats.map(what => Card.what(what)) }
}

// Makes a sentence from the cards with these numbers, which may come in any order.
pub fn Hand.compose(self, numbers: [Int]) -> Phrase fails Refusal {
  if numbers.any(number => not (1 <= number <= @cards.size)) { fail Refusal.no_such_card }

  match numbers.sorted().map(number => @cards[number - 1])[..] {
    [:who(who), :what(what)] => Phrase { who, what }
    [:place(place), :who(who), :what(what)] => Phrase { place, who, what }
    else => fail Refusal.not_a_sentence
  }
}

// Returns the card numbers of every sentence that the hand can make.
pub fn Hand.sentences(self) -> List<List<Int>> {
  var found = List<List<Int>>()
  for who in @numbers(card => card is :who(_)) {
    for what in @numbers(card => card is :what(_)) {
      found.push([who, what])
      for place in @numbers(card => card is :place(_)) { found.push([place, who, what]) }
    }
  }

  found
}

fn Hand.numbers(self, is_wanted: fn(Card) -> Bool) -> List<Int> {
  List.filled_by(@cards.size, at => at + 1).filter(number => is_wanted(@cards[number - 1]))
}
