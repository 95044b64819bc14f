const sample: Hand = Hand {
  cards: [:place(:behind), :who(:hungriest), :who(:bow), :what(:must(:bail))],
}

expect sample.compose([4, 1, 2]).words() == "whoever sits behind the hungriest citizen must bail"
expect sample.compose([3, 4]).words() == "the citizen in the bow must bail"
expect sample.compose([2, 3, 4]) fails :not_a_sentence
expect sample.compose([2, 4, 4]) fails :not_a_sentence
expect sample.compose([]) fails :not_a_sentence
expect sample.compose([0, 4]) fails :no_such_card
expect sample.compose([2, 5]) fails :no_such_card
expect sample.sentences() == [[2, 4], [1, 2, 4], [3, 4], [1, 3, 4]]

test "a hand has its favorite, no card twice, and sentences that all compose" (
  seed: Int,
  favorite: What,
) {
  var rng = random.new(seed)
  hand = Hand.deal(edit rng, favorite)
  expect hand.cards.has(:what(favorite))
  expect hand.cards.all(card => hand.cards.count(other => other == card) == 1)
  for numbers in hand.sentences() { _ = hand.compose(numbers) }
}

const bill: Phrase = Phrase { who: :bow, what: :must(:row) }

expect sample.reword(bill, 1).words() == "whoever sits behind the citizen in the bow must row"
expect sample.reword(Phrase { ..bill, place: :except }, 1).place == Where.behind
expect sample.reword(bill, 2).words() == "the hungriest citizen must row"
expect sample.reword(bill, each(0, 5, Int.min_value())) fails :no_such_card
expect sample.reword(bill, 3) fails :same_wording
expect sample.reword(bill, 4) fails :last_of_kind
expect sample.reword(Phrase { ..bill, what: :must(:bail) }, 4) fails :same_wording

test "a spent card is gone, and the others keep their numbers" {
  var hand = sample
  hand.spend(2)
  expect hand.compose([2, 4]) fails :no_such_card
  expect hand.reword(bill, 2) fails :no_such_card
  expect hand.compose([3, 4]) == sample.compose([3, 4])
  expect hand.sentences() == [[3, 4], [1, 3, 4]]
  expect hand.reword(Phrase { ..bill, who: :stern }, 3) fails :last_of_kind
}
