const sample: Hand = Hand {
  cards: [:place(:behind), :who(:hungriest), :who(:bow), :what(:must(:bail))],
}

expect sample.compose([4, 1, 2]).words() == "whoever sits behind the hungriest citizen must bail"
expect sample.compose([3, 4]).words() == "the citizen in the bow must bail"
expect sample.compose([2, 3, 4]) fails :not_a_sentence
expect sample.compose([2, 4, 4]) fails :not_a_sentence
expect sample.compose([]) fails :not_a_sentence
expect sample.compose([0, 4]) fails :no_such_card
expect sample.compose([2, 5]) fails :no_such_card
expect sample.sentences() == [[2, 4], [1, 2, 4], [3, 4], [1, 3, 4]]

test "a hand has its favorite, no card twice, and sentences that all compose" (
  seed: Int,
  favorite: What,
) {
  var rng = random.new(seed)
  hand = Hand.deal(edit rng, favorite)
  expect hand.cards.has(:what(favorite))
  expect hand.cards.all(card => hand.cards.count(other => other == card) == 1)
  for numbers in hand.sentences() { _ = hand.compose(numbers) }
}
