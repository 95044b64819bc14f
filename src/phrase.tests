import ./crew { Citizen }

// Ids run from the stern to the bow here, so that a mix-up of ids and seats shows.
const castaways: Crew = [
  Citizen { seat: 5, hunger: 1, pocket: 9 },
  Citizen { seat: 4, hunger: 4, pocket: 0, rowed_yesterday: true },
  Citizen { seat: 3, hunger: 0, pocket: 2 },
  Citizen { seat: 2, hunger: 4, pocket: 1 },
  Citizen { seat: 1, hunger: 2, pocket: 2, rowed_yesterday: true },
]

fn seats(place: Where?, who: Who) -> List<Int> {
  phrase = Phrase { place, who, what: :must(:bail) }
  covered = everyone.filter(id => phrase.covers(castaways, id))
  expect phrase.reach(castaways) == covered.size
  covered.map(id => Int(castaways[id].seat)).sorted()
}

test "each WHO card picks its citizens" {
  expect seats(none, :everyone) == [1, 2, 3, 4, 5]
  expect seats(none, :bow) == [1]
  expect seats(none, :middle) == [3]
  expect seats(none, :stern) == [5]
  expect seats(none, :front_two) == [1, 2]
  expect seats(none, :back_three) == [3, 4, 5]
  expect seats(none, :odd) == [1, 3, 5]
  expect seats(none, :even) == [2, 4]
  expect seats(none, :hungriest) == [2]  // It's tied with seat 4, but nearer the bow.
  expect seats(none, :best_fed) == [3]
  expect seats(none, :richest) == [5]
  expect seats(none, :poorest) == [4]
  expect seats(none, :rowers) == [1, 4]
}

test "a WHERE card picks by the seat directly alongside, and the boat has ends" {
  expect seats(:behind, :hungriest) == [3]
  expect seats(:in_front, :hungriest) == [1]
  expect seats(:beside, :rowers) == [2, 3, 5]
  expect seats(:except, :even) == [1, 3, 5]
  expect seats(:behind, :stern) == []
  expect seats(:in_front, :bow) == []
}

test "which orders contradict each other" {
  expect What.must(:row).contradicts(:must(:bail))
  expect What.must(:row).contradicts(:must_not(:row))
  expect What.must(:sing).contradicts(:must(each(Duty.fish, Duty.nap)))
  expect What.ration(1).contradicts(:ration(2))
  expect What.power(:no_vote).contradicts(:power(each(Power.veto, Power.double_vote)))
  expect not What.must(:row).contradicts(:must(:sing))
  expect not What.must(:row).contradicts(:must_not(:bail))
  expect not What.power(:veto).contradicts(:power(:double_vote))
}

test "no order contradicts itself" (what: What) { expect not what.contradicts(what) }

expect Phrase { place: :behind, who: :hungriest, what: :must(:bail) }.words()
  == "whoever sits behind the hungriest citizen must bail"

expect Phrase { who: :everyone, what: :ration(1) }.words() == "everyone gets 1 biscuit"
