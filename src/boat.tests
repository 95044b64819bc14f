import ./helpers { law }

test "a day's work moves the boat, and rations ease hunger or fill a pocket" {
  var boat = Boat()
  laws = [
    law(1, :bylaw, :everyone, :ration(1)),
    law(2, :bylaw, :even, :must(:row)),
    law(3, :bylaw, :stern, :must(:fish)),
    law(4, :bylaw, :bow, :must(:nap)),
  ]
  day = boat.live_day(laws, :squall)
  expect (day.miles, day.leaked, day.bailed, day.caught) == (4, 3, 0, 4)
  expect (boat.day, boat.miles_left, boat.water, boat.tin) == (2, 46, 3, 39)
  expect boat.crew.map(citizen => citizen.hunger) == [0, 1, 0, 1, 0]
  expect boat.crew.map(citizen => citizen.pocket) == [3, 2, 2, 2, 2]
  expect boat.crew.map(citizen => citizen.rowed_yesterday) == [false, true, false, true, false]
  expect boat.leak() == 6
}

test "the anthem speeds every rower, until they're faint" {
  var boat = Boat()
  laws = [law(1, :bylaw, :even, :must(:row)), law(2, :bylaw, :bow, :must(:sing))]
  for miles in [6, 6, 6, 2] { expect boat.live_day(laws, :calm).miles == miles }
}

test "each weather does what it announces, on its own day" {
  laws = [law(1, :bylaw, :bow, :must(:row)), law(2, :bylaw, :even, :must(:fish))]
  (weather, expected) = each(
    (Weather.calm, (2, 3, 8)),
    (Weather.squall, (2, 6, 8)),
    (Weather.breeze, (4, 3, 8)),
    (Weather.flotsam, (2, 3, 14)),
  )
  var boat = Boat()
  _ = boat.live_day([], weather)
  day = boat.live_day(laws, :calm)
  expect (day.miles, day.leaked, day.caught) == expected
}

test "bailing stops at a dry boat" {
  var boat = Boat()
  expect boat.live_day([law(1, :bylaw, :everyone, :must(:bail))], :calm).bailed == 3
  expect boat.water == 0
}

test "today's catch isn't served until tomorrow" {
  var boat = Boat()
  for _ in 0..3 {
    _ = boat.live_day([law(1, :act, :everyone, :ration(3))], :calm)
  }

  laws = [law(1, :act, :everyone, :ration(3)), law(2, :act, :bow, :must(:fish))]
  expect boat.live_day(laws, :calm).decree.served.sum() == 0
  expect boat.live_day(laws, :calm).decree.served.sum() == 4
}

fn voyage(laws: [Law]) -> (Fate, Int) {
  var boat = Boat()
  loop {
    _ = boat.live_day(laws, :calm)
    if boat.fate() is some(fate) { return (fate, boat.day - 1) }
  }
}

test "a voyage ends in one of three ways" {
  fed = law(1, :bylaw, :everyone, :ration(2))
  expect voyage([]) == (:sunk, 5)
  expect voyage([fed, law(2, :bylaw, :everyone, :must(:row))]) == (:landfall, 5)
  expect voyage([fed, law(2, :bylaw, :everyone, :must(:bail))]) == (:lost_at_sea, 15)
}

test "a snack moves one biscuit from a pocket to its owner" {
  var boat = Boat()
  _ = boat.live_day([], :calm)
  boat.eat_from_pocket(1)
  expect boat.crew.map(citizen => citizen.pocket) == [2, 1, 2, 2, 2]
  expect boat.crew.map(citizen => citizen.hunger) == [1, 0, 1, 1, 1]
  expect boat.tin == 40
}

test "a volunteer gets as much done as under a law, and is as hungry, even when faint" (
  chore: Chore,
  weathers: [Weather; 8],
  has_song: Bool,
) {
  laws = [law(1, :bylaw, :stern, :must(if has_song { :sing } else { :nap }))]
  var willing = Boat(), ordered = Boat()
  for weather in weathers {
    willing.volunteer(0, chore)
    _ = willing.live_day(laws, weather)
    _ = ordered.live_day(laws + [law(2, :bylaw, :bow, :must(chore))], weather)
    expect willing == ordered
  }
}

test "a volunteer's choice goes with them to another seat, and lasts one night" {
  var boat = Boat()
  boat.volunteer(0, :row)
  boat.swap_seats(0, 1, 0)
  expect boat.live_day([], :calm).miles == 2
  expect boat.crew.map(citizen => citizen.rowed_yesterday) == [true, false, false, false, false]
  expect boat.live_day([], :calm).miles == 0
}
