test "an accepted offer swaps the seats and pays the price, once" {
  var boat = Boat(), market = Market()
  offer = market.offer(boat, 0, 4, 2)
  expect market.accept(edit boat, each(0, 1), offer.number) fails :no_such_offer
  expect market.accept(edit boat, 4, offer.number) == offer
  expect boat.crew.map(citizen => Int(citizen.seat)) == [5, 2, 3, 4, 1]
  expect boat.crew.map(citizen => citizen.pocket) == [0, 2, 2, 2, 4]
  expect market.accept(edit boat, 4, offer.number) fails :no_such_offer
}

test "an offer has to be to someone else, and affordable" {
  var market = Market()
  expect market.offer(Boat(), 1, 1, 0) fails :own_seat
  expect market.offer(Boat(), 1, 2, 3) fails :too_poor
}

test "a price can't be lowered behind the back of someone who's accepting" {
  var boat = Boat(), market = Market()
  bait = market.offer(boat, 0, 4, 2)
  _ = market.offer(boat, 0, 4, 0)
  expect market.accept(edit boat, 4, bait.number) fails :no_such_offer
}

test "offers lapse when either party moves, and others stay open" {
  var boat = Boat(), market = Market()
  _ = market.offer(boat, 0, 1, 1)
  unrelated = market.offer(boat, 3, 4, 1)
  _ = market.accept(edit boat, 0, market.offer(boat, 2, 0, 0).number)
  expect market.offers == [unrelated]
}

test "only its two parties can call an offer off" {
  var market = Market()
  offer = market.offer(Boat(), 0, 1, 1)
  expect market.cancel(2, offer.number) fails :no_such_offer
  expect market.cancel(each(0, 1), offer.number) == offer
  expect market.offers.is_empty()
}
