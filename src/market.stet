// Bargaining for seats. Each offer has its own number, so accepting one can only ever get the
// terms that it was announced with.
import ./boat { Boat }
import ./crew { Id, Seat }
import ./refusal { Refusal }

// `from` would move from `from_seat` to `to_seat`, and pay `to` the price to do the reverse.
pub data Offer { number: Size, from: Id, to: Id, from_seat: Seat, to_seat: Seat, price: Size }
  where from != to

pub type Market { pub readonly offers: List<Offer> = [], pub readonly next_number: Size = 1 }
  claim every offer in @offers { offer.number < @next_number }
  claim every i in 0..@offers.size {
    every j in 0..i { @offers[j].number < @offers[i].number }
  }

pub fn Market.new() -> Market { Market {} }

// This replaces any offer that `from` has open.
pub fn Market.offer(edit self, boat: Boat, from: Id, to: Id, price: Size) -> Offer fails Refusal {
  if from == to { fail Refusal.own_seat }
  if price > boat.crew[from].pocket { fail Refusal.too_poor }

  offer = Offer {
    number: @next_number,
    from,
    to,
    from_seat: boat.crew[from].seat,
    to_seat: boat.crew[to].seat,
    price,
  }

  @next_number += 1
  @offers.retain(other => other.from != from)
  @offers.push(offer)
  offer
}

pub fn Market.accept(edit self, edit boat: Boat, id: Id, number: Int) -> Offer fails Refusal {
  claim if fails { boat == old boat }
  claim if succeeds {
    (old @offers).has(result)
      and result.number == number
      and result.to == id
      and boat.crew[result.from].seat == result.to_seat
      and boat.crew[id].seat == result.from_seat
      and boat.crew[id].pocket == (old boat).crew[id].pocket + result.price
      and boat.crew[result.from].pocket == (old boat).crew[result.from].pocket - result.price
  }

  claim if succeeds {
    every other: Id {
      other == id or other == result.from or boat.crew[other] == (old boat).crew[other]
    }
  }

  offer = @offers.first_where(open => open.number == number and open.to == id)
    else fail Refusal.no_such_offer
  if not offer.can_be_honored(boat) { fail Refusal.no_such_offer }

  boat.swap_seats(offer.from, offer.to, offer.price)
  @drop_stale_offers(boat)
  offer
}

// Either party can call an offer off.
pub fn Market.cancel(edit self, id: Id, number: Int) -> Offer fails Refusal {
  at = @offers.find_where(open => open.number == number and (open.to == id or open.from == id))
    else fail Refusal.no_such_offer
  @offers.remove(at)
}

// An offer lapses when either party has moved, or its price has been spent.
pub fn Market.drop_stale_offers(edit self, boat: Boat) {
  @offers.retain(offer => offer.can_be_honored(boat))
}

pub fn Market.close(edit self) { @offers.clear() }

pub fn Offer.can_be_honored(self, boat: Boat) -> Bool {
  boat.crew[@from].seat == @from_seat
    and boat.crew[@to].seat == @to_seat
    and @price <= boat.crew[@from].pocket
}
