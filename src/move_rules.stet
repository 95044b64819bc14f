// What `Game.act` may do, by subject. Each function here makes any move in any game, so its claims
// hold for every call of `Game.act`. The server never calls this code.
part of game

pub fn rules_of_proposing(edit game: Game, id: Id, move: Move) -> Event fails Refusal {
  spec was = old game.republic

  // Only the speaker can open a vote, on the cards that they play or the law that they name.
  claim if succeeds and result is :proposed(motion) {
    was.phase is :proposing
      and id == was.speaker()
      and game.republic.phase == :voting(motion)
      and every other: Id {
        game.ballots[other] == if other == id { Ballot.aye } else { none }
      }
      and match (move, motion) {
        (:propose(cards), :enact(phrase)) => phrase == (old game).secrets[id].hand.compose(cards)
        (:propose_spare(cards), :enact(phrase)) => phrase == was.spare_hand().compose(cards)
        (:repeal(number), :repeal(law)) => law.number == number and was.book.laws.has(law)
        else => false
      }
  }

  // Only the speaker can end the proposing, and only an amendment can interrupt another phase.
  claim if was.phase is :proposing {
    if succeeds {
      id == was.speaker() and move is :propose(_) | :propose_spare(_) | :repeal(_) | :pass
    }
  } else {
    game.republic.phase == was.phase or (succeeds and move is :amend(_))
  }

  // Nor can any other phase be passed, which would be taken for its end.
  claim if move is :pass {
    succeeds == (was.phase is :proposing and id == was.speaker())
  }

  game.act(id, move)
}

pub fn rules_of_voting(edit game: Game, id: Id, move: Move) -> Event fails Refusal {
  spec was = old game.republic

  // While a vote is open, anyone can cast or change their own ballot. Only an amendment does more.
  claim if was.phase is :voting(_) and move is not :amend(_) {
    succeeds == (move is :vote(_))
      and game.republic == was
      and (if move is :vote(ballot) { game.ballots[id] == ballot })
      and every other: Id {
        other == id or game.ballots[other] == (old game).ballots[other]
      }
  }

  // While an amendment is open, the only move is one's own ballot on it, by its number.
  claim if was.phase is :amending(amendment) {
    succeeds == (move is :vote_on_amendment(number, _) and number == amendment.number)
      and game.republic == was
      and game.ballots == (old game).ballots
      and (if succeeds and move is :vote_on_amendment(_, ballot) {
        game.amendment_ballots[id] == ballot
      })
      and every other: Id {
        other == id or game.amendment_ballots[other] == (old game).amendment_ballots[other]
      }
  }

  game.act(id, move)
}

pub fn rules_of_amending(edit game: Game, id: Id, move: Move) -> Event fails Refusal {
  spec was = old game.republic

  // Anyone but the speaker can amend a bill, once a day, with a card of their own.
  claim if move is :amend(card) {
    succeeds
      == (was.phase is :voting(:enact(bill))
        and id != was.speaker()
        and not was.has_amended[id]
        and (old game).secrets[id].hand.can_reword(bill, card))
  }

  // That opens a vote with a new number, and leaves the bill's ballots as they are.
  claim if succeeds and move is :amend(card) {
    result is :amendment_moved(amendment)
      and amendment.number == was.next_amendment
      and amendment.mover == id
      and was.phase == :voting(:enact(amendment.bill))
      and amendment.wording == (old game).secrets[id].hand.reword(amendment.bill, card)
      and game.republic.phase == :amending(amendment)
      and game.republic.next_amendment == amendment.number + 1
      and game.ballots == (old game).ballots
      and every other: Id {
        game.amendment_ballots[other] == (if other == id { Ballot.aye } else { none })
          and game.republic.has_amended[other] == (other == id or was.has_amended[other])
      }
  }

  // The only card that a move ever costs is the one that its mover amends with.
  claim every owner: Id {
    every number: Int {
      game.secrets[owner].hand.card(number)
        == if succeeds and owner == id and move == :amend(number) {
          none
        } else {
          (old game).secrets[owner].hand.card(number)
        }
    }
  }

  game.act(id, move)
}

pub fn rules_of_offers(edit game: Game, id: Id, move: Move) -> Event fails Refusal {
  spec was = old game.republic

  // An offer is only ever opened in the mover's name, on their terms, with a new number.
  claim every offer in game.republic.market.offers {
    was.market.offers.has(offer) or (succeeds and result == :offered(offer))
  }

  claim if succeeds and result is :offered(offer) {
    move == :offer(offer.to, offer.price)
      and offer.from == id
      and offer.number >= was.market.next_number
      and game.republic.market.offers.has(offer)
  }

  claim if move is :offer(to, price) {
    succeeds == (was.phase is :bargaining and to != id and price <= was.boat.crew[id].pocket)
  }

  // Only its two parties can call an offer off, and then it's gone.
  claim if succeeds and move is :cancel(number) {
    was.market.offers.any(offer => offer.number == number and (offer.to == id or offer.from == id))
      and every offer in game.republic.market.offers { offer.number != number }
  }

  game.act(id, move)
}

pub fn rules_of_seats(edit game: Game, id: Id, move: Move) -> Event fails Refusal {
  spec was = old game.republic

  // Only accepting an offer changes anyone's seat.
  claim move is :accept(_) or every each: Id {
    game.republic.boat.crew[each].seat == was.boat.crew[each].seat
  }

  // The citizen whom an offer was made to can accept it, and nobody else can.
  claim if move is :accept(number) {
    succeeds
      == (was.phase is :bargaining
        and was.market.offers.any(offer => offer.number == number and offer.to == id))
  }

  claim if succeeds and move is :accept(number) {
    result is :swapped(offer)
      and was.market.offers.has(offer)
      and offer.number == number
      and offer.to == id
      and is_swap(offer, was.boat.crew, game.republic.boat.crew)
  }

  game.act(id, move)
}

// The two parties get the seats and the price that the offer states, and nothing else changes.
spec fn is_swap(offer: Offer, before: Crew, after: Crew) -> Bool {
  before[offer.from].seat == offer.from_seat
    and before[offer.to].seat == offer.to_seat
    and after[offer.from].seat == offer.to_seat
    and after[offer.to].seat == offer.from_seat
    and after[offer.from].pocket == before[offer.from].pocket - offer.price
    and after[offer.to].pocket == before[offer.to].pocket + offer.price
    and every id: Id {
      id == offer.from or id == offer.to or after[id] == before[id]
    }
}

pub fn rules_of_biscuits(edit game: Game, id: Id, move: Move) -> Event fails Refusal {
  spec was = old game.republic

  // No move touches the tin, and a pocket only changes by a bargain or by its owner's snack.
  claim game.republic.boat.tin == was.boat.tin
  claim move is :accept(_) | :eat | :volunteer(_) or game.republic.boat == was.boat
  claim if succeeds and move is :eat {
    game.republic.boat.crew[id].pocket == was.boat.crew[id].pocket - 1
      and game.republic.boat.crew[id].hunger == was.boat.crew[id].hunger - 1
      and every other: Id {
        other == id or game.republic.boat.crew[other] == was.boat.crew[other]
      }
  }

  game.act(id, move)
}

pub fn rules_of_volunteering(edit game: Game, id: Id, move: Move) -> Event fails Refusal {
  spec was = old game.republic

  // Whoever has no duty by law can volunteer for what isn't forbidden, and can take it back.
  claim if move is :volunteer(choice) {
    succeeds == (was.phase is :bargaining and was.may_volunteer(id, choice))
  }

  // No other move changes a citizen's choice.
  claim every each: Id {
    game.republic.boat.crew[each].volunteers_to
      == if succeeds and each == id and move is :volunteer(choice) {
        choice
      } else {
        was.boat.crew[each].volunteers_to
      }
  }

  // And that one changes nothing else, apart from who's ready.
  claim if succeeds and move is :volunteer(_) {
    identical(game, Game { ..old game, republic: game.republic, is_ready: game.is_ready })
      and identical(game.republic, Republic { ..was, boat: game.republic.boat })
      and game.republic.boat.differs_only_in_choices(was.boat)
  }

  // It's announced as a change of mind exactly when it replaces a choice or takes one back.
  claim if succeeds and move is :volunteer(choice) {
    if game.republic.keeps_the_choices_of(was) {
      choice is some(chore) and result == :volunteered(id, chore)
    } else {
      result == :changed_mind(id, choice)
    }
  }

  game.act(id, move)
}

pub fn rules_of_readiness(edit game: Game, id: Id, move: Move) -> Event fails Refusal {
  spec was = old game.republic

  // A pass, a swap, a snack or a change of mind leaves nobody ready. Any other move leaves everyone
  // as they were, except that saying "ready" makes its own mover so.
  claim every each: Id {
    if succeeds
        and (move is :pass | :accept(_) | :eat or not game.republic.keeps_the_choices_of(was)) {
      game.is_waiting_for(each) and not game.is_ready[each]
    } else {
      game.is_ready[each]
        == ((old game).is_ready[each] or (succeeds and move is :ready and each == id))
    }
  }

  // This is the harm that the rule has to prevent, whichever moves it lists: nobody is held to a
  // "ready" after the boat has changed, unless all that's new is another volunteer.
  claim every each: Id {
    if was.phase is :bargaining and not game.is_waiting_for(each) {
      game.republic.boat.differs_only_in_choices(was.boat)
        and game.republic.keeps_the_choices_of(was)
    }
  }

  game.act(id, move)
}
