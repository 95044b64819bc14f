// Proves that the game's public side doesn't depend on a secret. Each proof plays the same step in
// two games that differ only in one secret. The server never calls this code.
part of game

// Returns the same game, but with another secret for this citizen.
pub fn Game.with_secret(self, id: Id, secret: Secret) -> Game {
  var other = copy self
  other.secrets[id] = secret
  other
}

type Outcome = done(Event) | refused(Refusal)

fn attempt(edit game: Game, id: Id, move: Move) -> Outcome fails nothing {
  :done(game.act(id, move) catch refusal { return :refused(refusal) })
}

// Outside this module, a game shows only its republic and whom it's waiting for, besides `secret`.
fn Game.looks_like(self, other: Game) -> Bool {
  @republic == other.republic
    and everyone.all(id => @is_waiting_for(id) == other.is_waiting_for(id))
}

// No move or refusal shows anything of a secret, except one that plays its mover's cards.
pub fn a_move_keeps_secrets(game: Game, id: Id, move: Move, owner: Id, secret: Secret) -> Bool
    fails nothing {
  claim result

  if owner == id and move is :propose(_) | :amend(_) and secret.hand != game.secret(id).hand {
    return true
  }

  var one = copy game, other = game.with_secret(owner, secret)
  first = attempt(edit one, id, move)
  second = attempt(edit other, id, move)
  prove first == second by { cases move }
  prove one.republic == other.republic by { cases move }
  prove one.is_ready == other.is_ready by { cases move }

  // The sealed ballots agree too, so a later count can't show a difference.
  prove one.ballots == other.ballots and one.amendment_ballots == other.amendment_ballots
  first == second and one.looks_like(other)
}

// An amendment shows which card was played, but not its number or the rest of the secret. Only the
// mover hears of a refusal, and that changes nothing.
pub fn an_amendment_shows_only_its_card(
  game: Game,
  id: Id,
  number: Int,
  secret: Secret,
  other_number: Int,
) -> Bool fails nothing {
  claim result

  if game.secret(id).hand.card(number) != secret.hand.card(other_number) { return true }
  var one = copy game, other = game.with_secret(id, secret)
  :done(first) = attempt(edit one, id, :amend(number)) else return true
  :done(second) = attempt(edit other, id, :amend(other_number)) else return true
  first == second and one.looks_like(other)
}

// No secret shows in a count, a decree or the next day's weather.
pub fn a_phase_end_keeps_secrets(game: Game, owner: Id, secret: Secret) -> Bool fails nothing {
  claim result

  if game.republic.phase is :over(_) { return true }
  var one = copy game, other = game.with_secret(owner, secret)
  first = one.close_phase()
  second = other.close_phase()
  prove first == second
  prove one.republic.boat == other.republic.boat
  first == second and one.looks_like(other)
}

// Casting a ballot doesn't show which way it went.
pub fn a_ballot_is_sealed(game: Game, id: Id, ballot: Ballot, opposite: Ballot) -> Bool
    fails nothing {
  claim result

  var one = copy game, other = copy game
  attempt(edit one, id, :vote(ballot)) == attempt(edit other, id, :vote(opposite))
    and one.looks_like(other)
}

// Nor does casting one on an amendment.
pub fn a_numbered_ballot_is_sealed(
  game: Game,
  id: Id,
  number: Int,
  ballot: Ballot,
  opposite: Ballot,
) -> Bool fails nothing {
  claim result

  var one = copy game, other = copy game
  attempt(edit one, id, :vote_on_amendment(number, ballot))
      == attempt(edit other, id, :vote_on_amendment(number, opposite))
    and one.looks_like(other)
}
