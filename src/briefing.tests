fn new_game() -> Game { Game(["Ann", "Bob", "Cy", "Di", "Ed"], 1) }

test "only the speaker is shown cards" {
  game = new_game()
  expect prompt(game.republic, game.secret(0), 0).contains("YOUR CARDS\n  WHERE   1  ")
  expect prompt(game.republic, game.secret(1), 1) == "> Ann is drafting a law.\n"
}

test "a bargainer sees what each seat is worth, and the offers made to them" {
  var game = new_game()
  _ = game.act(0, :pass)
  _ = game.act(2, :offer(0, 1))
  _ = game.act(3, :offer(1, 1))
  expect prompt(game.republic, Secret { ..game.secret(0), ambition: :martyr }, 0).trim() == """
    What each seat would bring you tonight (you have 2 in your pocket):
      1  yours  no duty, 1 biscuit
      2  Bob's  no duty, 1 biscuit
      3  Cy's   row, 1 biscuit
      4  Di's   row, 1 biscuit
      5  Ed's   bail, 1 biscuit     +2 glory
      That makes 4 miles, water level, 5 served, 0 netted.
    > Offer 1: Cy offers seat 3 and 1 biscuit for Ann's seat 1. "accept 1" or "decline 1".
    > Bargain with "offer NAME [BISCUITS]", "eat" from your pocket, or say "ready".
    """
}

test "the finale reveals every ambition, and a sunk boat has no winner" {
  var game = new_game()
  while game.republic.phase is not :over(_) { _ = game.close_phase() }
  for id in everyone { expect finale(game).contains(game.secret(id).ambition.title) }
  expect finale(game).ends_with("Nobody wins.\n")
}
