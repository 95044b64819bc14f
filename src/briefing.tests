import ./assembly { Ballot }
import ./helpers { new_game }
import ./phrase { Phrase }

test "only the speaker is shown cards" {
  game = new_game()
  expect prompt(game.republic, game.secret(0), 0).contains("YOUR CARDS\n  WHERE   1  ")
  expect prompt(game.republic, game.secret(1), 1) == "> Ann is drafting a law.\n"
}

test "a bargainer sees what each seat is worth, and the offers made to them" {
  var game = new_game()
  _ = game.act(0, :pass)
  _ = game.act(2, :offer(0, 1))
  _ = game.act(3, :offer(1, 1))
  expect prompt(game.republic, Secret { ..game.secret(0), ambition: :martyr }, 0).trim() == """
    What each seat would bring you tonight (you have 2 in your pocket):
      1  yours  no duty, 1 biscuit
      2  Bob's  no duty, 1 biscuit
      3  Cat's  row, 1 biscuit
      4  Dan's  row, 1 biscuit
      5  Eve's  bail, 1 biscuit, 2 glory
      That makes 4 miles, water level, 5 served, 0 netted.
    > "accept 1" for Cat's seat and 1 biscuit. Tonight: row, 1 biscuit.
    > You're free to "volunteer row", "volunteer bail" or "volunteer fish", for no glory.
    > Bargain with "offer NAME [BISCUITS]", "eat" from your pocket, or say "ready".
    """
}

test "an offer's forecast counts its price" {
  var game = new_game()
  _ = game.act(0, :pass)
  _ = game.act(1, :offer(0, 1))
  var republic = copy game.republic
  feast = Phrase { who: :richest, what: :ration(3) }
  _ = republic.book.put_to_vote(:enact(feast), 0, republic.boat.crew, [:aye; 5])
  text = prompt(republic, Secret { ..game.secret(0), ambition: :martyr }, 0)
  expect text.contains("2  Bob's  no duty, 1 biscuit\n")
  expect text.contains("Bob's seat and 1 biscuit. Tonight: no duty, 3 biscuits.")
}

test "the finale reveals every ambition, and a sunk boat has no winner" {
  var game = new_game()
  while game.republic.phase is not :over(_) { _ = game.close_phase() }
  for id in everyone { expect finale(game).contains(game.secret(id).ambition.title) }
  expect finale(game).ends_with("Nobody wins.\n")
}

test "a hand and its examples leave out the cards that are spent" {
  game = new_game()
  var secret = copy game.secret(0)
  expect prompt(game.republic, secret, 0).ends_with("""
    > Your turn: "propose 3 7" (WHO WHAT) or "propose 1 3 7", "repeal LAW" or "pass".
    > To see what some cards would do first: "try 3 7".

    """)

  for number in [1, 3, 7] { secret.hand.spend(number) }
  text = prompt(game.republic, secret, 0)
  for start in ["WHERE   2  ", "WHO     4  ", "WHAT    8  "] { expect text.contains(start) }
  expect text.contains(`"propose 4 8" (WHO WHAT) or "propose 2 4 8", "repeal LAW"`)

  secret.hand.spend(2)
  expect prompt(game.republic, secret, 0).contains(`"propose 4 8" (WHO WHAT), "repeal LAW"`)
}

fn Game.prompted(self, words: Str) -> List<Id> {
  everyone.filter(id => prompt(@republic, @secret(id), id).contains(words))
}

test "a prompt says who can amend, and how to vote on an amendment" {
  var game = new_game(), repeal = new_game()
  _ = repeal.act(0, :repeal(1))
  expect repeal.prompted("amend") == []

  _ = game.act(0, :propose([3, 7]))
  expect game.prompted(`"amend CARD"`) == [1, 2, 3, 4]
  _ = game.act(2, :amend(1))
  expect game.prompted(`"amend CARD"`) == []
  expect game.prompted(`"aye 1", "nay 1" or "abstain 1"`) == [0, 1, 2, 3, 4]

  // The proposer is only asked to vote if their ballot was thrown away.
  (ballot, asked): (Ballot, List<Id>) =
    each((Ballot.aye, [0, 1, 2, 3, 4]), (Ballot.nay, [1, 2, 3, 4]))
  _ = game.act(2, :vote_on_amendment(1, ballot))
  _ = game.close_phase()
  expect game.prompted(`> Vote "aye", "nay" or "abstain".`) == asked
  expect game.prompted(`"amend CARD"`) == [1, 3, 4]
}

test "a prompt offers only the volunteering that the laws allow" {
  var game = new_game()
  _ = game.act(0, :pass)
  expect game.prompted("volunteer") == [0, 1]

  var republic = copy game.republic
  for (duty, expected) in [
    (Duty.bail, "> You're free to \"volunteer row\" or \"volunteer fish\", for no glory.\n"),
    (Duty.row, "> You're free to \"volunteer fish\", for no glory.\n"),
    (Duty.fish, ""),
  ] {
    ban = Phrase { who: :bow, what: :must_not(duty) }
    _ = republic.book.put_to_vote(:enact(ban), 0, republic.boat.crew, [:aye; 5])
    expect how_to_volunteer(republic, 0) == expected
  }
}

test "a volunteer sees their work in each seat, and is told when a law is in its way" {
  var game = new_game()
  _ = game.act(0, :pass)
  _ = game.act(0, :volunteer(:row))
  expect prompt(game.republic, Secret { ..game.secret(0), ambition: :athlete }, 0).contains("""
      1  yours  row, 1 biscuit
      2  Bob's  row, 1 biscuit
      3  Cat's  row, 1 biscuit, 2 glory
      4  Dan's  row, 1 biscuit, 2 glory
      5  Eve's  bail, 1 biscuit
      That makes 6 miles, water level, 5 served, 0 netted.
    > You're volunteering to row. To take it back: "volunteer none".
    """)

  _ = game.act(0, :offer(4, 0))
  _ = game.act(4, :accept(1))
  expect game.prompted("> You're volunteering to row, but a law is in the way.") == [0]
  expect game.prompted("> You're free to ") == [1, 4]
}
