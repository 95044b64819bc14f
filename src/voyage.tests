import random
import ./ambition { Ambition }
import ./game { Secret }
import ./hand { Hand }
import ./helpers { citizens }
import ./phrase { Chore }

fn Voyage.heard_by(edit self, id: Id) -> Text {
  @take_posts().filter(post => post.to == id).map(post => post.text).join("")
}

// Makes the least eventful move for a person whom the game is waiting for.
fn Voyage.play_along(edit self) {
  id = everyone.first_where(each => @game.is_waiting_for(each)) else panic("the game is stuck")
  expect @is_person[id]
  move: Move = match @game.republic.phase {
    :proposing => :propose(@game.secret(id).hand.sentences()[0])
    :voting(_) => :vote(:aye)
    :amending(amendment) => :vote_on_amendment(amendment.number, :aye)
    :bargaining | :over(_) => :ready
  }

  @play(id, move)
}

test "bots fill the empty seats, under names that nobody has" {
  expect Voyage(["kipper", "Ann"], 1).game.republic.names
    == ["kipper", "Ann", "Barnacle", "Gull", "Marlin"]
}

test "each person hears their own ambition and no other, until the finale" {
  var voyage = Voyage(citizens[..3], each(0..6))
  while not voyage.is_over() {
    var posts = voyage.take_posts()
    for view in [View.boat, View.laws, View.hand] {
      posts.push(Post { to: 1, text: voyage.show(1, view) })
    }

    for post in posts {
      secret = voyage.game.secret(post.to)
      expect post.to < 3
      expect Ambition.all.all(
        other => other == secret.ambition or not post.text.contains(other.title)
      )
      if post.text.contains("YOUR CARDS") { expect post.text.contains(briefing.hand(secret)) }
    }

    voyage.play_along()
  }

  expect voyage.heard_by(2).contains(voyage.game.secret(0).ambition.title)
}

// Returns all that the others have been sent, and all that they could ask to see.
fn Voyage.seen_by_all_but(edit self, owner: Id) -> List<Post> {
  var seen = @take_posts()
  for id in [0, 1, 2] {
    for view in [View.boat, :laws, :hand, :trial([3, 7]), :trial([1, 4, 13]), :trial_amendment(7)] {
      seen.push(Post { to: id, text: @show(id, view) catch refusal { refusal.message() } })
    }
  }

  seen.filter(post => post.to != owner)
}

// Like `play_along`, but `owner` also rejoins and makes offers. They never play their cards, since
// that would rightly show.
fn Voyage.play_discreetly(edit self, owner: Id) {
  @welcome_back(owner)
  if @game.republic.phase is :proposing and @game.is_waiting_for(owner) {
    return @play(owner, :pass)
  }

  if @game.republic.phase is :bargaining and @game.is_waiting_for(0) {
    @play(owner, :offer((owner + 1) % 3, 0))
  }

  @play_along()
}

test "until the finale, the others see the same voyage whatever my secret is" {
  owner: Id = each(0, 1, 2)
  var one = Voyage(citizens[..3], each(1, 2))
  ambition = Ambition.all.first_where(each => each != one.game.secret(owner).ambition)
    else panic("there are several")
  secret = Secret { ambition, hand: one.game.secret(4).hand, glory: 7 }
  var other = Voyage { ..one, game: one.game.with_secret(owner, secret) }
  while not one.is_over() {
    expect one.seen_by_all_but(owner) == other.seen_by_all_but(owner)
    one.play_discreetly(owner)
    other.play_discreetly(owner)
  }

  expect one.seen_by_all_but(owner) != other.seen_by_all_but(owner)
}

test "a bot moves for someone who leaves, and an empty boat stands still" {
  var voyage = Voyage(["Ann", "Bob"], 1)
  voyage.hand_to_bot(0)
  expect voyage.heard_by(1).contains("Ann moves ")

  before = voyage.game.republic
  voyage.hand_to_bot(1)
  expect voyage.game.republic == before
}

test "a bot answers an offer at once" {
  var voyage = Voyage(["Ann"], 1)
  voyage.play(0, :pass)
  voyage.play(0, :offer(4, 0))
  expect voyage.game.republic.market.offers.all(offer => offer.to == 0)
}

type Step = move(Move) | show(View) | leave | come_back | play_along

fn Voyage.take_step(edit self, id: Id, step: Step) {
  match step {
    :move(move) => if @is_person[id] {
      @play(id, move) catch _ {}
    }
    :show(view) => _ = @show(id, view) catch _ { return }
    :leave => @hand_to_bot(id)
    :come_back => @welcome_back(id)
    :play_along => if @is_person.has(true) { @play_along() }
  }
}

test "whatever people do, the game waits only for a person" (seed: Int, steps: List<(Id, Step)>) {
  var voyage = Voyage(citizens, seed)
  for (id, step) in steps {
    voyage.take_step(id, step)
    if voyage.is_over() { return }
    awaited = everyone.filter(each => voyage.game.is_waiting_for(each))
    expect not awaited.is_empty()
    expect awaited.all(each => voyage.is_person[each]) or not voyage.is_person.has(true)
  }
}

// Returns the same voyage, but with another secret for this citizen.
fn Voyage.redealt(self, id: Id, ambition: Ambition, glory: Size, seed: Int) -> Voyage {
  var rng = random.new(seed)
  secret = Secret { ambition, hand: Hand.deal(edit rng, ambition.favorite), glory }
  Voyage { ..self, game: @game.with_secret(id, secret) }
}

type Person = Id where it < 3

test "nothing that my stand-in does depends on my secret, whoever comes and goes" (
  seeds: (Int, Int),
  owner: Person,
  ambition: Ambition,
  glory: u8,
  steps: List<(Person, Step)>,
) {
  var one = Voyage(citizens[..3], seeds.0)
  var other = one.redealt(owner, ambition, glory, seeds.1)
  for (id, step) in [(owner, Step.leave)] + steps {
    // The owner's own proposal or amendment would rightly show their cards.
    is_owners_turn = one.game.republic.phase is :proposing and one.game.is_waiting_for(owner)
    if is_owners_turn and step is :play_along | :move(:propose(_)) { continue }
    if id == owner and step is :move(:amend(_)) { continue }

    one.take_step(id, step)
    other.take_step(id, step)
    expect one.game.republic == other.game.republic
    if one.is_over() { return }
    expect one.take_posts().filter(post => post.to != owner)
      == other.take_posts().filter(post => post.to != owner)
  }
}

test "someone who's away for the whole voyage shows nothing, and still earns their glory" {
  seed = each(1, 7)
  var one = Voyage(["Ann", "Bob"], seed).redealt(1, :martyr, 0, 1)
  var other = one.redealt(1, :barrister, 0, 2)
  one.hand_to_bot(1)
  other.hand_to_bot(1)
  while not one.is_over() {
    one.play_along()
    other.play_along()
  }

  heard = (one.heard_by(0), other.heard_by(0))
  expect heard.0.strip_suffix(briefing.finale(one.game)) is some(voyage)
    and heard.1 == "{voyage}{briefing.finale(other.game)}"

  // A Barrister earns 1 for each law that a decree overrules in their case.
  glory = heard.1.split_text("Bob, in seat ").list()[1..].sum(rest => {
    below = rest.lines()[1..]
    below[
      ..below.find_where(line => not line.starts_with(" ")) else panic("a decree has totals")
    ].count(line => line.starts_with("  overruled"))
  })

  expect glory > 0
  expect heard.1.lines()
    .any(line => line.words().list().first_items(3) == ["Bob", "Barrister", "{glory}"])
}

test "a stand-in moves a law on most of its turns, votes, and keeps nobody waiting" {
  var laws_moved = 0, ballots = Set<Text>()
  for seed in 0..30 {
    var voyage = Voyage(["Ann", "Bob"], seed)
    while voyage.game.republic.boat.day < 2 { voyage.play_along() }
    _ = voyage.take_posts()
    voyage.hand_to_bot(1)
    while voyage.game.republic.boat.day < 5 and not voyage.is_over() {
      expect voyage.awaited() == "Ann"
      voyage.play_along()
    }

    heard = voyage.heard_by(0)
    if heard.contains("Bob moves that ") { laws_moved += 1 }
    others_days = heard.cut_text("=== DAY 3 ").1 else panic("no boat sinks in two days")
    for line in others_days.lines() {
      (word, voters) = line.cut(':')
      if word is "AYE" | "NAY" | "ABSTAIN" and (voters else "").contains("Bob") {
        ballots.add(word)
      }
    }
  }

  expect laws_moved > 20
  expect ballots == Set.of([Text("AYE"), "NAY"])
}

test "someone who's back has their own ambition and cards, and proposes from those" {
  var voyage = Voyage(["Ann", "Bob"], 7)
  voyage.play(0, :propose([3, 7]))
  voyage.play(1, :vote(:aye))
  before = voyage.show(1, :hand)
  phrase = voyage.game.secret(1).hand.compose([3, 7])
  voyage.hand_to_bot(1)
  voyage.welcome_back(1)
  expect before.contains("Angler") and voyage.show(1, :hand) == before

  while voyage.game.republic.boat.day < 2 { voyage.play_along() }
  voyage.play(1, :propose([3, 7]))
  expect voyage.game.republic.phase == :voting(:enact(phrase))
}

test "a person has heard of every open offer that could move them, since they last connected" (
  seed: Int,
  steps: List<(Id, Step)>,
) {
  var voyage = Voyage(citizens, seed), heard = List.filled(5, Text(""))
  voyage.play(0, :pass)
  _ = voyage.take_posts()
  for (id, step) in steps {
    if step is :come_back { heard[id].clear() }
    voyage.take_step(id, step)
    if voyage.is_over() { return }
    for post in voyage.take_posts() { heard[post.to].add(post.text) }
    for offer in voyage.game.republic.market.offers {
      mentions = ["Offer {offer.number}:", "accept {offer.number}\"", "withdraw {offer.number}\""]
      for party in [offer.from, offer.to].filter(each => voyage.is_person[each]) {
        expect mentions.any(mention => heard[party].contains(mention))
      }
    }
  }
}

test "the bot stops playing for someone who's back" {
  var voyage = Voyage(["Ann", "Bob"], 1)
  voyage.hand_to_bot(1)
  if each(false, true) {
    voyage.hand_to_bot(0)
    voyage.welcome_back(0)
  }

  voyage.welcome_back(1)
  voyage.play(0, :repeal(1))
  expect voyage.awaited() == "Bob"
}

test "someone who's back is told of the offer that their bot left open" {
  var voyage = Voyage(["Ann", "Bob"], 43)
  voyage.play(0, :propose([3, 7]))
  voyage.hand_to_bot(1)
  expect voyage.heard_by(0).contains("Offer 1: Bob offers seat 2 and 1 biscuit for Ann's seat 1.")

  voyage.welcome_back(1)
  expect voyage.heard_by(1)
    .contains("> \"withdraw 1\" to take back your offer of 1 biscuit and your seat for Ann's.\n")
}

// The clock restarts when this count changes, so it has to follow the phases exactly.
test "phases are counted as they end" (seed: Int, steps: List<(Id, Move?)>) {
  var voyage = Voyage(citizens, seed)
  for (id, step) in steps {
    if voyage.is_over() { return }
    (phase, count) = (voyage.game.republic.phase, voyage.phases_ended)
    if step is some(move) {
      voyage.play(id, move) catch _ { continue }
    } else {
      voyage.call_time()
    }

    expect voyage.phases_ended == count + if voyage.game.republic.phase == phase { 0 } else { 1 }
  }
}

test "a swap or a snack doesn't end a phase" {
  var voyage = Voyage(citizens, 1)
  for _ in 0..3 { voyage.call_time() }
  voyage.play(0, :offer(4, 0))
  voyage.play(4, :accept(1))
  voyage.play(4, :eat)
  expect voyage.phases_ended == 3
}

test "someone is late from when time is called on them until their next move" {
  var voyage = Voyage(["Ann", "Bob"], 1)
  voyage.call_time()
  expect voyage.is_late == [true, false, false, false, false]
  voyage.play(0, :ready)
  voyage.call_time()
  expect voyage.is_late == [false, true, false, false, false]
}

// Returns what one person hears on a voyage with four bots, as they pass, abstain and stay put.
fn abstain_throughout(seed: Int) -> Text {
  var voyage = Voyage(["Ann"], seed), heard = voyage.heard_by(0)
  while not voyage.is_over() {
    move: Move = match voyage.game.republic.phase {
      :proposing => :pass
      :voting(_) => :vote(:abstain)
      :amending(amendment) => :vote_on_amendment(amendment.number, :abstain)
      :bargaining | :over(_) => :ready
    }

    voyage.play(0, move)
    reply = voyage.heard_by(0)

    // Each count follows a ballot of Ann's, and nothing else is counted with it.
    is_ballot = move is :vote(_) | :vote_on_amendment(_, _)
    expect reply.count("ABSTAIN: Ann\n") == if is_ballot { 1 } else { 0 }
    heard.add(reply)
  }

  heard
}

test "bots amend some of the bills, one a day at most, and most voyages still land" {
  set_time_limit(120s)
  var bills = 0, moved = 0, carried = 0, landfalls = 0
  for seed in 0..200 {
    heard = abstain_throughout(seed)
    expect heard.split_text("=== DAY ").all(day => day.count(" would make it: ") <= 1)
    bills += heard.count(" moves that ")
    moved += heard.count(" would make it: ")
    carried += heard.count(" is CARRIED, ")
    landfalls += heard.count("=== LAND!")
  }

  expect bills <= 10 * moved and 2 * moved <= bills
  expect 0 < carried < moved
  expect landfalls >= 100
}

test "a stand-in never amends, and spends no card" {
  for seed in 0..10 {
    var voyage = Voyage(citizens, seed)
    for id in [1, 2, 3, 4] { voyage.hand_to_bot(id) }
    while not voyage.is_over() {
      voyage.play_along()
      expect voyage.game.republic.next_amendment == 1
      expect everyone.all(id => not voyage.game.secret(id).hand.cards.has(none))
    }
  }
}

test "a person's amendment doesn't use up the bots' one, nor theirs a person's" {
  var after_mine = 0, after_theirs = 0
  for seed in 0..40 {
    var voyage = Voyage(["Ann", "Bob"], seed)
    voyage.play(0, :propose([3, 7]))
    is_theirs_first = voyage.game.republic.phase is :amending(_)
    while voyage.game.republic.phase is :amending(_) { voyage.play_along() }
    card = [3, 4].first_where(
      each => voyage.game.secret(1).hand.card(each) != voyage.game.secret(0).hand.card(3)
    )
    voyage.play(1, :amend(card else panic("no hand has a card twice")))
    voyage.play_along()
    if is_theirs_first {
      after_theirs += 1
    } else if voyage.game.republic.phase is :amending(_) {
      after_mine += 1
    }
  }

  expect after_mine > 0 and after_theirs > 0
}

test "a card that I spent stays spent while I'm away, and I can propose with the rest" {
  var voyage = Voyage(citizens, 7)
  voyage.play(0, :propose([6, 9]))
  voyage.play(1, :amend(3))
  voyage.hand_to_bot(1)
  voyage.welcome_back(1)
  while voyage.game.republic.boat.day < 2 { voyage.play_along() }
  expect voyage.play(1, :propose([3, 7])) fails :no_such_card
  voyage.play_along()
  expect voyage.heard_by(0).contains("Bob moves that everyone must fish for biscuits.")
}

test "my choice changes only when I say so or night falls, whoever comes and goes" (
  seed: Int,
  steps: List<(Person, Chore?, Step)>,
) {
  var voyage = Voyage(citizens[..3], seed), choices: [Chore?; crew_size] = [none; crew_size]
  voyage.play(0, :pass)
  _ = voyage.take_posts()
  for (id, choice, step) in steps {
    for next in [Step.move(:volunteer(choice)), step] {
      if voyage.is_over() { return }
      day = voyage.game.republic.boat.day
      voyage.take_step(id, next)
      is_announced = not voyage.take_posts().is_empty()
      if next is :move(:volunteer(said)) and is_announced { choices[id] = said }
      if voyage.game.republic.boat.day != day { choices = [none; crew_size] }
      expect everyone.all(
        each => voyage.game.republic.boat.crew[each].volunteers_to == choices[each]
      )
    }
  }
}

type Bargain = volunteer(Chore?) | swap(Id) | eat | ready

fn Voyage.bargain(edit self, id: Id, bargain: Bargain) fails Refusal {
  match bargain {
    :volunteer(choice) => @play(id, :volunteer(choice))
    :swap(other) => {
      number = @game.republic.market.next_number
      @play(id, :offer(other, 0))
      @play(other, :accept(number))
    }
    :eat => @play(id, :eat)
    :ready => @play(id, :ready)
  }
}

// Cat is ready before each step. Eve never is, so the bargaining goes on.
test "everyone is asked again exactly when the crew changes, other than by a new volunteer" (
  steps: List<(Id, Bargain)>,
) {
  var voyage = Voyage(citizens, 1)
  for _ in 0..3 { voyage.call_time() }
  for (id, bargain) in steps {
    if id == 4 and bargain is :ready { continue }
    voyage.play(2, :ready)
    _ = voyage.take_posts()
    (before, awaited) = (voyage.game.republic.boat.crew, voyage.awaited())
    voyage.bargain(id, bargain) catch _ {}

    after = voyage.game.republic.boat.crew
    var agreed = copy before
    if before[id].volunteers_to is none { agreed[id].volunteers_to = after[id].volunteers_to }

    prompted = voyage.take_posts().filter(post => post.text.contains("> Bargain"))
    if after == agreed {
      expect prompted.is_empty()
      expect bargain is :ready or voyage.awaited() == awaited
    } else {
      expect everyone.all(each => prompted.any(post => post.to == each))
      expect voyage.awaited() == "Ann, Bob, Cat, Dan, Eve"
    }
  }
}
