// A game with its players. Bots move for whoever isn't a person, and the people are kept informed.
import ./assembly { Motion }
import ./bot
import ./briefing
import ./crew { Id, crew_size, everyone, for_each_citizen }
import ./game { Event, Game, Move, Secret }
import ./gazette
import ./news
import ./refusal { Refusal }

const bot_names: [Str; crew_size] = ["Barnacle", "Kipper", "Gull", "Marlin", "Whelk"]

pub data Post { to: Id, text: Text }

// Something that a player can ask to see.
pub type View = boat | laws | hand | trial(cards: List<Int>) | trial_amendment(card: Int)

// Something private that a player is told without asking.
type Brief = ambition | prompt | catch_up

pub type Voyage {
  game: Game,
  pub readonly headcount: Size,  // how many people set sail, whether or not they're still here
  pub readonly is_person: [Bool; crew_size],
  has_offered: [Bool; crew_size] = [false; crew_size],  // today
  // Time was called on them, and they haven't moved since.
  pub readonly is_late: [Bool; crew_size] = [false; crew_size],
  needs_prompt: [Bool; crew_size] = [true; crew_size],
  posts: List<Post> = [],
  pub readonly phases_ended: Size = 0,
}
  claim every method except [hand_to_bot, welcome_back] { @is_person == old @is_person }
  claim every method { @headcount == old @headcount }
  claim every method { @phases_ended >= old @phases_ended }

// The people get the first ids, in this order.
pub fn Voyage.new(people: [Text], seed: i128) -> Voyage {
  require 1 <= people.size <= crew_size
  claim result.headcount == people.size
  claim every id: Id { result.is_person[id] == (id < people.size) }
  claim result.waits_only_for_people()

  bots = bot_names.filter(name => not people.any(person => person.equals_no_case_ascii(name)))
  names = for_each_citizen(id => if id < people.size {
    Text(people[id])
  } else {
    Text(bots[id - people.size])
  })

  var voyage = Voyage {
    game: Game(names, seed),
    headcount: people.size,
    is_person: for_each_citizen(id => id < people.size),
  }

  republic = voyage.game.republic
  voyage.tell_everyone("\nThe rowboat declares its independence!\n{gazette.law_book(republic)}")
  for id in everyone { voyage.brief(id, :ambition) }
  voyage.announce_morning()
  voyage.carry_on()
  voyage
}

pub fn Voyage.is_over(self) -> Bool { @game.republic.phase is :over(_) }

pub fn Voyage.finale(self) -> Text? {
  if @is_over() { briefing.finale(@game) } else { none }
}

// Returns what the people have yet to be sent, oldest first.
pub fn Voyage.take_posts(edit self) -> List<Post> { replace(edit @posts, []) }

pub fn Voyage.citizen_named(self, name: Str) -> Id? {
  everyone.first_where(id => @game.republic.names[id].equals_no_case_ascii(name))
}

pub fn Voyage.play(edit self, id: Id, move: Move) fails Refusal {
  // The only move that's made for a person is this one, once.
  claim before Game.act(_, mover, made) {
    if Game.act called { not (old @is_person)[mover] } else { mover == id and made == move }
  }

  claim Game.act called
  claim if succeeds { @waits_only_for_people() }

  @announce(@game.act(id, move))
  @is_late[id] = false
  @carry_on()
}

// Ends the phase without those who haven't acted.
pub fn Voyage.call_time(edit self) {
  claim Game.close_phase called
  claim @phases_ended > old @phases_ended
  claim @waits_only_for_people()

  for id in everyone {
    if @game.is_waiting_for(id) { @is_late[id] = true }
  }

  @tell_everyone("Time is up for {@awaited()}.\n")
  @announce(@game.close_phase())
  @carry_on()
}

pub fn Voyage.show(self, id: Id, view: View) -> Text fails Refusal {
  claim before Game.secret(_, whose) { whose == id }

  republic = @game.republic
  secret = @game.secret(id)
  match view {
    :boat => @overview(id)
    :laws => gazette.law_book(republic)
    :hand => briefing.ambition(secret) + briefing.hand(secret)
    :trial(cards) => {
      motion = Motion.enact(secret.hand.compose(cards))
      "You could move {news.wording(motion)}.\n{news.preview(republic, motion, id)}"
    }
    :trial_amendment(card) =>
      "You could {news.rewording(republic, republic.draft_amendment(id, secret.hand, card))}"
  }
}

// Whatever is posted that depends on a secret goes through here, to its owner alone.
fn Voyage.brief(edit self, id: Id, brief: Brief) {
  claim before Game.secret(_, whose) { whose == id }
  claim identical(self, Voyage { ..old self, posts: @posts })
  claim every post in @posts { post.to == id or (old @posts).has(post) }

  secret = @game.secret(id)
  @tell(id, match brief {
    :ambition => briefing.ambition(secret)
    :prompt => briefing.prompt(@game.republic, secret, id)
    :catch_up => briefing.ambition(secret) + @overview(id)
  })
}

fn Voyage.overview(self, id: Id) -> Text {
  republic = @game.republic
  text = gazette.situation(republic) + gazette.forecast(republic) + news.business(republic)
  "{text}Waiting for: {@awaited()}.\n{briefing.prompt(republic, @game.secret(id), id)}"
}

fn Voyage.awaited(self) -> Text {
  everyone.filter(id => @game.is_waiting_for(id)).map(id => @game.republic.names[id]).join(", ")
}

pub fn Voyage.hand_to_bot(edit self, id: Id) {
  claim every each: Id { @is_person[each] == (each != id and (old @is_person)[each]) }
  claim @waits_only_for_people()

  @is_person[id] = false
  @carry_on()
}

pub fn Voyage.welcome_back(edit self, id: Id) {
  claim every each: Id { @is_person[each] == (each == id or (old @is_person)[each]) }
  claim before Game.act(_, mover, _) { mover != id }
  claim @waits_only_for_people()

  @is_person[id] = true
  @brief(id, :catch_up)
  @carry_on()
}

// Plays on until a person has to act. With no people aboard, the voyage stands still.
fn Voyage.carry_on(edit self) {
  // A bot never moves for a person, and no phase ends here while it's waiting for someone.
  claim before Game.act(_, mover, _) { not (old @is_person)[mover] }
  claim before Game.close_phase(game) {
    every id: Id { not game.is_waiting_for(id) }
  }

  // Bots and stand-ins never volunteer, or take it back.
  claim before Game.act(_, _, move) { move is not :volunteer(_) }

  // No bot spends a person's card, and none amends on a day when another has.
  claim before Game.act(game, mover, move) {
    if move is :amend(_) {
      mover >= old @headcount
        and every id: Id { id < old @headcount or not game.republic.has_amended[id] }
    }
  }

  claim @waits_only_for_people()

  while @is_person.has(true) and not @is_over() {
    if @next_bot_move() is some((id, move)) {
      @announce(@game.act(id, move) catch refusal { panic("a bot was refused: {refusal}") })
    } else if everyone.any(id => @game.is_waiting_for(id)) {
      break
    } else {
      @announce(@game.close_phase())
    }
  }

  for id in everyone {
    if replace(edit @needs_prompt[id], false) and @is_person[id] { @brief(id, :prompt) }
  }
}

// With a person aboard, the game is over or it's some person's turn. It never waits for a bot.
spec fn Voyage.waits_only_for_people(self) -> Bool {
  not @is_person.has(true)
    or @is_over()
    or (everyone.any(id => @game.is_waiting_for(id))
      and every id: Id { @is_person[id] or not @game.is_waiting_for(id) })
}

fn Voyage.next_bot_move(self) -> (Id, Move)? {
  // No bot ever sees a person's secret, even while they're away.
  claim before Game.secret(_, whose) { whose >= @headcount }

  // A bot sees only the secret of the citizen it's playing.
  claim every Game.secret(_, whose) returned _ { result is some((mover, _)) and mover == whose }

  claim if result is some((mover, :amend(_))) { mover >= @headcount and not @has_a_bot_amended() }

  claim result is not some((_, :volunteer(_)))

  // One in a seat of its own does see it.
  claim (result is some((mover, _)) and mover >= @headcount) == Game.secret called

  republic = @game.republic
  if republic.market.offers.first_where(each => not @is_person[each.to]) is some(offer) {
    return (offer.to, bot.answer(republic, @secret_for_bot(offer.to), offer))
  }

  id = try everyone.first_where(each => not @is_person[each] and @game.is_waiting_for(each))
  (id, bot.move(republic, @secret_for_bot(id), id, @has_offered[id], not @has_a_bot_amended()))
}

// The bots get one amendment a day between them.
fn Voyage.has_a_bot_amended(self) -> Bool {
  everyone.any(id => id >= @headcount and @game.republic.has_amended[id])
}

fn Voyage.secret_for_bot(self, id: Id) -> Secret? {
  if id < @headcount { none } else { @game.secret(id) }
}

fn Voyage.announce(edit self, event: Event) {
  // Every person is sent each amendment, each count and each decree.
  claim if event is :amendment_moved(_) | :amendment_counted(_, _) | :counted(_, _) | :lived(_) {
    every id: Id {
      if @is_person[id] {
        @posts.has(Post { to: id, text: news.report(@game.republic, event) })
      }
    }
  }

  // Bots never keep anyone waiting, so it's no news that one has finished.
  if event is :voted(id) | :readied(id) and not @is_person[id] { return }

  @tell_everyone(news.report(@game.republic, event))
  match event {
    :proposed(_) | :passed | :counted(_, _) | :amendment_moved(_) | :amendment_counted(_, _) => {
      @phases_ended += 1
      @needs_prompt = [true; crew_size]
    }
    :swapped(_) | :ate(_) | :changed_mind(_, _) => @needs_prompt = [true; crew_size]
    :offered(offer) => {
      @has_offered[offer.from] = true
      @needs_prompt[offer.to] = true
    }
    :lived(_) => {
      @phases_ended += 1
      if @finale() is some(text) { @tell_everyone("\n{text}") } else { @announce_morning() }
    }
    :voted(_) | :readied(_) | :canceled(_, _) | :volunteered(_, _) => {}
  }
}

fn Voyage.announce_morning(edit self) {
  @tell_everyone("\n{gazette.situation(@game.republic)}{gazette.forecast(@game.republic)}")
  @has_offered = [false; crew_size]
  @needs_prompt = [true; crew_size]
}

fn Voyage.tell_everyone(edit self, text: Str) {
  claim identical(self, Voyage { ..old self, posts: @posts })
  claim every post in old @posts { @posts.has(post) }
  claim every id: Id {
    if @is_person[id] { @posts.has(Post { to: id, text }) }
  }

  for id in everyone { @tell(id, text) }
}

fn Voyage.tell(edit self, id: Id, text: Str) {
  if @is_person[id] { @posts.push(Post { to: id, text }) }
}
