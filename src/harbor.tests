import ./crew { Id }
import ./game { Move }
import ./helpers { citizens, ticket_in }
import ./talk
import ./voyage { View, Voyage }

fn new_harbor() -> Harbor {
  Harbor { house_rules: HouseRules { seed: 1, phase_time: 2m } }
}

test "in a crowded harbor, a new boat displaces the one that has been deserted longest" {
  var harbor = new_harbor(), tx = Tx.for_test()
  for number in 0..crowded_at {
    harbor.join(edit tx, harbor.connect(), "boat{number}", "Ann")
  }

  for session in [7, 3] {
    harbor.request(edit tx, session, :start)
    harbor.disconnect(edit tx, session)
    _ = tasks.sleep(1s)
  }

  harbor.join(edit tx, harbor.connect(), "extra", "Ann")
  expect harbor.rooms.size() == crowded_at
  expect harbor.rooms.has("boat3") and not harbor.rooms.has("boat7")
}

test "an outbox that isn't read stops growing" {
  var harbor = new_harbor(), tx = Tx.for_test()
  session = harbor.connect()
  for _ in 0..1000 { harbor.tell(edit tx, session, "a".repeat(1000)) }
  outbox = harbor.take_output(session)
  expect outbox.is_last and outbox.text.ends_with("aYou fell too far behind.\n")
  expect outbox.text.size < max_outbox_size + 100
}

// While one outbox is being sent, the next can fill up behind it.
test "the listener allows for two full outboxes on each connection" {
  var harbor = new_harbor(), tx = Tx.for_test(), held = 0
  session = harbor.connect()
  for _ in 0..2 {
    for _ in 0..1000 { harbor.tell(edit tx, session, "a".repeat(1000)) }
    held += harbor.take_output(session).text.size
  }

  expect held <= talk.options(2m).memory_per_connection
}

const people: [Text] = citizens[..3]

type Person = Id where it < 3
type Seconds = Int where 0 <= it <= 120
type Step = look(View) | move(Move) | play_along | amend | leave | rejoin | wait(Seconds)

// The boat "dory" in a harbor, beside a bare voyage with the same deal and a plain clock.
type Trial {
  harbor: Harbor,
  tx: Tx,
  sessions: List<SessionId?>,
  tickets: List<Text>,
  stranger: SessionId,  // who's at sea in another boat
  model: Voyage,
  phase: Size = 0,        // the one that's being timed
  seconds_used: Int = 0,  // for how long that phase has had two or more people connected
  is_ticking: Bool = false,
  told_of_clock: Set<SessionId> = Set(),  // since it last started
  last_heard: Text = "",                  // what the voyage last posted to someone who's connected
}

fn Trial.new() -> Trial {
  var harbor = new_harbor(), tx = Tx.for_test()
  stranger = harbor.connect()
  harbor.join(edit tx, stranger, "skiff", "Ann")
  harbor.request(edit tx, stranger, :start)
  _ = harbor.take_output(stranger)

  // Flo leaves before the start, so the others aren't numbered as they were when they joined.
  flo = harbor.connect()
  harbor.join(edit tx, flo, "dory", "Flo")
  var sessions = List<SessionId?>(), tickets = List<Text>()
  for name in people {
    session = harbor.connect()
    harbor.join(edit tx, session, "dory", name)
    tickets.push(ticket_in(harbor.take_output(session).text, "dory"))
    sessions.push(session)
  }

  harbor.disconnect(edit tx, flo)
  for session in sessions { _ = harbor.take_output(session else continue) }
  harbor.request(edit tx, sessions[1] else panic("Bob has joined"), :start)
  Trial { harbor, tx, sessions, tickets, stranger, model: Voyage(people, 1) }
}

// Expects each connection to have been sent the notice and its own posts, then the time that's left
// if a clock is running that it hasn't been told of, and no more.
fn Trial.expect_mail(edit self, notice: Str = "") {
  if @phase != @model.phases_ended {
    @phase = @model.phases_ended
    @seconds_used = 0
    @told_of_clock = Set()
  }

  @is_ticking = @sessions.count(session => session is not none) >= 2
  if not @is_ticking { @told_of_clock = Set() }

  posts = @model.take_posts()
  for id, connected in @sessions {
    session = connected else continue
    own = posts.filter(post => post.to == id).map(post => post.text).join("")
    last_line = if @model.is_over() {
      "> Type \"start\" to found another republic.\n"
    } else if @is_ticking and @told_of_clock.add(session) {
      "> ({120 - @seconds_used}s on the clock)\n"
    } else {
      ""
    }

    expect @harbor.take_output(session).text == "{notice}{own}{last_line}"
    @last_heard = own
  }

  expect not @harbor.has_output(@stranger)
}

fn refusal_of(attempt: fn() fails Refusal) -> Refusal? {
  attempt() catch refusal { return refusal }
  none
}

fn Trial.play(edit self, id: Id, move: Move) {
  session = @sessions[id] else return
  if @model.is_over() { return }
  expect refusal_of(() => @harbor.request(edit @tx, session, :play(move)))
    == refusal_of(() => @model.play(id, move))
  @expect_mail()
}

fn Trial.take_step(edit self, id: Id, step: Step) {
  match step {
    :look(view) => {
      session = @sessions[id] else return
      text = @model.show(id, view) catch _ { return }
      @harbor.request(edit @tx, session, :show(view))
      expect @harbor.take_output(session).text == text
      @expect_mail()
    }
    :move(move) => @play(id, move)
    :play_along => {
      refusal = refusal_of(() => { _ = @model.show(id, :trial_amendment(1)) })
      if refusal is some(:amendment_first(number)) { @play(id, :vote_on_amendment(number, :aye)) }
      for move in [Move.propose([3, 7]), :vote(:aye), :ready] { @play(id, move) }
    }
    :amend => @play(id, :amend(1))
    :leave => {
      @harbor.disconnect(edit @tx, @sessions[id].take() else return)
      @model.hand_to_bot(id)
      @expect_mail("{people[id]} stares out to sea. A bot takes over.\n")
    }
    :rejoin => {
      session = @harbor.connect()
      @harbor.rejoin(edit @tx, session, "dory", @tickets[id])
      if replace(edit @sessions[id], session) is some(replaced) {
        expect @harbor.request(edit @tx, replaced, :show(:hand)) fails :not_aboard
        @harbor.disconnect(edit @tx, replaced)
      }

      @model.welcome_back(id)
      @expect_mail("{people[id]} is back.\n")
    }
    :wait(seconds) => {
      _ = tasks.sleep(Duration.from_seconds(seconds))
      @harbor.call_time(edit @tx, "dory", Clock.monotonic())
      if @is_ticking { @seconds_used += seconds }
      if @seconds_used >= 120 { @model.call_time() }
      @expect_mail()
    }
  }
}

test "each connection plays and hears its own citizen, and the clock keeps time" (
  steps: List<(Person, Step)>,
) {
  var trial = Trial()
  trial.expect_mail()
  for (id, step) in steps {
    if trial.model.is_over() { return }
    trial.take_step(id, step)
  }
}

// Ann sees the voyage out, with whoever else is connected.
fn Trial.finish(edit self) {
  if @sessions[0] is none and not @model.is_over() { @take_step(0, :rejoin) }
  while not @model.is_over() {
    for id in [0, 1, 2] {
      @take_step(id, :play_along)
      @play(id, :pass)
    }
  }
}

type Absence = leave | rejoin | play_along

test "however people come and go, everyone who set sail can read how it ended" (
  steps: List<(Person, Absence)>,
) {
  var trial = Trial()
  trial.expect_mail()
  for (id, step) in steps {
    if trial.model.is_over() { break }
    trial.take_step(id, match step {
      :leave => :leave
      :rejoin => :rejoin
      :play_along => :play_along
    })
  }

  trial.finish()
  finale = trial.last_heard.split_text("\n=== ").last() else panic("a finale has a heading")
  for id, ticket in trial.tickets {
    if trial.sessions[id] is not none { continue }  // They were sent it as it happened.
    session = trial.harbor.connect()
    trial.harbor.rejoin(edit trial.tx, session, "dory", ticket)
    expect trial.harbor.take_output(session) == Outbox {
      text: "=== {finale}> That voyage is over. Type \"join BOAT NAME\" to climb in.\n",
    }

    expect trial.harbor.request(edit trial.tx, session, :start) fails :not_aboard
    expect trial.harbor.rejoin(edit trial.tx, session, "skiff", ticket) fails :bad_ticket
    for other in trial.sessions { expect not trial.harbor.has_output(other else continue) }
  }
}

test "a voyage of silent people ends by the clock alone" {
  var trial = Trial()
  trial.expect_mail()
  for _ in 0..2 * 3 * 15 {
    if trial.model.is_over() { break }
    trial.take_step(0, :wait(60))
  }

  expect trial.model.is_over()
}

test "strangers who abandon 2,000 boats don't displace a voyage with someone connected" {
  var trial = Trial()
  trial.expect_mail()
  for id in [1, 2] { trial.take_step(id, :leave) }
  _ = tasks.sleep(1s)

  for number in 0..crowded_at {
    stranger = trial.harbor.connect()
    trial.harbor.join(edit trial.tx, stranger, "boat{number}", "Pest")
    trial.harbor.request(edit trial.tx, stranger, :start)
    trial.harbor.disconnect(edit trial.tx, stranger)
  }

  expect trial.harbor.rooms.size() == crowded_at
  trial.take_step(0, :play_along)
  trial.take_step(1, :rejoin)
}
