// The state that all connections share: each boat's room, and each connection's outbox. A change
// runs on a draft, so if it's refused or panics, the state stays as it was.
import rate_limit { Decision }
import shared_state { SharedState, Table, Tx, Visitor }
import tasks
import ./command { Command, Name, PlayerName, Request }
import ./refusal { Refusal }
import ./room { HouseRules, Room, Sender, SessionId }

const patience = 15m     // how long a deserted voyage is kept
const crowded_at = 2000  // With this many boats, a new one displaces one that's deserted.
const output_added = tasks.Notify.new()

// A client that falls further behind than this is disconnected.
pub const max_outbox_size = 256 << 10

// What a client has yet to be sent. If `is_last` is set, its connection ends after that.
pub data Outbox { text: Text = "", is_last: Bool = false }

data Session { boat: Name? = none, outbox: Outbox = Outbox {} }

pub shared port Shared = SharedState<Harbor>

pub type Harbor {
  house_rules: HouseRules,
  rooms: Table<Text, Room> = Table(),
  sessions: Table<SessionId, Session> = Table(),
  next_session: SessionId = 0,
}

fn Harbor.visit_tables(edit self, edit visitor: Visitor) {
  @rooms.visit(edit visitor)
  @sessions.visit(edit visitor)
}

pub fn new(house_rules: HouseRules) -> SharedState<Harbor> {
  shared_state.new(Harbor { house_rules }, Harbor.visit_tables)
}

// Is woken when something is added to this session's outbox.
pub fn output_signal(session: SessionId) -> tasks.Notify { output_added.derive(session) }

pub fn Harbor.connect(edit self) -> SessionId {
  session = @next_session
  @next_session += 1
  @sessions.put(session, Session {})
  session
}

pub fn Harbor.disconnect(edit self, edit tx: Tx, session: SessionId) {
  boat = @sessions.at(session).boat
  @sessions.remove(session)
  name = boat else return
  @rooms.at_to_edit(name).leave(session)
  @deliver(edit tx, name)
  if @rooms.at(name).is_empty() { @rooms.remove(name) }
}

// Says whether the boat that this command would reach is ready to hear it.
pub fn Harbor.count_line(edit self, session: SessionId, parsed: Command) -> Decision {
  (boat, sender): (Name, Sender) = match parsed {
    :join(boat, _) => (boat, :newcomer)
    :rejoin(boat, ticket) => (boat, :ticket_holder(ticket))
    :aboard(_) => (@sessions.at(session).boat else return :allowed, :member(session))
    :nothing | :help | :rules | :quit => return :allowed
  }

  edit found = @rooms.get_to_edit(boat) else return :allowed
  found.count_line(sender)
}

pub fn Harbor.join(edit self, edit tx: Tx, session: SessionId, boat: Name, name: PlayerName)
    fails Refusal {
  proved require not @is_closing(session)

  if @sessions.at(session).boat is not none { fail Refusal.already_aboard }
  if @rooms.size() >= crowded_at and not @rooms.has(boat) { @drop_longest_deserted() }

  @rooms.get_or_insert(boat, Room(boat, @house_rules)).join(session, name)
  @sessions.at_to_edit(session).boat = boat
  @deliver(edit tx, boat)
}

// This bounds the deserted boats. The listener's limit on connections bounds the others.
fn Harbor.drop_longest_deserted(edit self) {
  claim every name: Text {
    if (old @rooms).get(name) is some(kept) and kept.deserted_at is none { @rooms.has(name) }
  }

  deserted = @rooms.keys_where((_, each) => each.deserted_at is not none)
  boat =
    deserted.min_by(each => @rooms.at(each).deserted_at else panic("it's deserted")) else return
  @rooms.remove(boat)
}

pub fn Harbor.rejoin(edit self, edit tx: Tx, session: SessionId, boat: Name, ticket: Str)
    fails Refusal {
  // It would take the place from a live connection, and then give it up.
  proved require not @is_closing(session)

  if @sessions.at(session).boat is not none { fail Refusal.already_aboard }

  edit found = @rooms.get_to_edit(boat) else fail Refusal.bad_ticket
  if found.rejoin(session, ticket) is :aboard(replaced) {
    if replaced is some(older) {
      @sessions.at_to_edit(older).boat = none
      @dismiss(edit tx, older, "You have come back on another connection.\n")
    }

    @sessions.at_to_edit(session).boat = boat
  }

  @deliver(edit tx, boat)
}

pub fn Harbor.request(edit self, edit tx: Tx, session: SessionId, request: Request) fails Refusal {
  boat = @sessions.at(session).boat else fail Refusal.not_aboard
  @rooms.at_to_edit(boat).request(session, request)
  @deliver(edit tx, boat)
}

// Runs until the server stops. A panic in one boat leaves the others' clocks running.
pub fn keep_time() {
  while tasks.sleep(1s) is :woke {
    now = Clock.monotonic()
    shared_state.change(Shared, (state, _) => state.forget_deserted(now))
    for boat in shared_state.read(
      Shared,
      state => state.rooms.keys_where((_, each) => each.is_overdue(now)),
    ) {
      tasks.isolated(
        () => shared_state.change(Shared, (state, tx) => state.call_time(edit tx, boat, now))
      ) catch why {
        Log.line("couldn't call time in boat {boat}: {why}")
      }
    }
  }
}

fn Harbor.forget_deserted(edit self, now: MonotonicTime) {
  @rooms.retain((_, each) => {
    claim result or each.deserted_at is not none

    not (each.deserted_at is some(since) and now - since >= patience)
  })
}

fn Harbor.call_time(edit self, edit tx: Tx, boat: Str, now: MonotonicTime) {
  // The players may have moved on, or left, since the boat was found to be overdue.
  edit found = @rooms.get_to_edit(boat) else return
  if not found.is_overdue(now) { return }
  found.call_time()
  @deliver(edit tx, boat)
}

pub fn Harbor.deadline_if_punctual(self, session: SessionId) -> MonotonicTime? {
  @rooms.at(try @sessions.at(session).boat).deadline_if_punctual(session)
}

// Returns true if the session's connection is to end, though it may not have noticed yet.
pub fn Harbor.is_closing(self, session: SessionId) -> Bool { @sessions.at(session).outbox.is_last }

pub fn Harbor.has_output(self, session: SessionId) -> Bool {
  not @sessions.at(session).outbox.text.is_empty()
}

pub fn Harbor.take_output(edit self, session: SessionId) -> Outbox {
  replace(edit @sessions.at_to_edit(session).outbox, Outbox {})
}

fn Harbor.deliver(edit self, edit tx: Tx, boat: Str) {
  for letter in @rooms.at_to_edit(boat).take_mail() { @tell(edit tx, letter.to, letter.text) }
}

pub fn Harbor.tell(edit self, edit tx: Tx, session: SessionId, text: Str) {
  edit outbox = @sessions.at_to_edit(session).outbox
  if outbox.is_last { return }
  outbox.is_last = outbox.text.size + text.size > max_outbox_size
  outbox.text.add(if outbox.is_last { "You fell too far behind.\n" } else { text })
  tx.wake_all(output_signal(session))
}

// Ends the session's connection, once it has been sent these last words.
pub fn Harbor.dismiss(edit self, edit tx: Tx, session: SessionId, text: Str) {
  @tell(edit tx, session, text)
  @sessions.at_to_edit(session).outbox.is_last = true
}
