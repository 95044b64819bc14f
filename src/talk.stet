// Handles one connection: it passes each line to the harbor, and sends what's in its outbox.
import net
import rate_limit { Bucket, Decision }
import shared_state { Tx }
import tasks
import server/listener
import ./command { Command }
import ./harbor { Harbor, Shared }
import ./manual
import ./refusal { Refusal }
import ./room { SessionId, pace }

const max_line_size = 400
const grace = 1m  // how long after a deadline its players are still safe from the limit on silence

type Line = whole(List<u8>) | too_long

pub fn options(phase_time: Duration) -> listener.Options {
  listener.Options {
    // A player can have three phases between one move and the end of their next chance to act, or
    // four if an amendment interrupts the vote.
    idle_timeout: max(30m, phase_time * 4),
    shutdown_timeout: 4s,
    files_per_connection: 0,
    // One outbox is being sent, the next is filling, and the connection has buffers of its own.
    memory_per_connection: 3 * harbor.max_outbox_size,
    limits: tasks.Limits { cpu: :per_slice(10s), memory: 4 << 20 },
  }
}

// However the connection ends, even in a panic, this is dropped, and that runs the cleanup.
unique type Visit { session: SessionId } cleanup disconnect(session)

fn disconnect(session: SessionId) {
  shared_state.change(Shared, (state, tx) => state.disconnect(edit tx, session))
}

pub fn handle_connection(edit connection: listener.Connection) {
  visit = Visit { session: shared_state.change(Shared, (state, _) => state.connect()) }
  var allowance = Bucket.full(pace, Clock.monotonic())
  silence_limit = connection.idle_timeout
  var silent_since = Clock.monotonic()
  connection.send(manual.welcome)
  loop {
    (outbox, deadline) = shared_state.change(Shared, (state, _) => {
      (state.take_output(visit.session), state.deadline_if_punctual(visit.session))
    })

    connection.send(outbox.text)
    if outbox.is_last { return }

    // A wait at the dock, or with the clock stopped, may have used up most of the limit. Every new
    // deadline is announced, so it's seen here.
    if deadline is some(until) {
      connection.idle_timeout = max(connection.idle_timeout, until + grace - silent_since)
    }

    line = next_line(edit connection, visit.session) else continue
    silent_since = Clock.monotonic()
    connection.idle_timeout = silence_limit
    if not when_allowed(edit connection, () => allowance.try_take(pace, Clock.monotonic())) {
      return
    }

    if not when_allowed(edit connection, () => answer(visit.session, line)) { return }
  }
}

// Tries again after each wait that it's told of. Returns false if the server is stopping.
fn when_allowed(edit connection: listener.Connection, attempt: fn() -> Decision) -> Bool {
  while attempt() is :wait(delay) {
    connection.flush()
    if tasks.sleep(delay) is not :woke { return false }
  }

  true
}

// Returns none if there's something to send first.
fn next_line(edit connection: listener.Connection, session: SessionId) -> Line? {
  connection.mark_idle()  // A shutdown doesn't wait for a connection that is between lines.
  bytes = connection.read_line_or(
    max_line_size,
    harbor.output_signal(session),
    () => shared_state.read(Shared, state => state.has_output(session)),
  ) catch :too_long {
    connection.skip_line()
    return :too_long
  }

  :whole(try bytes)
}

// Obeys the line or refuses it, unless its boat wants it to wait.
fn answer(session: SessionId, line: Line) -> Decision {
  {
    :whole(bytes) = line else fail Refusal.too_long
    parsed = command.parse(bytes)
    shared_state.change(Shared, (state, tx) => {
      decision = state.count_line(session, parsed)
      if decision is :allowed { obey(edit state, edit tx, session, parsed) }
      decision
    })
  } catch refusal {
    refuse(session, refusal)
    :allowed
  }
}

fn obey(edit state: Harbor, edit tx: Tx, session: SessionId, parsed: Command) {
  // Another connection may have taken this one's place since its outbox was last looked at.
  if state.is_closing(session) { return }

  match parsed {
    :nothing => {}
    :help => state.tell(edit tx, session, manual.help)
    :rules => state.tell(edit tx, session, manual.rules)
    :quit => state.dismiss(edit tx, session, "Farewell.\n")
    :join(boat, name) => state.join(edit tx, session, boat, name)
    :rejoin(boat, ticket) => state.rejoin(edit tx, session, boat, ticket)
    :aboard(request) => state.request(edit tx, session, request)
  }
}

fn refuse(session: SessionId, refusal: Refusal) {
  text = "! {refusal.message()}\n"
  shared_state.change(Shared, (state, tx) => {
    if refusal is :bad_ticket {
      state.dismiss(edit tx, session, text)
    } else {
      state.tell(edit tx, session, text)
    }
  })
}

// The listener calls this whenever a connection ends, unless handle_connection returned normally.
pub fn send_goodbye(socket: net.Conn, reason: listener.EndReason) {
  match reason {
    :full => _ = Net.write(socket, "The server is full. Try again later.\n")
    :draining => _ = Net.write(socket, "The server is shutting down.\n")
    :idle => _ = Net.write(socket, "You have been silent for too long. Farewell.\n")
    :too_long | :stopped(_) | :closed | :aborted => {}
  }
}
