// The people in one boat, before, during and between their voyages.
part room_clock

import codec
import rate_limit { Bucket, BucketLimit, Decision }
import sha256
import ./chat
import ./command { Name, PlayerName, Request }
import ./crew { Id, crew_size }
import ./refusal { Refusal }
import ./voyage { Post, Voyage }

// How fast lines are taken from one connection, and from one place in a boat.
pub const pace: BucketLimit = BucketLimit { n: 10, per: 1s, burst: 100 }

pub type SessionId = Int

pub data Letter { to: SessionId, text: Text }

// The server's settings, which are the same for every boat.
pub data HouseRules { seed: Int?, phase_time: Duration }

// A member who leaves during a voyage keeps their place, with no session, and can reclaim it with
// their ticket.
data Member { name: PlayerName, ticket: Text, session: SessionId? }

// How a voyage ended, and the tickets of those who were away at the time.
data MissedFinale { text: Text, tickets: List<Text> }

// During a voyage, a member's position in `members` is their citizen's Id.
pub type Room {
  name: Name,
  house_rules: HouseRules,
  members: List<Member> = [],
  allowances: [Bucket; crew_size],  // for each position in `members`, whoever has it
  voyage: Voyage? = none,
  missed_finale: MissedFinale? = none,
  timer: Timer? = none,
  pub readonly deserted_at: MonotonicTime? = none,  // when the last person left a voyage
  mail: List<Letter> = [],
}
  claim @members.size <= crew_size

  // The voyage knows whose secrets are people's.
  claim if @voyage is some(under_way) { under_way.headcount == @members.size }

  // A bot plays for a member exactly while they have no connection.
  claim if @voyage is some(under_way) {
    every id: Id {
      under_way.is_person[id] == (id < @members.size and @members[id].session is not none)
    }
  }

  claim @voyage is not none or every member in @members { member.session is not none }

  // There's no clock at the dock.
  claim @voyage is not none or @timer is none

  // An old ticket is worth nothing once the boat has sailed again.
  claim @voyage is none or @missed_finale is none

  // Only a room with nobody connected counts as deserted.
  claim @deserted_at is none or every member in @members { member.session is none }

  // Whatever happens, the clock keeps the rules in room_clock.stet.
  claim every method except [under_way] {
    if (old self).is_on_the_clock() { @is_on_the_clock() }
  }
  claim every method except [under_way] { @gives_a_new_phase_its_time(old self) }
  claim every method except [under_way] { @keeps_the_time_left(old self) }

pub fn Room.new(name: Name, house_rules: HouseRules) -> Room {
  claim result.is_on_the_clock()

  Room { name, house_rules, allowances: [Bucket.full(pace, Clock.monotonic()); crew_size] }
}

// Nobody is here, and nobody has a voyage to come back to.
pub fn Room.is_empty(self) -> Bool { @members.is_empty() }

// Returns what the members have yet to be sent, oldest first.
pub fn Room.take_mail(edit self) -> List<Letter> { replace(edit @mail, []) }

// Whom a line is from.
pub type Sender = newcomer | ticket_holder(Text) | member(SessionId)

// Counts a line against the place that its sender has, or is asking for. The allowance stays with
// the place, so a new connection doesn't let anyone flood the others off the boat.
pub fn Room.count_line(edit self, sender: Sender) -> Decision {
  place = match sender {
    :newcomer => Id.of(@members.size)
    :ticket_holder(ticket) => @id_for_ticket(ticket)
    :member(session) => @id_of(session)
  }

  // Someone who can't have a place is about to be refused, and only they will hear of it.
  id = place else return :allowed
  @allowances[id].try_take(pace, Clock.monotonic())
}

pub fn Room.join(edit self, session: SessionId, name: PlayerName) fails Refusal {
  // The others only hear who's aboard, so they aren't sent the ticket.
  claim every letter in @mail {
    (old @mail).has(letter) or letter.to == session or letter.text == @arrival(name)
  }

  if @voyage is not none { fail Refusal.already_sailed }
  if @members.size >= crew_size { fail Refusal.boat_full }
  if @members.any(member => member.name.equals_no_case_ascii(name)) { fail Refusal.name_taken }

  ticket = codec.hex(Random.bytes(16))
  @members.push(Member { name, ticket, session })
  @deserted_at = none
  @tell_everyone(@arrival(name))
  @tell(session, "If you're cut off at sea, come back with: rejoin {@name} {ticket}\n")
  @tell(session, "> Type \"start\" when everyone is here. Bots take the empty seats.\n")
}

fn Room.arrival(self, name: Name) -> Text {
  "{name} climbs into the boat {@name}. Aboard: {@names().join(", ")}.\n"
}

// What a ticket got its holder. `replaced` is the session that had their place until now, whose
// connection may have died unnoticed.
pub type Comeback = aboard(replaced: SessionId?) | too_late

pub fn Room.rejoin(edit self, session: SessionId, ticket: Str) -> Comeback fails Refusal {
  // A place goes only to whoever has its ticket.
  claim (succeeds and result is :aboard(_)) == (old @members).any(member => member.ticket == ticket)
  claim before Voyage.welcome_back(_, id) {
    id < (old @members).size and (old @members)[id].ticket == ticket
  }

  // They then have it, even if their return ends the voyage.
  claim if succeeds and result is :aboard(_) {
    @members.any(member => member.ticket == ticket and member.session == session)
  }

  // Any other ticket is refused, unless its holder missed the finale. They only get mail.
  claim if succeeds and result is :too_late {
    old @missed_finale is some(finale)
      and finale.tickets.any(each => each == ticket)
      and identical(self, Room { ..old self, mail: @mail })
  }

  id = @id_for_ticket(ticket) else {
    finale = @finale_missed_by(ticket) else fail Refusal.bad_ticket
    @tell(session, "{finale}> That voyage is over. Type \"join BOAT NAME\" to climb in.\n")
    return :too_late
  }

  replaced = replace(edit @members[id].session, session)
  @deserted_at = none
  if edit @voyage is some(under_way) { under_way.welcome_back(id) }
  @tell_everyone("{@members[id].name} is back.\n")
  @follow_voyage()
  @set_clock(returning: session)
  :aboard(replaced)
}

// Returns the last voyage's finale, if this ticket's holder was away for it.
fn Room.finale_missed_by(self, ticket: Str) -> Text? {
  finale = try @missed_finale
  if finale.tickets.any(each => sha256.constant_time_eq(each, ticket)) { finale.text } else { none }
}

pub fn Room.leave(edit self, session: SessionId) {
  id = @id_of(session)
  name = @members[id].name
  if edit @voyage is some(under_way) {
    @members[id].session = none
    under_way.hand_to_bot(id)
    if @members.all(member => member.session is none) { @deserted_at = Clock.monotonic() }
    @tell_everyone("{name} stares out to sea. A bot takes over.\n")
    @follow_voyage()
    @set_clock()
  } else {
    _ = @members.remove(id)
    @tell_everyone("{name} swims off.\n")
  }
}

pub fn Room.request(edit self, session: SessionId, request: Request) fails Refusal {
  // A move is made for the member who sent it, and is the one that they asked for.
  claim before Voyage.play(voyage, mover, move) {
    (old self).is_session_of(mover, session) and match request {
      :play(asked) => move == asked
      :offer(name, price) =>
        move is :offer(to, paid) and paid == price and voyage.citizen_named(name) == to
      else => false
    }
  }

  claim if succeeds and request is :play(_) | :offer(_, _) { Voyage.play returned _ }

  // Whoever knew the seed would know every secret, so it's random unless the server was given one.
  claim before Voyage.new(_, seed) {
    if (old @house_rules).seed is some(given) {
      seed == given
    } else {
      any Random.below(limit) returned drawn { seed == drawn and limit == Int.max_value() }
    }
  }

  // Someone who asks to look is shown their own view, and nobody else is sent anything.
  claim before Voyage.show(_, viewer, _) { (old self).is_session_of(viewer, session) }
  claim request is :show(_) or Voyage.show never called
  claim if request is :show(_) {
    @mail.size <= (old @mail).size + 1
      and identical(self, Room { ..old self, mail: @mail })
      and every letter in @mail { letter.to == session or (old @mail).has(letter) }
  }

  id = @id_of(session)
  match request {
    :say(words) => @tell_everyone("{chat.lines(@members[id].name, words).join("\n")}\n")
    :start => {
      if @voyage is not none { fail Refusal.already_sailed }
      @missed_finale = none
      @voyage = Voyage(@names(), @house_rules.seed else Random.below(Int.max_value()))
    }
    :show(view) => {
      @tell(session, @under_way().show(id, view))
      return
    }
    :play(move) => @under_way().play(id, move)
    :offer(name, price) => {
      to = @under_way().citizen_named(name) else fail Refusal.no_such_citizen
      @under_way().play(id, :offer(to, price))
    }
  }

  @follow_voyage()
  @set_clock()
}

fn Room.under_way(self) -> edit Voyage fails Refusal { @voyage else fail Refusal.not_sailing }

// Passes on what the voyage has to say, and then goes back to the dock if it's over.
fn Room.follow_voyage(edit self) {
  claim @timer == old @timer or @voyage is none

  edit under_way = @voyage else return
  finale = under_way.finale()
  @forward(under_way.take_posts())
  if finale is some(text) { @return_to_dock(text) }
}

// Those who are away lose their places, and are left the finale.
fn Room.return_to_dock(edit self, finale: Str) {
  away = @members.filter(member => member.session is none)
  @voyage = none
  @timer = none
  @missed_finale = MissedFinale { text: finale, tickets: away.map(member => member.ticket) }
  @members.retain(member => member.session is not none)
  @tell_everyone("> Type \"start\" to found another republic.\n")
}

fn Room.forward(edit self, posts: [Post]) {
  // A post goes to the member whom it's for, and to nobody else.
  claim every letter in @mail {
    (old @mail).has(letter)
      or posts.any(post => post.text == letter.text and @is_session_of(post.to, letter.to))
  }

  for post in posts {
    if @members[post.to].session is some(session) { @tell(session, post.text) }
  }
}

fn Room.names(self) -> List<Text> { @members.map(member => Text(member.name)) }

spec fn Room.is_session_of(self, id: Id, session: SessionId) -> Bool {
  id < @members.size and @members[id].session == session
}

fn Room.id_of(self, session: SessionId) -> Id {
  @members.find_where(member => member.session == session)
    else panic("the harbor only passes on the sessions of this room's members")
}

fn Room.id_for_ticket(self, ticket: Str) -> Id? {
  try @members.find_where(member => sha256.constant_time_eq(member.ticket, ticket))
}

fn Room.tell_everyone(edit self, text: Str) {
  for session in @members.filter_map(member => member.session) { @tell(session, text) }
}

fn Room.tell(edit self, session: SessionId, text: Str) { @mail.push(Letter { to: session, text }) }
