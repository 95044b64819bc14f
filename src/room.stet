// The people in one boat, and what each of them is told.
import ./command { Name }
import ./refusal { Refusal }

const max_members = 5

pub type SessionId = Int

pub data Letter { to: SessionId, text: Text }

data Member { name: Name, session: SessionId }

pub type Room { name: Name, members: List<Member> = [], mail: List<Letter> = [] }

pub fn Room.new(name: Name) -> Room { Room { name } }

pub fn Room.is_empty(self) -> Bool { @members.is_empty() }

// Returns what the members have yet to be sent, oldest first.
pub fn Room.take_mail(edit self) -> List<Letter> { replace(edit @mail, []) }

pub fn Room.join(edit self, session: SessionId, name: Name) fails Refusal {
  if @members.size >= max_members { fail Refusal.boat_full }
  if @members.any(member => member.name.equals_no_case_ascii(name)) { fail Refusal.name_taken }

  @members.push(Member { name, session })
  names = @members.map(member => Text(member.name)).join(", ")
  @tell_everyone("{name} climbs into the boat {@name}. Aboard: {names}.\n")
}

pub fn Room.leave(edit self, session: SessionId) {
  member = @members.remove(@member_at(session))
  @tell_everyone("{member.name} swims off.\n")
}

pub fn Room.say(edit self, session: SessionId, words: Str) {
  @tell_everyone("{@members[@member_at(session)].name} says: {words}\n")
}

fn Room.member_at(self, session: SessionId) -> Size {
  @members.find_where(member => member.session == session)
    else panic("the harbor only passes on the sessions of this room's members")
}

fn Room.tell_everyone(edit self, text: Str) {
  for member in @members { @mail.push(Letter { to: member.session, text }) }
}
