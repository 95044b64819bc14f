// Reads a player's line as a command.
import ./game { Move }
import ./phrase { Chore, Duty }
import ./refusal { Refusal }
import ./voyage { View }

// Everyone sees a name, so it mustn't be able to pass for a number or for the server's words.
pub type Name = Text where is_name(it)

// Reports put these words where a player's name could be.
pub type PlayerName = Name where it.lower_ascii()[..] is not "nobody" | "overruled"

fn is_name(word: Str) -> Bool {
  1 <= word.size <= 12
    and word[0].is_letter()
    and word.bytes.all(byte => byte.is_letter() or byte.is_digit())
}

pub type Command =
  | nothing
  | help
  | rules
  | quit
  | join(boat: Name, name: PlayerName)
  | rejoin(boat: Name, ticket: Text)
  | aboard(Request)

// What only someone in a boat can ask for. An offer names its recipient, whom the voyage looks up.
pub type Request = say(Text) | start | show(View) | play(Move) | offer(to: Name, price: Size)

pub fn parse(line: [u8]) -> Command fails Refusal {
  // A person can only propose from their own cards.
  claim if succeeds { result is not :aboard(:play(:propose_spare(_))) }

  text = (line.utf8() else fail Refusal.unprintable).replace("\t", " ")
  for char in text.chars {
    if char.is_unsafe_to_print() { fail Refusal.unprintable }
  }

  (verb, rest) = text.trim().cut(' ')
  tail = (rest else "").trim()
  match (verb.lower_ascii()[..], tail.words().list()[..]) {
    ("", []) => :nothing
    ("help", []) => :help
    ("rules", []) => :rules
    ("quit", []) => :quit
    ("join", [boat, name]) => :join(parse_name(boat.lower_ascii()), parse_player_name(name))
    ("rejoin", [boat, ticket]) => :rejoin(parse_name(boat.lower_ascii()), ticket)
    ("say", [_, ..]) => :aboard(:say(tail))
    (other, words) => :aboard(parse_request(other, words))
  }
}

fn parse_request(verb: Str, words: [Str]) -> Request fails Refusal {
  match (verb, words) {
    ("start", []) => :start
    ("boat", []) => :show(:boat)
    ("laws", []) => :show(:laws)
    ("hand", []) => :show(:hand)
    ("try", [word, card]) if word.equals_no_case_ascii("amend") =>
      :show(:trial_amendment(parse_number(card)))
    ("try", _) => :show(:trial(words.map(word => parse_number(word))))
    ("propose", _) => :play(:propose(words.map(word => parse_number(word))))
    ("repeal", [law]) => :play(:repeal(parse_number(law.trim_prefix("#"))))
    ("pass", []) => :play(:pass)
    ("aye", []) => :play(:vote(:aye))
    ("nay", []) => :play(:vote(:nay))
    ("abstain", []) => :play(:vote(:abstain))
    ("amend", [card]) => :play(:amend(parse_number(card)))
    ("aye", [number]) => :play(:vote_on_amendment(parse_number(number), :aye))
    ("nay", [number]) => :play(:vote_on_amendment(parse_number(number), :nay))
    ("abstain", [number]) => :play(:vote_on_amendment(parse_number(number), :abstain))
    ("offer", [name]) => :offer(parse_name(name), 0)
    ("offer", [name, price]) => :offer(parse_name(name), parse_number(price))
    ("accept", [offer]) => :play(:accept(parse_number(offer)))
    ("decline" | "withdraw", [offer]) => :play(:cancel(parse_number(offer)))
    ("eat", []) => :play(:eat)
    ("volunteer", _) => :play(:volunteer(parse_choice(words)))
    ("ready", []) => :play(:ready)
    else => fail Refusal.unknown_command
  }
}

fn parse_choice(words: [Str]) -> Chore? {
  [word] = words else fail Refusal.not_a_chore
  if word.equals_no_case_ascii("none") { return none }
  duty = Duty.from_name(word.lower_ascii()) else fail Refusal.not_a_chore
  Chore.of(duty) else fail Refusal.not_a_chore
}

fn parse_number(word: Str) -> Size {
  number = word.to_int() else fail Refusal.bad_number
  Size.of(number) else fail Refusal.bad_number
}

fn parse_name(word: Str) -> Name { Name.of(word) else fail Refusal.bad_name }

fn parse_player_name(word: Str) -> PlayerName {
  PlayerName.of(parse_name(word)) else fail Refusal.reserved_name
}

expect parse("  JOIN  Dory\tAnn ") == :join("dory", "Ann")
expect parse("say  two  words ") == :aboard(:say("two  words"))
expect parse("propose 1 3 7") == :aboard(:play(:propose([1, 3, 7])))
expect parse("repeal #2") == :aboard(:play(:repeal(2)))
expect parse("offer Bob") == :aboard(:offer("Bob", 0))
expect parse("offer Bob -1") fails :bad_number
expect parse("accept 99999999999999999999") fails :bad_number
expect parse("join dory 4nn") fails :bad_name
expect parse("join dory Bartholomew13") fails :bad_name
expect parse("say \rBob says: aye") fails :unprintable
expect parse("mutiny") fails :unknown_command
expect parse("nay") == :aboard(:play(:vote(:nay)))
expect parse("offer Bob 2") == :aboard(:offer("Bob", 2))
expect parse("accept 3") == :aboard(:play(:accept(3)))
expect parse(each("decline 3", "withdraw 3")) == :aboard(:play(:cancel(3)))
expect parse("eat") == :aboard(:play(:eat))
expect parse("boat") == :aboard(:show(:boat))
expect parse("laws") == :aboard(:show(:laws))
expect parse("try 3 7") == :aboard(:show(:trial([3, 7])))
expect parse(each("try amend 3", "TRY Amend 3")) == :aboard(:show(:trial_amendment(3)))
expect parse("amend 3") == :aboard(:play(:amend(3)))
expect parse(each("amend", "amend 3 7", "aye 1 2")) fails :unknown_command
expect parse(each("amend bow", "try amend", "nay please")) fails :bad_number
expect parse("abstain 2") == :aboard(:play(:vote_on_amendment(2, :abstain)))
expect parse(each("volunteer fish", "Volunteer FISH")) == :aboard(:play(:volunteer(:fish)))
expect parse(each("volunteer none", "volunteer None")) == :aboard(:play(:volunteer(none)))

expect parse(
  "volunteer {each("", "nap", "sing", "swim", "row bail", "none row")}"
) fails :not_a_chore

test "no mix of capitals gets a player a reserved name" (is_capital: [Bool; 9]) {
  var name = ""
  for at, byte in each("nobody", "overruled").bytes {
    name.push_char(Char(if is_capital[at] { byte.upper_ascii() } else { byte }))
  }

  expect parse("join dory {name}") fails :reserved_name
  expect parse("join {name} {name}2") == :join(name.lower_ascii(), "{name}2")
}
