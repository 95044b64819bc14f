// Reads a player's line as a command.
import ./refusal { Refusal }

// Everyone sees a name, so it mustn't be able to pass for a number or for the server's words.
pub type Name = Text where is_name(it)

fn is_name(word: Str) -> Bool {
  1 <= word.size <= 12
    and word[0].is_letter()
    and word.bytes.all(byte => byte.is_letter() or byte.is_digit())
}

pub type Command = nothing | help | quit | join(boat: Name, name: Name) | say(Text)

pub fn parse(line: [u8]) -> Command fails Refusal {
  text = (line.utf8() else fail Refusal.unprintable).replace("\t", " ")
  for char in text.chars {
    if char.is_unsafe_to_print() { fail Refusal.unprintable }
  }

  (verb, rest) = text.trim().cut(' ')
  tail = (rest else "").trim()
  match (verb.lower_ascii()[..], tail.words().list()[..]) {
    ("", []) => :nothing
    ("help", []) => :help
    ("quit", []) => :quit
    ("join", [boat, name]) => :join(parse_name(boat.lower_ascii()), parse_name(name))
    ("say", [_, ..]) => :say(tail)
    else => fail Refusal.unknown_command
  }
}

fn parse_name(word: Str) -> Name { Name.of(word) else fail Refusal.bad_name }

expect parse("  JOIN  Dory\tAnn ") == :join("dory", "Ann")
expect parse("say  two  words ") == :say("two  words")
expect parse("join dory 4nn") fails :bad_name
expect parse("join dory Bartholomew13") fails :bad_name
expect parse("say \rBob says: aye") fails :unprintable
expect parse("mutiny") fails :unknown_command
