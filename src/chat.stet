// Words a player's chat for the boat. If a terminal had to wrap it, the player could choose what
// begins a line, and so pass their words off as the server's.
import ./command { Name }

const max_line_size = 79

// Returns the lines without their endings. `words` has no spaces at either end.
pub fn lines(speaker: Name, words: Str) -> List<Text> {
  claim every line in result { line.size <= 79 and line.starts_with("{speaker} says: ") }
  claim result.is_empty() == words.is_empty()

  lead = "{speaker} says: "
  var broken = List<Text>(), rest = words
  while not rest.is_empty() {
    part = first_part(rest, max_line_size - lead.size)
    broken.push(lead + part)
    rest = rest[part.size..].trim_start()
  }

  broken
}

// Returns as many whole words as fit, or else as many whole characters.
fn first_part(words: Str, width: Int) -> Str {
  if words.size <= width { return words }

  // A space just past the limit still lets all that's before it fit.
  space = words.bytes[..width + 1].find_last(' ') else return words.first_bytes(width)
  words[..space].trim_end()
}
