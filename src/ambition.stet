// What each castaway privately wants, and the glory that a day brings them.
import ./assembly { votes }
import ./crew { Citizen, Id }
import ./decree { Decree }
import ./phrase { What }

// `favorite` is a card that is in each of this player's hands.
pub table Ambition | title: Str  | favorite: What       | wish: Str {
  athlete          | "Athlete"   | :must(:row)          | "2 glory for each day you row"
  martyr           | "Martyr"    | :must(:bail)         | "2 glory for each day you bail"
  angler           | "Angler"    | :must(:fish)         | "3 glory for each day you fish"
  tenor            | "Tenor"     | :must(:sing)         | "2 glory for each day you sing"
  dreamer          | "Dreamer"   | :must(:nap)          | "3 glory for each day you nap"
  glutton          | "Glutton"   | :ration(3)           | "1 glory for each biscuit you're served"
  barrister        | "Barrister" | :must_not(:row)      | "1 glory a day for each law overruled in your case"
  tyrant           | "Tyrant"    | :power(:double_vote) | "1 glory a day for each citizen with fewer votes than you"
}

pub fn Ambition.glory(self, decree: Decree, id: Id) -> Size {
  judgment = decree.judgments[id]
  match self {
    :athlete => if judgment.has_duty(:row) { 2 } else { 0 }
    :martyr => if judgment.has_duty(:bail) { 2 } else { 0 }
    :angler => if judgment.has_duty(:fish) { 3 } else { 0 }
    :tenor => if judgment.has_duty(:sing) { 2 } else { 0 }
    :dreamer => if judgment.has_duty(:nap) { 3 } else { 0 }
    :glutton => decree.served[id]
    :barrister => judgment.overruled.size
    :tyrant => decree.judgments.count(other => votes(other) < votes(judgment))
  }
}

pub fn score(glory: Size, citizen: Citizen) -> Int { glory + citizen.pocket - citizen.hunger }
