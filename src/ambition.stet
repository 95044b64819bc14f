// What each castaway privately wants, and the glory that a day brings them.
import ./assembly { votes }
import ./court { Law }
import ./crew { Citizen, Crew, Id, differ_only_in_choices }
import ./decree { Decree, choices_change_no_ruling_or_ration }
import ./phrase { What }

// `favorite` is a card that is in each of this player's hands.
pub table Ambition | title: Str  | favorite: What       | wish: Str {
  athlete          | "Athlete"   | :must(:row)          | "2 glory for each day you row"
  martyr           | "Martyr"    | :must(:bail)         | "2 glory for each day you bail"
  angler           | "Angler"    | :must(:fish)         | "3 glory for each day you fish"
  tenor            | "Tenor"     | :must(:sing)         | "3 glory for each day you sing"
  dreamer          | "Dreamer"   | :must(:nap)          | "4 glory for each day you nap"
  glutton          | "Glutton"   | :ration(3)           | "2 glory for each day you're served 2 biscuits or more"
  barrister        | "Barrister" | :must_not(:row)      | "1 glory a day for each law overruled in your case"
  tyrant           | "Tyrant"    | :power(:double_vote) | "3 glory for each day someone has fewer votes than you"
}

pub fn Ambition.glory(self, decree: Decree, id: Id) -> Size {
  judgment = decree.judgments[id]
  match self {
    :athlete => if judgment.requires(:row) { 2 } else { 0 }
    :martyr => if judgment.requires(:bail) { 2 } else { 0 }
    :angler => if judgment.requires(:fish) { 3 } else { 0 }
    :tenor => if judgment.requires(:sing) { 3 } else { 0 }
    :dreamer => if judgment.requires(:nap) { 4 } else { 0 }
    :glutton => if decree.served[id] >= 2 { 2 } else { 0 }
    :barrister => judgment.overruled.size
    :tyrant => if decree.judgments.any(other => votes(other) < votes(judgment)) { 3 } else { 0 }
  }
}

// Whoever volunteers tonight, and for whatever, everyone earns the same glory.
pub proof fn volunteering_earns_no_glory(
  ambition: Ambition,
  id: Id,
  laws: [Law],
  crew: Crew,
  other: Crew,
  tin: Size,
) {
  require differ_only_in_choices(crew, other)
  claim ambition.glory(Decree(laws, crew, tin), id) == ambition.glory(Decree(laws, other, tin), id)

  choices_change_no_ruling_or_ration(laws, crew, other, tin)
}

pub fn score(glory: Size, citizen: Citizen) -> Int { glory + citizen.pocket - citizen.hunger }
