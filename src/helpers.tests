import ./court { Law, Rank }
import ./crew { Citizen, Crew }
import ./phrase { Phrase, What, Who }

// Citizen 0 is in seat 1, and so on.
pub const in_order: Crew = [
  Citizen { seat: 1 },
  Citizen { seat: 2 },
  Citizen { seat: 3 },
  Citizen { seat: 4 },
  Citizen { seat: 5 },
]

pub fn law(number: Size, rank: Rank, who: Who, what: What) -> Law {
  Law { number, rank, phrase: Phrase { who, what } }
}
