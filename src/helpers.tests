// What the tests of several modules share.
import ./court { Law, Rank }
import ./crew { Citizen, Crew, crew_size }
import ./game { Game }
import ./phrase { Phrase, What, Who }
import ./republic { Republic }

pub const citizens: [Text; crew_size] = ["Ann", "Bob", "Cat", "Dan", "Eve"]

pub fn new_game(seed: Int = 1) -> Game { Game(citizens, seed) }

pub fn new_republic() -> Republic { Republic { names: citizens } }

// Returns the ticket in the server's reply to someone who has joined this boat.
pub fn ticket_in(reply: Str, boat: Str) -> Text {
  rest = reply.cut_text("come back with: rejoin {boat} ").1 else panic("no ticket was given")
  rest.lines()[0]
}

// Citizen 0 is in seat 1, and so on.
pub const in_order: Crew = [
  Citizen { seat: 1 },
  Citizen { seat: 2 },
  Citizen { seat: 3 },
  Citizen { seat: 4 },
  Citizen { seat: 5 },
]

pub fn law(number: Size, rank: Rank, who: Who, what: What) -> Law {
  Law { number, rank, phrase: Phrase { who, what } }
}
