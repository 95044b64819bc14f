// The facts about the castaways that a decree can depend on. All of them are public.
import ./phrase { Chore }

pub const crew_size = 5

// A citizen keeps one Id for the whole voyage, whatever their seat.
pub type Id = Int where 0 <= it < crew_size

// Seat 1 is the bow and seat 5 is the stern, so "behind" means a higher number.
pub type Seat = Int where 1 <= it <= crew_size

pub data Citizen {
  seat: Seat,
  hunger: Size = 0,
  pocket: Size = 0,
  rowed_yesterday: Bool = false,
  volunteers_to: Chore? = none,  // tonight, unless a law is in the way by then
}

pub type Crew = [Citizen; crew_size]

pub const everyone: [Id; crew_size] = [0, 1, 2, 3, 4]

// Makes an array that's indexed by Id.
pub fn for_each_citizen<T>(make: fn(Id) -> T) -> [T; crew_size] {
  [make(0), make(1), make(2), make(3), make(4)]
}

// Returns the citizen with the highest score. A tie goes to the one nearest the bow.
pub fn foremost(crew: Crew, score: fn(Citizen) -> Int) -> Id {
  everyone.max_by(id => (score(crew[id]), -crew[id].seat)) else panic("a crew isn't empty")
}

pub fn bow_to_stern(crew: Crew) -> List<Id> { everyone.sorted_by(id => crew[id].seat) }

pub spec fn differ_only_in_choices(one: Crew, other: Crew) -> Bool {
  every id: Id {
    other[id] == Citizen { ..one[id], volunteers_to: other[id].volunteers_to }
  }
}
