// The boat and its crew, and what a day under the laws does to them.
import ./court { Law }
import ./crew { Citizen, Crew, Id, Seat, differ_only_in_choices, everyone, for_each_citizen }
import ./decree { Decree }
import ./phrase { Chore, Duty }

pub const last_day = 15
pub const sinks_at = 15  // buckets of water
pub const faint_at = 6   // hunger

const miles_to_land = 50
const first_tin = 40
const first_pocket = 2

pub table Weather | words: Str                                   | water: Size | miles: Size | extra_catch: Size {
  calm            | "Calm."                                      | 0           | 0           | 0
  squall          | "A squall! 3 more buckets come in today."    | 3           | 0           | 0
  breeze          | "A following breeze adds 2 miles today."     | 0           | 2           | 0
  flotsam         | "Flotsam! Each fisher nets 3 more biscuits." | 0           | 0           | 3
}

pub type Fate = landfall | sunk | lost_at_sea

pub type Boat {
  pub readonly crew: Crew,
  pub readonly day: Size = 1,
  pub readonly weather: Weather = :calm,
  pub readonly water: Size = 0,
  pub readonly miles_left: Size = miles_to_land,
  pub readonly tin: Size = first_tin,
  loaded: Size,  // every biscuit that has come aboard
  eaten: Size = 0,
}
  // No biscuit appears or vanishes.
  claim @tin + @crew.sum(citizen => citizen.pocket) + @eaten == @loaded
  // Nobody shares a seat.
  claim every a: Id {
    every b: Id { a == b or @crew[a].seat != @crew[b].seat }
  }

// What happened in one day. `crew` is as it was when the decree was made.
pub data Day { crew: Crew, decree: Decree, miles: Size, leaked: Size, bailed: Size, caught: Size }

pub fn Boat.new() -> Boat {
  crew = for_each_citizen(id => Citizen { seat: id + 1, pocket: first_pocket })
  Boat { crew, loaded: first_tin + crew.size * first_pocket }
}

pub fn Boat.leak(self) -> Size { 3 + @day / 4 + @weather.water }

// Those who reach land as the boat fills can wade ashore.
pub fn Boat.fate(self) -> Fate? {
  if @miles_left == 0 { return :landfall }
  if @water >= sinks_at { return :sunk }
  if @day > last_day { :lost_at_sea } else { none }
}

pub fn Boat.live_day(edit self, laws: [Law], tomorrow: Weather) -> Day {
  claim result.decree == Decree(laws, old @crew, old @tin)

  // Only what the boat held in the morning is handed out, and it comes out of the tin.
  claim result.decree.served.sum() <= old @tin
  claim @tin == old @tin - result.decree.served.sum() + result.caught
  claim every id: Id { @crew[id].seat == (old @crew)[id].seat }
  claim every id: Id {
    has_had_supper(result.decree, id, (old @crew)[id], @crew[id])
  }

  // A volunteer's choice is for one night, and their rowing is remembered like any other.
  claim every id: Id {
    @crew[id].volunteers_to is none
      and @crew[id].rowed_yesterday == result.decree.is_doing(id, :row)
  }

  // Biscuits only come aboard when someone fishes.
  claim (result.caught > 0) == everyone.any(id => result.decree.is_doing(id, :fish))

  decree = Decree(laws, @crew, @tin)
  has_song = decree.judgments.any(judgment => judgment.requires(:sing))
  day = Day {
    crew: @crew,
    decree,
    miles: work(@crew, decree, :row, if has_song { 3 } else { 2 }) + @weather.miles,
    leaked: @leak(),
    bailed: min(work(@crew, decree, :bail, 3), @water + @leak()),
    caught: work(@crew, decree, :fish, 4 + @weather.extra_catch),
  }

  for id in everyone {
    served = decree.served[id]
    edit citizen = @crew[id]
    appetite = citizen.hunger + effort(decree, id)
    meal = min(served, appetite)
    citizen.hunger = appetite - meal
    citizen.pocket += served - meal
    citizen.rowed_yesterday = decree.is_doing(id, :row)
    citizen.volunteers_to = none
    @eaten += meal
    @tin -= served
  }

  @tin += day.caught
  @loaded += day.caught
  @water = @water + day.leaked - day.bailed
  @miles_left -= min(day.miles, @miles_left)
  @day += 1
  @weather = tomorrow
  day
}

// Each biscuit that's served either takes away one hunger, or is pocketed once there's none left.
pub spec fn has_had_supper(decree: Decree, id: Id, before: Citizen, after: Citizen) -> Bool {
  pocketed = after.pocket - before.pocket
  eaten = before.hunger + effort(decree, id) - after.hunger
  pocketed >= 0
    and eaten >= 0
    and pocketed + eaten == decree.served[id]
    and (pocketed == 0 or after.hunger == 0)
}

// Returns how today would end under these laws, and leaves this boat alone.
pub fn Boat.foresee(self, laws: [Law]) -> (Boat, Day) {
  var later = copy self
  day = later.live_day(laws, :calm)
  (later, day)
}

// Adds up what everyone with this duty gets done. A citizen who's faint only manages 1.
fn work(crew: Crew, decree: Decree, duty: Duty, each: Size) -> Size {
  everyone.sum(id => {
    if not decree.is_doing(id, duty) { 0 } else if crew[id].hunger >= faint_at { 1 } else { each }
  })
}

// Returns how much hungrier the day makes a citizen.
fn effort(decree: Decree, id: Id) -> Size {
  if decree.is_doing(id, :nap) { return 0 }
  if decree.is_doing(id, :row) or decree.is_doing(id, :bail) { 2 } else { 1 }
}

pub fn Boat.volunteer(edit self, id: Id, choice: Chore?) { @crew[id].volunteers_to = choice }

pub spec fn Boat.differs_only_in_choices(self, other: Boat) -> Bool {
  (@day, @weather, @water, @miles_left, @tin, @loaded, @eaten)
      == (
        other.day,
        other.weather,
        other.water,
        other.miles_left,
        other.tin,
        other.loaded,
        other.eaten,
      )
    and differ_only_in_choices(@crew, other.crew)
}

pub fn Boat.swap_seats(edit self, payer: Id, payee: Id, price: Size) {
  require payer != payee and price <= @crew[payer].pocket
  claim @crew[payer].seat == (old @crew)[payee].seat
    and @crew[payee].seat == (old @crew)[payer].seat
  claim @crew[payer].pocket == (old @crew)[payer].pocket - price
  claim @crew[payee].pocket == (old @crew)[payee].pocket + price
  claim every id: Id { id == payer or id == payee or @crew[id] == (old @crew)[id] }

  seat: Seat = @crew[payer].seat
  @crew[payer].seat = @crew[payee].seat
  @crew[payee].seat = seat
  @crew[payer].pocket -= price
  @crew[payee].pocket += price
}

pub fn Boat.eat_from_pocket(edit self, id: Id) {
  require @crew[id].pocket > 0 and @crew[id].hunger > 0

  @crew[id].pocket -= 1
  @crew[id].hunger -= 1
  @eaten += 1
}
