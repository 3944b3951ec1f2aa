// Censuses for tests, and their seats.
import ./allocation { Allocation, allocate }
import ./census { Census, Region, Seats }
import ./method { Method }

// Names the regions A, B, C and so on. Those past the end of `minimums` have none.
pub fn census_of(populations: [Int], minimums: [Int] = []) -> Census {
  regions = List.filled_by(populations.size, i => Region {
    name: "{Char(u8(65 + i))}",
    population: populations[i],
    minimum: minimums.get(i) else 0,
  })

  Census.of(regions) else panic("that isn't a census")
}

// Those past the end of `seats` hold none.
pub fn with_present(census: Census, seats: [Int]) -> Census {
  regions = List.filled_by(census.regions.size, i => Region {
    ..census.regions[i],
    present: Seats(seats.get(i) else 0),
  })

  Census.of(regions) else panic("it has the same people")
}

// The present seats of up to six regions.
type FewSeats = Int where 0 <= it <= 3
pub type Held = [FewSeats; 6]

pub fn kept(census: Census) -> Census {
  census.keeping_present() else panic("it has no present seats")
}

// `change` is added to the region's population, so one that's negative takes people away.
pub fn with_people(census: Census, region: Size, change: Int) -> Census {
  var regions = copy census.regions
  regions[region].population += change
  Census.of(regions) else panic("that's too many people")
}

pub fn allocated(census: Census, method: Method, size: Seats) -> Allocation {
  allocate(census, method, size) else panic("that size is impossible")
}

// How many seats a chamber has beyond those that the minimums take.
pub type ExtraSeats = Int where 1 <= it <= 30

// The same for a smaller chamber, which may have none to award, or be impossible.
pub type FewExtraSeats = Int where -2 <= it <= 12

// Populations this small often tie.
type SmallPopulation = Int where 1 <= it <= 12
type SmallMinimum = Int where 0 <= it <= 3
pub type SmallRows = List<(SmallPopulation, SmallMinimum)> where 1 <= it.size <= 6

pub fn small_census(rows: SmallRows) -> Census {
  census_of(rows.map(row => Int(row.0)), rows.map(row => Int(row.1)))
}

// Round populations that would often tie, each with a few more people. So several regions miss the
// same seat, some of them by more than 1/500 of a seat and some by less.
type Round = Int where 1 <= it <= 5
type Extra = Int where 0 <= it <= 30
pub type CloseRows = List<(Round, SmallMinimum, Extra)> where 3 <= it.size <= 6

pub fn close_census(rows: CloseRows) -> Census {
  census_of(rows.map(row => row.0 * 6000 + row.2), rows.map(row => Int(row.1)))
}

// The model is slow to find near misses, so it's only asked as far as this size.
pub const max_close_size = 16

pub const islands =
  "region,population,present\nHighlands,600000,4\nLowlands,600000,4\nIsles,200000,2\n"

const examples = embed "../examples/"

pub fn example(name: Str) -> Text {
  (_, bytes) = examples.first_where(file => file.0 == name) else panic("there's no such example")
  bytes.utf8() else panic("it's text")
}

// The 2020 states, each with a minimum of 1.
pub fn us_2020() -> Text { example("us-2020.csv") }

// The same, with the seats of 2010 as their present ones.
pub fn house() -> Text { example("house.csv") }
