// Censuses for tests.
import ./census { Census, Region, Seats }

// Names the regions A, B, C and so on. Those past the end of `minimums` have none.
pub fn census_of(populations: [Int], minimums: [Int] = []) -> Census {
  regions = List.filled_by(populations.size, i => Region {
    name: "{Char(u8(65 + i))}",
    population: populations[i],
    minimum: minimums.get(i) else 0,
  })

  Census.of(regions) else panic("that isn't a census")
}

// Those past the end of `seats` hold none.
pub fn with_present(census: Census, seats: [Int]) -> Census {
  regions = List.filled_by(census.regions.size, i => Region {
    ..census.regions[i],
    present: Seats(seats.get(i) else 0),
  })

  Census.of(regions) else panic("it has the same people")
}

// Populations this small often tie.
type SmallPopulation = Int where 1 <= it <= 12
type SmallMinimum = Int where 0 <= it <= 3
pub type SmallRows = List<(SmallPopulation, SmallMinimum)> where 1 <= it.size <= 6

pub fn small_census(rows: SmallRows) -> Census {
  census_of(rows.map(row => Int(row.0)), rows.map(row => Int(row.1)))
}

// Round populations that would often tie, each with a few more people. So several regions miss the
// same seat, some of them by more than 1/500 of a seat and some by less.
type Round = Int where 1 <= it <= 5
type Extra = Int where 0 <= it <= 30
pub type CloseRows = List<(Round, SmallMinimum, Extra)> where 3 <= it.size <= 6

pub fn close_census(rows: CloseRows) -> Census {
  census_of(rows.map(row => row.0 * 6000 + row.2), rows.map(row => Int(row.1)))
}
