// How close a region is to winning a seat, and to losing one.
import ./allocation { Allocation }
import ./census { Census, ChamberSize, max_population }
import ./shortfall { people_short }
import ./spare { people_spare }

// `short` is none if another seat is out of reach, and `spare` if one person left would do.
pub data Margin { short: Size?, spare: Size? }

// Returns none if there's a tie for the last seat.
pub fn margin(census: Census, made: Allocation, size: ChamberSize, region: Size) -> Margin? {
  proved require made.is_for(census, size), region < census.regions.size

  if made.open > 0 { return none }
  Margin {
    short: people_short(census, made, size, region, max_population - census.population),
    spare: people_spare(census, made, size, region),
  }
}
