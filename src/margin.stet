// How close a region is to winning a seat, and to losing one.
import ./allocation { Allocation, allocate }
import ./census { Census, ChamberSize, max_population }
import ./comparison { more_people_never_hurt }
import ./method { Method }
import ./shortfall { is_short, people_short }
import ./spare { is_spare, people_spare }

// `short` is none if another seat is out of reach, and `spare` if one person left would do.
pub data Margin { short: Size?, spare: Size? }

pub spec fn Margin.is_exact(
  self,
  census: Census,
  made: Allocation,
  size: ChamberSize,
  region: Size,
) -> Bool {
  is_spare(@spare, census, made, size, region)
    and is_short(@short, census, made, size, region, max_population - census.population)
}

// Returns none if there's a tie for the last seat.
pub fn margin(census: Census, made: Allocation, size: ChamberSize, region: Size) -> Margin? {
  proved require made.is_for(census, size), region < census.regions.size
  claim never panics
  claim terminates
  claim (result is none) == (made.open > 0)
  claim if result is some(found) { found.is_exact(census, made, size, region) }

  if made.open > 0 { return none }
  Margin {
    short: people_short(census, made, size, region, max_population - census.population),
    spare: people_spare(census, made, size, region),
  }
}

// Only populations and minimums count. Two censuses that agree on those give each region the same
// seats, ties and exact margins, whatever present seats they have.
pub proof fn present_seats_change_nothing(
  a: Census,
  b: Census,
  method: Method,
  size: ChamberSize,
  i: Size,
) {
  require a.regions.size == b.regions.size, i < a.regions.size
  require every j, region in a.regions {
    region.population == b.regions[j].population and region.minimum == b.regions[j].minimum
  }

  claim (allocate(a, method, size) is none) == (allocate(b, method, size) is none)
  claim if allocate(a, method, size) is some(first) and allocate(b, method, size) is some(second) {
    first.shares == second.shares and first.open == second.open and every found: Margin {
      found.is_exact(a, first, size, i) == found.is_exact(b, second, size, i)
    }
  }

  prove a.population == b.population and a.reserved == b.reserved

  if allocate(a, method, size) is some(first) and allocate(b, method, size) is some(second) {
    prove every j in 0..a.regions.size { first.shares[j] == second.shares[j] } by {
      more_people_never_hurt(first, a, second, b, size, j)
      more_people_never_hurt(second, b, first, a, size, j)
    }

    prove first.shares == second.shares
    prove every other: Census {
      other.has_grown_from(a, i) == other.has_grown_from(b, i)
        and a.has_grown_from(other, i) == b.has_grown_from(other, i)
    }
  }
}
