// How many people a region could lose without losing a seat.
import ./allocation { Allocation }
import ./census { Census, ChamberSize }
import ./quota { fair_rate }
import ./shortfall { next_try, seats_alongside }
import ./threshold { guess_population, max_guesses }

// Returns the most people that the region could lose and still be sure of as many seats, if no
// other region changed. It's none if one person left would do.
pub fn people_spare(census: Census, made: Allocation, size: ChamberSize, region: Size) -> Size? {
  proved require made.is_for(census, size), made.open == 0, region < census.regions.size

  population = census.regions[region].population
  held = made.shares[region].seats
  if held == census.regions[region].minimum { return none }

  // `guess` is at the fewest that would cost it a seat.
  var harmless = 0, too_many = Int(population), tried = 0, guess = 0, guesses = 0
  while too_many - harmless > 1 {
    if made.contest.method is :remainders
        and guesses < max_guesses
        and not harmless < guess <= too_many {
      needed = guess_population(census.with_fewer_people(region, tried), size, region, held)
      guess = (population - needed + 1).clamp(0, population)
      guesses += 1
    }

    tried = next_try(guess, harmless, too_many)
    if would_keep(census, made, size, region, tried) { harmless = tried } else { too_many = tried }
  }

  if too_many < population { harmless } else { none }
}

// Whether the region would still be sure of its seats with so many fewer people.
fn would_keep(
  census: Census,
  made: Allocation,
  size: ChamberSize,
  region: Size,
  people: Size,
) -> Bool {
  proved require made.is_for(census, size), made.open == 0, region < census.regions.size
  proved require people < census.regions[region].population
  proved require made.shares[region].seats > census.regions[region].minimum

  held = made.shares[region].seats
  if made.contest.method is :remainders {
    // Fewer people in one region change every quota.
    shrunk = census.with_fewer_people(region, people)
    rate = fair_rate(shrunk, size)
    own = shrunk.regions[region]
    return shrunk.regions.sum(other => i128(seats_alongside(other, own, held, rate))) <= size
  }

  // No other bid changes, so its last one only has to beat those that lost.
  left = census.regions[region].population - people
  bid = made.contest.method.bid(made.contest.rate, left, held - 1)
  for rival, other in census.regions {
    if rival != region and not bid.beats(made.contest.bid(other, made.shares[rival].seats)) {
      return false
    }
  }

  true
}
