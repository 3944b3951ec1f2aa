// Guesses the population at which largest remainders would make a region sure of so many seats.
// Finding it by halving takes dozens of tries, each of which works out every quota, and that's too
// slow for thousands of regions. Nothing relies on a guess being right.
import sorted
import ./census { Census, ChamberSize, Population, Seats, max_population, max_seats }
import ./quota { fair_rate }
import ./room { seats_alongside }

// The region is sure of its seats once it outbids enough rivals to leave room for them (room.stet).
// So this finds the population at which it would pass each rival, and picks out the one that just
// makes room.
//
// The guess is right if, on the way there from the region's population in `near`, no quota crosses
// its minimum and the region doesn't pass two bids of the same rival.
pub fn guess_population(near: Census, size: ChamberSize, region: Size, seats: Int) -> Population {
  require region < near.regions.size, near.reserved <= size, 1 <= seats <= max_seats + 1
  claim never panics
  claim terminates

  rate = fair_rate(near, size)
  own = near.regions[region]

  // Until its quota is up to its minimum, more people change nothing.
  if rate.seats > 0 and own.population * rate.seats < own.minimum * rate.people {
    return (own.minimum * rate.people).ceil_div(rate.seats).clamp(1, max_population)
  }

  taken = near.regions.map(other => seats_alongside(other, own, seats, rate))
  excess = taken.sum(count => i128(count)) - size
  is_short = excess > 0

  // For each rival, the population that would just outbid it for the nearest of its seats. That's
  // the last that it takes alongside if the region is short, and otherwise the next.
  //
  // With a population of p, the region would share `rate.seats` among `others + p` people. It
  // outbids the rival if its quota is ahead by more than the `lead` in seats that it already holds:
  //
  //     (p - rival.population) * rate.seats / (others + p) > lead
  //     p > (rival.population * rate.seats + lead * others) / (rate.seats - lead)
  //
  // No population is enough if the lead is all of `rate.seats`.
  others = max(rate.people - own.population, 0)
  var thresholds = List<Int>()
  for i, rival in near.regions {
    held = Seats.of(taken[i] - Int(is_short)) else continue
    lead = seats - 1 - held
    if i == region or held < rival.minimum or lead >= rate.seats { continue }
    thresholds.push((rival.population * rate.seats + lead * others) / (rate.seats - lead) + 1)
  }

  if thresholds.is_empty() { return own.population }

  // Each rival that it passes frees a seat, and each that it falls behind takes one. So it has to
  // rise past the lowest `excess` thresholds, or can fall below as many of the highest as there are
  // seats left over.
  rank = if is_short { excess - 1 } else { thresholds.size - 1 + excess }
  at = Int(rank.clamp(0, thresholds.size - 1))
  sorted.select_nth(edit thresholds, at, (a, b) => a < b)
  thresholds[at].clamp(1, max_population)
}
