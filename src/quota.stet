// Quotas: the fractions of seats that the regions would get if seats could be split.
import ./census { Census, Population, Region, Seats }

part proofs/quota

// So many seats for so many people. A region's quota is its population at this rate, or its minimum
// if that's more.
pub data Rate { seats: Seats, people: Population }

// The quota, multiplied by `rate.people` to make it a whole number.
pub spec fn scaled_quota(region: Region, rate: Rate) -> Int {
  max(region.minimum * rate.people, region.population * rate.seats)
}

// Returns the rate at which the quotas add up to `size`.
pub fn fair_rate(census: Census, size: Seats) -> Rate {
  require census.reserved <= size
  claim never panics
  claim terminates
  claim census.regions.sum(region => scaled_quota(region, result)) == size * result.people

  // Raising some regions to their minimums leaves less for the others, which may bring more of them
  // below theirs.
  var rate = Rate { seats: size, people: census.population }
  proof first_rate(census.regions, size, rate)
  loop {
    invariant is_on_the_way(census.regions, size, rate)
    decreases rate.people

    proof minimums_fit(census.regions, rate)
    raised = census.regions.sum(region => seats_set_aside(region, rate))
    sharing = census.regions.sum(region => people_sharing(region, rate))
    if rate.seats == size - raised and rate.people == sharing {
      proof quotas_add_up(census.regions, rate)
      return rate
    }

    next = Rate { seats: size - raised, people: sharing }
    proof next_rate(census.regions, size, rate, next)
    rate = next
  }
}

// Returns the region's quota, rounded down.
pub fn whole_quota(region: Region, rate: Rate) -> Int {
  claim result >= region.minimum
  claim result * rate.people <= scaled_quota(region, rate) < (result + 1) * rate.people

  max(region.minimum, region.population * rate.seats / rate.people)
}

// Only one rate makes the quotas add up, unless the minimums take every seat.
pub proof fn fair_rate_is_unique(regions: [Region], size: Int, a: Rate, b: Rate) {
  require regions.sum(region => region.minimum) < size
  require regions.sum(region => scaled_quota(region, a)) == size * a.people
  require regions.sum(region => scaled_quota(region, b)) == size * b.people
  claim a.seats * b.people == b.seats * a.people

  some_quota_does_not_grow(regions, a, regions, b, size)
  some_quota_does_not_grow(regions, b, regions, a, size)
}

// A larger chamber lowers nobody's quota.
pub proof fn quotas_never_fall(
  regions: [Region],
  smaller: Int,
  was: Rate,
  larger: Int,
  now: Rate,
  i: Size,
) {
  require smaller < larger, i < regions.size
  require regions.sum(region => scaled_quota(region, was)) == smaller * was.people
  require regions.sum(region => scaled_quota(region, now)) == larger * now.people
  claim whole_quota(regions[i], was) <= whole_quota(regions[i], now)

  if now.seats * was.people < was.seats * now.people {
    quotas_grow(regions, now, regions, was, regions.size)
  }

  prove was.seats * now.people <= now.seats * was.people
  prove scaled_quota(regions[i], was) * now.people <= scaled_quota(regions[i], now) * was.people
}

// The same number of seats can't give every region's people more than before.
pub proof fn some_quota_does_not_grow(
  before: [Region],
  was: Rate,
  after: [Region],
  now: Rate,
  size: Int,
) {
  require before.size == after.size,
    every i in 0..after.size { before[i].minimum == after[i].minimum }
  require after.sum(region => region.minimum) < size
  require before.sum(region => scaled_quota(region, was)) == size * was.people
  require after.sum(region => scaled_quota(region, now)) == size * now.people
  claim any i in 0..after.size { not grows(before[i], was, after[i], now) }

  if every i in 0..after.size { grows(before[i], was, after[i], now) } {
    quotas_grow(before, was, after, now, after.size)
  }
}

pub spec fn grows(before: Region, was: Rate, after: Region, now: Rate) -> Bool {
  before.population * was.seats * now.people < after.population * now.seats * was.people
}

fn is_below_minimum(region: Region, rate: Rate) -> Bool {
  region.population * rate.seats < region.minimum * rate.people
}

fn seats_set_aside(region: Region, rate: Rate) -> Int {
  if is_below_minimum(region, rate) { region.minimum } else { 0 }
}

fn people_sharing(region: Region, rate: Rate) -> Int {
  if is_below_minimum(region, rate) { 0 } else { region.population }
}
