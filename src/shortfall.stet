// How many more people a region would need for another seat.
import ./allocation { Allocation, allocate }
import ./census { Census, ChamberSize, max_population }
import ./comparison { more_people_never_hurt }
import ./last_seat { runner_up }

part proofs/shortfall

// A miss is near if it's by no more than one in this many of the people per seat.
pub const near_miss_ratio = 500

// `people` is the fewest more that would make the region sure of another seat, if no other region
// changed. It's none if no number that the census has room for would do, as against a bid that
// divides by zero.
pub data Miss { region: Size, people: Int? }

// Returns how far the runner-up fell short.
pub fn runner_up_miss(census: Census, made: Allocation, size: ChamberSize) -> Miss? {
  proved require made.is_for(census, size)
  claim never panics
  claim terminates
  claim result?.region == runner_up(census, made)

  // So many more people would do, and no fewer.
  claim if result is some(miss) {
    match miss.people {
      some(short) => 1 <= short <= max_population - census.population
        and is_enough(census, made, size, miss.region, short)
        and is_too_few(census, made, size, miss.region, short - 1)
      none => is_too_few(census, made, size, miss.region, max_population - census.population)
    }
  }

  region = try runner_up(census, made)
  proof none_is_too_few(census, made, size, region)
  room = max_population - census.population

  var too_few = 0, enough = min(near_miss_limit(census, size) + 1, room)
  while not would_gain(census, made, size, region, enough) {
    invariant 0 <= too_few <= enough <= room and (enough > 0 or room == 0)
    invariant is_too_few(census, made, size, region, too_few)
    decreases room - enough

    if enough == room { return Miss { region, people: none } }
    (too_few, enough) = (enough, min(enough * 8, room))
  }

  while enough - too_few > 1 {
    invariant 0 <= too_few < enough <= room

    // The answer is above `too_few`, and no more than `enough`.
    invariant is_too_few(census, made, size, region, too_few)
    invariant is_enough(census, made, size, region, enough)

    middle = (too_few + enough) / 2
    if would_gain(census, made, size, region, middle) { enough = middle } else { too_few = middle }
  }

  Miss { region, people: enough }
}

// With at least so many more people, and no other change, the region would be sure of another seat.
pub spec fn is_enough(
  census: Census,
  made: Allocation,
  size: ChamberSize,
  region: Size,
  people: Int,
) -> Bool {
  region < census.regions.size and made.is_for(census, size) and every grown: Census {
    every again: Allocation {
      if is_rerun(again, grown, made, census, size, region)
          and grown.population >= census.population + people {
        again.shares[region].seats > made.shares[region].seats
      }
    }
  }
}

// With at most so many more people, it wouldn't.
pub spec fn is_too_few(
  census: Census,
  made: Allocation,
  size: ChamberSize,
  region: Size,
  people: Int,
) -> Bool {
  region < census.regions.size and made.is_for(census, size) and every grown: Census {
    every again: Allocation {
      if is_rerun(again, grown, made, census, size, region)
          and grown.population <= census.population + people {
        again.shares[region].seats <= made.shares[region].seats
      }
    }
  }
}

// `again` is the same chamber by the same method, after only this region has grown.
pub spec fn is_rerun(
  again: Allocation,
  grown: Census,
  made: Allocation,
  census: Census,
  size: ChamberSize,
  region: Size,
) -> Bool {
  grown.has_grown_from(census, region)
    and again.is_for(grown, size)
    and again.contest.method == made.contest.method
}

// This is quicker than finding how many people short the runner-up is.
pub fn is_near_miss(census: Census, made: Allocation, size: ChamberSize) -> Bool {
  proved require made.is_for(census, size)
  claim never panics
  claim terminates
  claim result == (runner_up_miss(census, made, size) is some(miss) and miss.is_near(census, size))

  region = runner_up(census, made) else return false
  people = min(near_miss_limit(census, size), max_population - census.population)
  would_gain(census, made, size, region, people)
}

pub fn Miss.is_near(self, census: Census, size: ChamberSize) -> Bool {
  claim result == (@people is some(people) and people * 500 * size <= census.population)

  @people is some(people) and people <= near_miss_limit(census, size)
}

fn near_miss_limit(census: Census, size: ChamberSize) -> Int {
  census.population / (near_miss_ratio * size)
}

// Under largest remainders, more people in one region change every quota, so it's all done again.
fn would_gain(
  census: Census,
  made: Allocation,
  size: ChamberSize,
  region: Size,
  people: Size,
) -> Bool {
  proved require made.is_for(census, size), region < census.regions.size
  proved require census.population + people <= max_population
  claim never panics
  claim terminates
  claim result == is_enough(census, made, size, region, people)
  claim result != is_too_few(census, made, size, region, people)

  grown = census.with_more_people(region, people) else panic("the census has room for them")
  again = allocate(grown, made.contest.method, size) else panic("the minimums haven't changed")
  proof decides_others(census, made, size, region, grown, again)
  again.shares[region].seats > made.shares[region].seats
}
