// How many people a region could lose without losing a seat.
import ./allocation { Allocation }
import ./census { Census, ChamberSize, Population, max_population }
import ./comparison { defends_against, keeps_what_it_defends, more_people_never_hurt }
import ./halving { agrees, fewest_that_tip }
import ./method { bids_are_ranked, people_count }
import ./quota { Rate, fair_rate, scaled_quota }
import ./room { has_room, room_gives_seats, room_stays, seats_alongside, seats_need_room }
import ./threshold { guess_population }

part proofs/spare

// Returns the most people that the region could lose and still be sure of as many seats, if no
// other region changed. It's none if one person left would do.
pub fn people_spare(census: Census, made: Allocation, size: ChamberSize, region: Size) -> Size? {
  proved require made.is_for(census, size), made.open == 0, region < census.regions.size
  claim never panics
  claim terminates
  claim is_spare(result, census, made, size, region)

  if made.shares[region].seats == census.regions[region].minimum { return none }

  proof can_lose_nobody(census, made, size, region)
  most = census.regions[region].population - 1
  too_many = fewest_that_tip(
    most,
    tried => guess_too_many(census, made, size, region, tried),
    people => not would_keep(census, made, size, region, people),
  )

  // The search ends between two tries, whose claims say the rest.
  spec harmless = if too_many is some(people) { people - 1 } else { most }
  prove harmless == 0 or would_keep(census, made, size, region, harmless)
  prove can_lose(census, made, size, region, harmless)
  prove if too_many is some(people) {
    not would_keep(census, made, size, region, people)
      and cannot_lose(census, made, size, region, people)
  }

  (try too_many) - 1
}

// Guesses the fewest people whose loss would cost the region a seat, after `tried` fewer were the
// last to be tried. Under a divisor method each try is quick, so halving will do.
fn guess_too_many(
  census: Census,
  made: Allocation,
  size: ChamberSize,
  region: Size,
  tried: Size,
) -> Int? {
  proved require made.is_for(census, size), region < census.regions.size
  proved require made.shares[region].seats > 0, tried < census.regions[region].population
  claim never panics
  claim terminates

  if made.contest.method is not :remainders { return none }
  near = census.with_fewer_people(region, tried)
  needed = guess_population(near, size, region, made.shares[region].seats)
  census.regions[region].population - needed + 1
}

// It can lose just so many people and no more, or if that's none, all but one.
pub spec fn is_spare(
  spare: Size?,
  census: Census,
  made: Allocation,
  size: ChamberSize,
  region: Size,
) -> Bool {
  region < census.regions.size and match spare {
    some(people) => people + 1 < census.regions[region].population
      and can_lose(census, made, size, region, people)
      and cannot_lose(census, made, size, region, people + 1)
    none => can_lose(census, made, size, region, census.regions[region].population - 1)
  }
}

// With at most so many fewer people, and no other change, the region would be sure of its seats.
pub spec fn can_lose(
  census: Census,
  made: Allocation,
  size: ChamberSize,
  region: Size,
  people: Int,
) -> Bool {
  region < census.regions.size and made.is_for(census, size) and every shrunk: Census {
    every again: Allocation {
      if is_rerun_with_fewer(again, shrunk, made, census, size, region)
          and shrunk.population >= census.population - people {
        again.shares[region].seats >= made.shares[region].seats
      }
    }
  }
}

// With at least so many fewer, it wouldn't.
pub spec fn cannot_lose(
  census: Census,
  made: Allocation,
  size: ChamberSize,
  region: Size,
  people: Int,
) -> Bool {
  region < census.regions.size and made.is_for(census, size) and every shrunk: Census {
    every again: Allocation {
      if is_rerun_with_fewer(again, shrunk, made, census, size, region)
          and shrunk.population <= census.population - people {
        again.shares[region].seats < made.shares[region].seats
      }
    }
  }
}

// `again` is the same chamber by the same method, after only this region has shrunk.
pub spec fn is_rerun_with_fewer(
  again: Allocation,
  shrunk: Census,
  made: Allocation,
  census: Census,
  size: ChamberSize,
  region: Size,
) -> Bool {
  census.has_grown_from(shrunk, region)
    and again.is_for(shrunk, size)
    and again.contest.method == made.contest.method
}

// Whether the region would still be sure of its seats with so many fewer people.
fn would_keep(
  census: Census,
  made: Allocation,
  size: ChamberSize,
  region: Size,
  people: Size,
) -> Bool {
  proved require made.is_for(census, size), made.open == 0, region < census.regions.size
  proved require people < census.regions[region].population
  proved require made.shares[region].seats > census.regions[region].minimum
  claim never panics
  claim terminates
  claim if result {
    can_lose(census, made, size, region, people)
  } else {
    cannot_lose(census, made, size, region, people)
  }

  held = made.shares[region].seats
  if made.contest.method is :remainders {
    // Fewer people in one region change every quota.
    shrunk = census.with_fewer_people(region, people)
    rate = fair_rate(shrunk, size)
    own = shrunk.regions[region]
    proof room_decides(census, made, size, region, shrunk, rate)
    return shrunk.regions.sum(other => i128(seats_alongside(other, own, held, rate))) <= size
  }

  // No other bid changes, so its last one only has to beat those that lost.
  proof staying_ahead_decides(census, made, size, region, people)
  left = census.regions[region].population - people
  bid = made.contest.method.bid(made.contest.rate, left, held - 1)
  for rival, other in census.regions {
    if rival != region and not bid.beats(made.contest.bid(other, made.shares[rival].seats)) {
      return false
    }
  }

  true
}
