// How many more people a region would need for another seat.
import ./allocation { Allocation, Share }
import ./award { Contest }
import ./census { Census, ChamberSize, Region, Seats, max_population }
import ./comparison { defends_against, keeps_what_it_defends, more_people_never_hurt }
import ./halving { agrees, fewest_that_tip }
import ./last_seat { last_bid, last_winners, runner_up }
import ./method { Bid, bids_fall, people_count }
import ./quota { Rate, fair_rate, scaled_quota }
import ./room { has_room, room_gives_seats, room_stays, seats_alongside, seats_need_room }
import ./threshold { guess_population }

part proofs/shortfall

// How far a region is from another seat, however far that is. `people` is the fewest more that
// would make it sure of one, if no other region changed. It's none if no number that the census has
// room for would do, as against a bid that divides by zero.
pub data Shortfall { region: Size, people: Size? }

// Returns how far the runner-up fell short.
pub fn runner_up_shortfall(census: Census, made: Allocation, size: ChamberSize) -> Shortfall? {
  proved require made.is_for(census, size)
  claim never panics
  claim terminates
  claim result?.region == runner_up(census, made)
  claim if result is some(shortfall) {
    is_short(
      shortfall.people,
      census,
      made,
      size,
      shortfall.region,
      max_population - census.population,
    )
  }

  region = try runner_up(census, made)
  people = people_short(census, made, size, region, max_population - census.population)
  Shortfall { region, people }
}

// Returns the fewest more people that would make the region sure of another seat, or none if that's
// more than `most`.
pub fn people_short(
  census: Census,
  made: Allocation,
  size: ChamberSize,
  region: Size,
  most: Size,
) -> Size? {
  proved require made.is_for(census, size), made.open == 0, region < census.regions.size
  proved require census.population + most <= max_population
  claim never panics
  claim terminates
  claim is_short(result, census, made, size, region, most)

  proof none_is_too_few(census, made, size, region)
  short = fewest_that_tip(
    most,
    tried => guess_short(census, made, size, region, most, tried),
    people => would_gain(census, made, size, region, people),
  )

  // The search ends between two tries, whose claims say the rest.
  spec too_few = if short is some(people) { people - 1 } else { most }
  prove too_few == 0 or not would_gain(census, made, size, region, too_few)
  prove is_too_few(census, made, size, region, too_few)
  prove if short is some(people) {
    would_gain(census, made, size, region, people) and is_enough(census, made, size, region, people)
  }

  short
}

// Guesses how many people short the region is, after `tried` more were the last to be tried.
fn guess_short(
  census: Census,
  made: Allocation,
  size: ChamberSize,
  region: Size,
  most: Size,
  tried: Size,
) -> Int? {
  proved require made.is_for(census, size), region < census.regions.size
  proved require tried <= most, census.population + most <= max_population
  claim never panics
  claim terminates

  if tried == 0 { return estimate(census, made, region, most) }
  if made.contest.method is not :remainders { return none }
  near = census.with_more_people(region, tried) else panic("the census has room for them")
  needed = guess_population(near, size, region, made.shares[region].seats + 1)
  needed - census.regions[region].population
}

// Returns how many more people would outbid the last seat's winner, or more than `most`. That's
// nearly always the answer, and takes far less time to find. Nothing relies on its being right.
fn estimate(census: Census, made: Allocation, region: Size, most: Size) -> Size {
  proved require made.shares.size == census.regions.size, region < census.regions.size
  proved require census.population + most <= max_population
  claim never panics
  claim terminates

  rival = last_winners(census, made).first() else return most + 1
  rate = made.contest.rate
  var too_few = 0, enough = min(most, max_population - rate.people) + 1
  while enough - too_few > 1 {
    invariant 0 <= too_few < enough <= min(most, max_population - rate.people) + 1

    people = (too_few + enough) / 2
    contest = Contest { ..made.contest, rate: Rate { ..rate, people: rate.people + people } }
    to_beat = contest.bid(census.regions[rival], made.shares[rival].seats - 1)
    bid = next_bid(contest, census.regions[region], made.shares[region].seats, people)
    if bid.beats(to_beat) { enough = people } else { too_few = people }
  }

  enough
}

// The region's bid for one more seat than `held`, if it had so many more people.
pub fn next_bid(contest: Contest, region: Region, held: Seats, people: Size) -> Bid {
  require region.population + people <= max_population
  claim never panics

  contest.method.bid(contest.rate, region.population + people, held)
}

// Just so many more people would do and no fewer, or if that's none, not even `most` would.
pub spec fn is_short(
  short: Size?,
  census: Census,
  made: Allocation,
  size: ChamberSize,
  region: Size,
  most: Int,
) -> Bool {
  match short {
    some(people) => 1 <= people <= most
      and is_enough(census, made, size, region, people)
      and is_too_few(census, made, size, region, people - 1)
    none => is_too_few(census, made, size, region, most)
  }
}

// With at least so many more people, and no other change, the region would be sure of another seat.
pub spec fn is_enough(
  census: Census,
  made: Allocation,
  size: ChamberSize,
  region: Size,
  people: Int,
) -> Bool {
  region < census.regions.size and made.is_for(census, size) and every grown: Census {
    every again: Allocation {
      if is_rerun(again, grown, made, census, size, region)
          and grown.population >= census.population + people {
        again.shares[region].seats > made.shares[region].seats
      }
    }
  }
}

// With at most so many more people, it wouldn't.
pub spec fn is_too_few(
  census: Census,
  made: Allocation,
  size: ChamberSize,
  region: Size,
  people: Int,
) -> Bool {
  region < census.regions.size and made.is_for(census, size) and every grown: Census {
    every again: Allocation {
      if is_rerun(again, grown, made, census, size, region)
          and grown.population <= census.population + people {
        again.shares[region].seats <= made.shares[region].seats
      }
    }
  }
}

// `again` is the same chamber by the same method, after only this region has grown.
pub spec fn is_rerun(
  again: Allocation,
  grown: Census,
  made: Allocation,
  census: Census,
  size: ChamberSize,
  region: Size,
) -> Bool {
  grown.has_grown_from(census, region)
    and again.is_for(grown, size)
    and again.contest.method == made.contest.method
}

// Whether so many more people would make the region sure of another seat.
pub fn would_gain(
  census: Census,
  made: Allocation,
  size: ChamberSize,
  region: Size,
  people: Size,
) -> Bool {
  proved require made.is_for(census, size), made.open == 0, region < census.regions.size
  proved require census.population + people <= max_population
  claim never panics
  claim terminates
  claim if result {
    is_enough(census, made, size, region, people)
  } else {
    is_too_few(census, made, size, region, people)
  }

  held = made.shares[region].seats
  if made.contest.method is :remainders {
    // More people in one region change every quota.
    grown = census.with_more_people(region, people) else panic("the census has room for them")
    rate = fair_rate(grown, size)
    own = grown.regions[region]
    proof room_decides(census, made, size, region, grown, rate)
    return grown.regions.sum(other => i128(seats_alongside(other, own, held + 1, rate))) <= size
  }

  // No other bid changes, so it only has to beat one that won.
  proof outbidding_decides(census, made, size, region, people)
  bid = next_bid(made.contest, census.regions[region], held, people)
  for rival in 0..census.regions.size {
    invariant every j in 0..rival {
      not outbids(made.contest, census.regions, made, region, people, j)
    }

    if rival != region and last_bid(census, made, rival) is some(won) and bid.beats(won) {
      return true
    }
  }

  false
}
