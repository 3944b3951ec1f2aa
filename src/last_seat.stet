// Who won the last seat of a chamber, who came next, and by how many people they missed it.
import ./allocation { Allocation, allocate }
import ./census { Census, ChamberSize, Region, max_population }
import ./comparison { more_people_never_hurt }
import ./method { Bid, bids_are_ranked }

part proofs/last_seat

// A miss is near if it's by no more than one in this many of the people per seat.
pub const near_miss_ratio = 500

// Regions are given by their places in the census. Several can win with level bids, if there are
// seats for them all, and several runners-up can be level too.
pub type LastSeat =
  | reserved  // The minimums take every seat.
  | won(winners: List<Size>, runners_up: List<Size>)
  | tied(rivals: List<Size>)

pub fn last_seat(census: Census, made: Allocation) -> LastSeat {
  require made.shares.size == census.regions.size
  spec places = range_list(0, census.regions.size)
  claim never panics
  claim terminates
  claim (result is :tied(_)) == (made.open > 0)
  claim (result is :reserved)
    == (made.open == 0
      and every i, region in census.regions { made.shares[i].seats <= region.minimum })
  claim if result is :tied(rivals) { rivals == made.tied_regions() }
  claim if result is :won(winners, runners_up) {
    winners == places.filter(i => is_winner(census.regions, made, i))
      and runners_up == places.filter(i => is_runner_up(census.regions, made, i))
  }

  if made.open > 0 { return :tied(made.tied_regions()) }

  last_bids = List.filled_by(made.shares.size, i => last_bid(census, made, i))
  proof winners_are_foremost(census.regions, made, last_bids)
  winners = foremost(last_bids, :weakest)
  if winners.is_empty() { return :reserved }

  var next_bids = List.filled_by(made.shares.size, i => {
    some(made.contest.bid(census.regions[i], made.shares[i].seats))
  })

  for winner in winners { next_bids[winner] = none }
  proof runners_up_are_foremost(census.regions, made, next_bids)
  :won(winners, foremost(next_bids, :strongest))
}

// It won a seat beyond its minimum, and no such seat was won by a weaker bid.
pub spec fn is_winner(regions: [Region], made: Allocation, i: Int) -> Bool {
  made.shares.size == regions.size
    and 0 <= i < regions.size
    and made.shares[i].seats > regions[i].minimum
    and every j in 0..regions.size {
      made.shares[j].seats <= regions[j].minimum
        or not made.contest.bid(regions[i], made.shares[i].seats - 1)
          .beats(made.contest.bid(regions[j], made.shares[j].seats - 1))
    }
}

// It isn't a winner, and only a winner has a better bid for another seat.
pub spec fn is_runner_up(regions: [Region], made: Allocation, i: Int) -> Bool {
  made.shares.size == regions.size
    and 0 <= i < regions.size
    and not is_winner(regions, made, i)
    and every j in 0..regions.size {
      is_winner(regions, made, j)
        or not made.contest.bid(regions[j], made.shares[j].seats)
          .beats(made.contest.bid(regions[i], made.shares[i].seats))
    }
}

// Returns the bid that won the region its last seat, or none if it only has its minimum.
fn last_bid(census: Census, made: Allocation, index: Size) -> Bid? {
  region = census.regions[index]
  held = made.shares[index].seats
  if held > region.minimum { made.contest.bid(region, held - 1) } else { none }
}

type First = weakest | strongest

fn First.comes_before(self, a: Bid, b: Bid) -> Bool {
  match self {
    :weakest => b.beats(a)
    :strongest => a.beats(b)
  }
}

// Returns the places of all the bids that no other comes before.
fn foremost(bids: [Bid?], first: First) -> List<Size> {
  claim never panics
  claim result.is_empty() == every bid in bids { bid is none }
  claim result == range_list(0, bids.size).filter(i => is_foremost(bids, first, i))

  var places = List<Size>(), leader: Bid? = none
  for i, offered in bids {
    invariant (leader is none) == places.is_empty()
    invariant places == range_list(0, i).filter(k => is_level_at(bids, k, leader))
    invariant leads(bids, i, first, leader)

    bid = offered else continue
    if leader is some(best) {
      if first.comes_before(best, bid) { continue }
      if first.comes_before(bid, best) { places.clear() }
    }

    proof new_leader(bids, i, first, leader, bid)
    leader = bid
    places.push(i)
  }

  proof level_with_leader(bids, first, leader)
  places
}

// `people` is the fewest more that would make the region sure of another seat, if no other region
// changed. It's none if no number that the census has room for would do, as against a bid that
// divides by zero.
pub data Miss { region: Size, people: Int? }

// Returns how far the runner-up fell short.
pub fn runner_up_miss(census: Census, made: Allocation, size: ChamberSize) -> Miss? {
  proved require made.is_for(census, size)
  claim never panics
  claim terminates
  claim result?.region == runner_up(census, made)

  // So many more people would do, and no fewer.
  claim if result is some(miss) {
    match miss.people {
      some(short) => 1 <= short <= max_population - census.population
        and is_enough(census, made, size, miss.region, short)
        and is_too_few(census, made, size, miss.region, short - 1)
      none => is_too_few(census, made, size, miss.region, max_population - census.population)
    }
  }

  region = try runner_up(census, made)
  proof none_is_too_few(census, made, size, region)
  room = max_population - census.population

  var too_few = 0, enough = min(near_miss_limit(census, size) + 1, room)
  while not would_gain(census, made, size, region, enough) {
    invariant 0 <= too_few <= enough <= room and (enough > 0 or room == 0)
    invariant is_too_few(census, made, size, region, too_few)
    decreases room - enough

    if enough == room { return Miss { region, people: none } }
    (too_few, enough) = (enough, min(enough * 8, room))
  }

  while enough - too_few > 1 {
    invariant 0 <= too_few < enough <= room

    // The answer is above `too_few`, and no more than `enough`.
    invariant is_too_few(census, made, size, region, too_few)
    invariant is_enough(census, made, size, region, enough)

    middle = (too_few + enough) / 2
    if would_gain(census, made, size, region, middle) { enough = middle } else { too_few = middle }
  }

  Miss { region, people: enough }
}

// With at least so many more people, and no other change, the region would be sure of another seat.
pub spec fn is_enough(
  census: Census,
  made: Allocation,
  size: ChamberSize,
  region: Size,
  people: Int,
) -> Bool {
  region < census.regions.size and made.is_for(census, size) and every grown: Census {
    every again: Allocation {
      if is_rerun(again, grown, made, census, size, region)
          and grown.population >= census.population + people {
        again.shares[region].seats > made.shares[region].seats
      }
    }
  }
}

// With at most so many more people, it wouldn't.
pub spec fn is_too_few(
  census: Census,
  made: Allocation,
  size: ChamberSize,
  region: Size,
  people: Int,
) -> Bool {
  region < census.regions.size and made.is_for(census, size) and every grown: Census {
    every again: Allocation {
      if is_rerun(again, grown, made, census, size, region)
          and grown.population <= census.population + people {
        again.shares[region].seats <= made.shares[region].seats
      }
    }
  }
}

// `again` is the same chamber by the same method, after only this region has grown.
pub spec fn is_rerun(
  again: Allocation,
  grown: Census,
  made: Allocation,
  census: Census,
  size: ChamberSize,
  region: Size,
) -> Bool {
  grown.has_grown_from(census, region)
    and again.is_for(grown, size)
    and again.contest.method == made.contest.method
}

// This is quicker than finding how many people short the runner-up is.
pub fn is_near_miss(census: Census, made: Allocation, size: ChamberSize) -> Bool {
  proved require made.is_for(census, size)
  claim never panics
  claim terminates
  claim result == (runner_up_miss(census, made, size) is some(miss) and miss.is_near(census, size))

  region = runner_up(census, made) else return false
  people = min(near_miss_limit(census, size), max_population - census.population)
  would_gain(census, made, size, region, people)
}

pub fn Miss.is_near(self, census: Census, size: ChamberSize) -> Bool {
  claim result == (@people is some(people) and people * 500 * size <= census.population)

  @people is some(people) and people <= near_miss_limit(census, size)
}

fn near_miss_limit(census: Census, size: ChamberSize) -> Int {
  census.population / (near_miss_ratio * size)
}

// Of several that are level, returns the smallest.
pub fn runner_up(census: Census, made: Allocation) -> Size? {
  require made.shares.size == census.regions.size
  claim never panics
  claim terminates
  claim (result is none) == (not last_seat(census, made) is :won(_, [_, ..]))
  claim if result is some(chosen) {
    is_runner_up(census.regions, made, chosen) and every i, region in census.regions {
      if is_runner_up(census.regions, made, i) {
        census.regions[chosen].population <= region.population
      }
    }
  }

  :won(_, runners_up) = last_seat(census, made) else return none
  runners_up.min_by(i => census.regions[i].population)
}

// Under largest remainders, more people in one region change every quota, so it's all done again.
fn would_gain(
  census: Census,
  made: Allocation,
  size: ChamberSize,
  region: Size,
  people: Size,
) -> Bool {
  proved require made.is_for(census, size), region < census.regions.size
  proved require census.population + people <= max_population
  claim never panics
  claim terminates
  claim result == is_enough(census, made, size, region, people)
  claim result != is_too_few(census, made, size, region, people)

  grown = census.with_more_people(region, people) else panic("the census has room for them")
  again = allocate(grown, made.contest.method, size) else panic("the minimums haven't changed")
  proof decides_others(census, made, size, region, grown, again)
  again.shares[region].seats > made.shares[region].seats
}
