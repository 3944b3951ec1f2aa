// Who won the last seat of a chamber, and who came next.
import ./allocation { Allocation }
import ./census { Census, Region }
import ./method { Bid, bids_are_ranked }

part proofs/last_seat

// Regions are given by their places in the census. Several can win with level bids, if there are
// seats for them all, and several runners-up can be level too.
pub type LastSeat =
  | reserved  // The minimums take every seat.
  | won(winners: List<Size>, runners_up: List<Size>)
  | tied(rivals: List<Size>)

pub fn last_seat(census: Census, made: Allocation) -> LastSeat {
  require made.shares.size == census.regions.size
  spec places = range_list(0, census.regions.size)
  claim never panics
  claim terminates
  claim (result is :tied(_)) == (made.open > 0)
  claim (result is :reserved)
    == (made.open == 0
      and every i, region in census.regions { made.shares[i].seats <= region.minimum })
  claim if result is :tied(rivals) { rivals == made.tied_regions() }
  claim if result is :won(winners, runners_up) {
    winners == places.filter(i => is_winner(census.regions, made, i))
      and runners_up == places.filter(i => is_runner_up(census.regions, made, i))
  }

  if made.open > 0 { return :tied(made.tied_regions()) }

  winners = last_winners(census, made)
  if winners.is_empty() { return :reserved }

  var next_bids = List.filled_by(made.shares.size, i => {
    some(made.contest.bid(census.regions[i], made.shares[i].seats))
  })

  for winner in winners { next_bids[winner] = none }
  proof runners_up_are_foremost(census.regions, made, next_bids)
  :won(winners, foremost(next_bids, :strongest))
}

// Returns the regions that won a seat with the weakest bid to win one.
pub fn last_winners(census: Census, made: Allocation) -> List<Size> {
  require made.shares.size == census.regions.size
  claim never panics
  claim terminates
  claim result == range_list(0, census.regions.size).filter(i => is_winner(census.regions, made, i))
  claim result.is_empty()
    == every i, region in census.regions { made.shares[i].seats <= region.minimum }

  last_bids = List.filled_by(made.shares.size, i => last_bid(census, made, i))
  proof winners_are_foremost(census.regions, made, last_bids)
  foremost(last_bids, :weakest)
}

// It won a seat beyond its minimum, and no such seat was won by a weaker bid.
pub spec fn is_winner(regions: [Region], made: Allocation, i: Int) -> Bool {
  made.shares.size == regions.size
    and 0 <= i < regions.size
    and made.shares[i].seats > regions[i].minimum
    and every j in 0..regions.size {
      made.shares[j].seats <= regions[j].minimum
        or not made.contest.bid(regions[i], made.shares[i].seats - 1)
          .beats(made.contest.bid(regions[j], made.shares[j].seats - 1))
    }
}

// It isn't a winner, and only a winner has a better bid for another seat.
pub spec fn is_runner_up(regions: [Region], made: Allocation, i: Int) -> Bool {
  made.shares.size == regions.size
    and 0 <= i < regions.size
    and not is_winner(regions, made, i)
    and every j in 0..regions.size {
      is_winner(regions, made, j)
        or not made.contest.bid(regions[j], made.shares[j].seats)
          .beats(made.contest.bid(regions[i], made.shares[i].seats))
    }
}

// Returns the bid that won the region its last seat, or none if it only has its minimum.
pub fn last_bid(census: Census, made: Allocation, index: Size) -> Bid? {
  region = census.regions[index]
  held = made.shares[index].seats
  if held > region.minimum { made.contest.bid(region, held - 1) } else { none }
}

type First = weakest | strongest

fn First.comes_before(self, a: Bid, b: Bid) -> Bool {
  match self {
    :weakest => b.beats(a)
    :strongest => a.beats(b)
  }
}

// Returns the places of all the bids that no other comes before.
fn foremost(bids: [Bid?], first: First) -> List<Size> {
  claim never panics
  claim result.is_empty() == every bid in bids { bid is none }
  claim result == range_list(0, bids.size).filter(i => is_foremost(bids, first, i))

  var places = List<Size>(), leader: Bid? = none
  for i, offered in bids {
    invariant (leader is none) == places.is_empty()
    invariant places == range_list(0, i).filter(k => is_level_at(bids, k, leader))
    invariant leads(bids, i, first, leader)

    bid = offered else continue
    if leader is some(best) {
      if first.comes_before(best, bid) { continue }
      if first.comes_before(bid, best) { places.clear() }
    }

    proof new_leader(bids, i, first, leader, bid)
    leader = bid
    places.push(i)
  }

  proof level_with_leader(bids, first, leader)
  places
}

// Of several that are level, returns the smallest.
pub fn runner_up(census: Census, made: Allocation) -> Size? {
  require made.shares.size == census.regions.size
  claim never panics
  claim terminates
  claim (result is none) == (not last_seat(census, made) is :won(_, [_, ..]))
  claim if result is some(chosen) {
    is_runner_up(census.regions, made, chosen) and every i, region in census.regions {
      if is_runner_up(census.regions, made, i) {
        census.regions[chosen].population <= region.population
      }
    }
  }

  :won(_, runners_up) = last_seat(census, made) else return none
  runners_up.min_by(i => census.regions[i].population)
}
