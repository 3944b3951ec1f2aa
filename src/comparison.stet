// How two allocations compare.
import ./allocation { Allocation, Share, allocate }
import ./award { Contest }
import ./census { Census, Region, Seats }
import ./method { Method, bids_are_ranked, bids_fall, people_count }
import ./quota { Rate, fair_rate_is_unique, grows, scaled_quota, some_quota_does_not_grow }

part proofs/comparison

// A divisor method never takes a seat away as the chamber grows, not even by a tie.
pub proof fn divisors_take_nothing_back(
  census: Census,
  method: Method,
  smaller: Seats,
  larger: Seats,
  i: Size,
) {
  require method is not :remainders, census.reserved <= smaller <= larger, i < census.regions.size
  claim allocate(census, method, smaller) is some(before)
    and allocate(census, method, larger) is some(after)
    and is_no_worse(after.shares[i], before.shares[i])

  if allocate(census, method, smaller) is some(before)
      and allocate(census, method, larger) is some(after) {
    defends_own_share(before, census, smaller, i)
    prove defends(after.contest, census.regions, before.shares, i)
    keeps_what_it_defends(after, census, larger, before.shares, i)
  }
}

// More people never cost a region a seat, if no other region changes.
pub proof fn more_people_never_hurt(
  before: Allocation,
  census: Census,
  after: Allocation,
  grown: Census,
  size: Seats,
  i: Size,
) {
  require grown.has_grown_from(census, i), i < census.regions.size
  require before.is_for(census, size),
    after.is_for(grown, size),
    after.contest.method == before.contest.method
  claim is_no_worse(after.shares[i], before.shares[i])

  if census.reserved < size {
    only_its_quota_grows(census, before.contest.rate, grown, after.contest.rate, size, i)
    defends_with_more_people(before.contest, census, after.contest, grown, before.shares, i)
    keeps_what_it_defends(after, grown, size, before.shares, i)
  } else {
    minimums_take_all(census.regions, before.shares, i)
  }
}

// However the regions are shuffled, each gets the same seats and is in the same ties.
pub proof fn order_changes_nothing(
  a: Census,
  b: Census,
  method: Method,
  size: Seats,
  i: Size,
  j: Size,
) {
  require is_permutation(a.regions, b.regions)
  require i < a.regions.size, j < b.regions.size, a.regions[i] == b.regions[j]
  claim (allocate(a, method, size) is none) == (allocate(b, method, size) is none)
  claim if allocate(a, method, size) is some(first) and allocate(b, method, size) is some(second) {
    first.shares[i] == second.shares[j] and first.open == second.open
  }

  if allocate(a, method, size) is some(first) and allocate(b, method, size) is some(second) {
    shuffled_is_no_worse(first, a, second, b, size)
    shuffled_is_no_worse(second, b, first, a, size)
    prove first.shares[i] == share_of(first, a.regions, a.regions[i]) by {
      alike_share(first, a.regions, i)
    }
  }
}

pub spec fn is_no_worse(share: Share, than: Share) -> Bool {
  share.seats >= than.seats and share.at_most() >= than.at_most()
}
