// How two allocations compare.
import ./allocation { Allocation, Share, allocate }
import ./award { Contest }
import ./census { Census, Region, Seats }
import ./method { Method, bids_are_ranked, bids_fall }

part proofs/comparison

// A divisor method never takes a seat away as the chamber grows, not even by a tie.
pub proof fn divisors_take_nothing_back(
  census: Census,
  method: Method,
  smaller: Seats,
  larger: Seats,
  i: Size,
) {
  require method is not :remainders, census.reserved <= smaller <= larger, i < census.regions.size
  claim allocate(census, method, smaller) is some(before)
    and allocate(census, method, larger) is some(after)
    and is_no_worse(after.shares[i], before.shares[i])

  if allocate(census, method, smaller) is some(before)
      and allocate(census, method, larger) is some(after) {
    defends_own_share(before, census, smaller, i)
    prove defends(after.contest, census.regions, before.shares, i)
    keeps_what_it_defends(after, census, larger, before.shares, i)
  }
}

pub spec fn is_no_worse(share: Share, than: Share) -> Bool {
  share.seats >= than.seats and share.at_most() >= than.at_most()
}
