// How close the seats stay to the quotas. These claims don't mention bids, so they hold the methods
// to what they're for, however the bids are worked out.
import ./allocation { Allocation, allocate }
import ./award { Contest, bid_past_quota, bid_within_quota }
import ./census { Census, Region, Seats }
import ./method { Method, bids_are_ranked }
import ./quota { Rate, fair_rate_is_unique, scaled_quota }

part proofs/proportion

// Unless a minimum is more than a region's exact share, the quotas are the exact shares.
pub proof fn quotas_are_exact_shares(census: Census, method: Method, size: Seats) {
  require census.reserved < size
  require every region in census.regions {
    region.minimum * census.population <= region.population * size
  }

  claim allocate(census, method, size) is some(made)
    and made.contest.rate.seats * census.population == size * made.contest.rate.people

  if allocate(census, method, size) is some(made) {
    spec exact = Rate { seats: size, people: census.population }
    exact_shares_add_up(census.regions, exact)
    fair_rate_is_unique(census.regions, size, made.contest.rate, exact)
  }
}

// Largest remainders gives each region its quota, rounded down or up, however a tie is settled.
pub proof fn remainders_round_the_quotas(census: Census, size: Seats, i: Size) {
  require census.reserved <= size, i < census.regions.size
  claim allocate(census, :remainders, size) is some(made)
    and not is_a_seat_under(census.regions[i], made.contest.rate, made.shares[i].seats)
    and not is_a_seat_over(census.regions[i], made.contest.rate, made.shares[i].at_most())

  if allocate(census, :remainders, size) is some(made) {
    never_a_seat_under(made, census, size, i)
    never_a_seat_over(made, census, size, i)
  }
}

// No method leaves one region a whole seat over its quota and another a whole seat under.
pub proof fn no_seat_is_plainly_misplaced(
  census: Census,
  method: Method,
  size: Seats,
  i: Size,
  j: Size,
) {
  require census.reserved <= size, i < census.regions.size, j < census.regions.size
  claim allocate(census, method, size) is some(made)
    and not (is_a_seat_over(census.regions[i], made.contest.rate, made.shares[i].seats)
      and is_a_seat_under(census.regions[j], made.contest.rate, made.shares[j].seats))

  if allocate(census, method, size) is some(made)
      and is_a_seat_over(census.regions[i], made.contest.rate, made.shares[i].seats)
      and is_a_seat_under(census.regions[j], made.contest.rate, made.shares[j].seats) {
    over_never_outbids_under(
      made.contest,
      census.regions[i],
      made.shares[i].seats,
      census.regions[j],
      made.shares[j].seats,
    )
  }
}

pub spec fn is_a_seat_over(region: Region, rate: Rate, seats: Int) -> Bool {
  (seats - 1) * rate.people >= scaled_quota(region, rate)
}

pub spec fn is_a_seat_under(region: Region, rate: Rate, seats: Int) -> Bool {
  (seats + 1) * rate.people <= scaled_quota(region, rate)
}
