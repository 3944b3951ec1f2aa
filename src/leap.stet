// Which sizes a search can pass over without looking at each one. The two ends of a stretch of the
// axis often show that nothing happens in between.
import ./allocation { Allocation, Share, allocate }
import ./census { Census, ChamberSize, Region, Seats }
import ./comparison { divisors_take_nothing_back }
import ./method { Method }
import ./present { first_loser, is_impossible_or_losing, is_losing, is_safe, turns_safe }
import ./proportion { is_a_seat_over, is_a_seat_under, remainders_round_the_quotas }
import ./quota { Rate, quotas_never_fall, whole_quota }
import ./target { Target }

part proofs/leap

// Whether it's plain that no size from `first` to `last` has the target.
pub fn cannot_happen(
  target: Target,
  census: Census,
  method: Method,
  first: ChamberSize,
  last: ChamberSize,
) -> Bool {
  claim every size: ChamberSize {
    if result and first <= size <= last { target.find(census, method, size) is none }
  }

  // A gain or a turn is a change from the size before, so the stretch's lower end is that one.
  before = first - 1
  match target {
    :gain_for(region) => cannot_gain(census, method, region, before, last)
    :turns_safe(_) => cannot_turn_safe(census, method, before, last)
    :reversal | :tie | :near_miss | :loss_for(_) => false
  }
}

// Whether it's plain from these two sizes alone that the region gains at none past `smaller`, as
// far as `larger`. A divisor method takes no seat back, so a gain on the way would still show at
// the end.
fn cannot_gain(
  census: Census,
  method: Method,
  region: Size,
  smaller: Seats,
  larger: Seats,
) -> Bool {
  claim every size: ChamberSize {
    if result and smaller < size <= larger {
      Target.gain_for(region).find(census, method, size) is none
    }
  } by {
    if result and smaller < size <= larger and size > census.reserved {
      divisors_take_nothing_back(census, method, max(smaller, census.reserved), size - 1, region)
      divisors_take_nothing_back(census, method, size, larger, region)
    }
  }

  if method is :remainders { return false }
  after = allocate(census, method, larger) else return true
  before = allocate(census, method, max(smaller, census.reserved)) else panic("the minimums fit")
  before.shares[region].seats == after.shares[region].seats
}

// Whether it's plain from these two sizes alone that none past `smaller`, as far as `larger`, turns
// safe. A divisor method takes no seat back as the chamber grows, and largest remainders keeps to
// quotas that never fall.
fn cannot_turn_safe(census: Census, method: Method, smaller: Seats, larger: Seats) -> Bool {
  claim every size: ChamberSize {
    if result and smaller < size <= larger { not turns_safe(census, method, size) }
  }

  is_never_safe_up_to(census, method, larger) or is_safe_from(census, method, smaller)
}

fn is_never_safe_up_to(census: Census, method: Method, size: Seats) -> Bool {
  claim every smaller: Seats {
    if result and smaller <= size { not is_safe(census, method, smaller) }
  }

  if not census.has_present_seats() or size < census.present_size() { return true }
  made = allocate(census, method, size) else return true
  loser = if method is :remainders {
    census.regions.find_where(
      region => whole_quota(region, made.contest.rate) + 1 < (region.present else 0)
    )
  } else {
    first_loser(census, made)
  }

  prove every smaller: Seats {
    if loser is not none and smaller <= size { not is_safe(census, method, smaller) }
  } by {
    if loser is some(i) and smaller <= size {
      smaller_is_not_safe(census, method, size, smaller, i)
    }
  }

  loser is not none
}

fn is_safe_from(census: Census, method: Method, size: Seats) -> Bool {
  claim every larger: Seats {
    if result and larger >= size { not is_impossible_or_losing(census, method, larger) }
  } by {
    if result and larger >= size { larger_is_safe(census, method, size, larger) }
  }

  if not census.has_present_seats() or size == 0 { return false }
  made = allocate(census, method, size) else return false
  if method is not :remainders { return first_loser(census, made) is none }
  census.regions.all(region => whole_quota(region, made.contest.rate) >= (region.present else 0))
}
