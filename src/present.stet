// A chamber's seats against those that the regions hold today.
import ./allocation { Allocation, Share, allocate }
import ./census { Census, ChamberSize, Region, Seats }
import ./comparison { divisors_take_nothing_back }
import ./method { Method }
import ./proportion { is_a_seat_over, is_a_seat_under, remainders_round_the_quotas }
import ./quota { Rate, quotas_never_fall, whole_quota }

part proofs/present

// The seats that it's sure of, less its present ones. It's none if there are no present seats.
pub fn net_gain(region: Region, share: Share) -> Int? { share.seats - try region.present }

pub spec fn is_losing(region: Region, share: Share) -> Bool {
  region.present is some(today) and share.seats < today
}

// Without present seats, no size is safe.
pub spec fn is_safe(census: Census, method: Method, size: Seats) -> Bool {
  size > 0 and allocate(census, method, size) is some(made) and every i, region in census.regions {
    region.present is some(today) and made.shares[i].seats >= today
  }
}

// The size is 0 or impossible, or a region is losing. With present seats, those are the only ways
// not to be safe. Without them, a possible size is neither this nor safe.
//
// `not is_safe(…)` won't do in its place, since to the prover that's also true if `allocate` never
// returns.
pub spec fn is_impossible_or_losing(census: Census, method: Method, size: Seats) -> Bool {
  size == 0
    or size < census.regions.sum(region => region.minimum)
    or (allocate(census, method, size) is some(made)
      and any i, region in census.regions { is_losing(region, made.shares[i]) })
}

pub spec fn turns_safe(census: Census, method: Method, size: ChamberSize) -> Bool {
  is_safe(census, method, size) and is_impossible_or_losing(census, method, size - 1)
}

// With the present seats kept, every possible size gives each region those, and the minimum that it
// had before, however a tie is settled.
pub proof fn keeping_costs_nobody_a_seat(census: Census, method: Method, size: Seats) {
  claim if census.keeping_present() is some(kept) and allocate(kept, method, size) is some(made) {
    every i, region in census.regions {
      region.present is some(today)
        and made.shares[i].seats >= today
        and made.shares[i].seats >= region.minimum
    }
  }
}

// Returns the first region that's sure of fewer seats than it has today.
pub fn first_loser(census: Census, made: Allocation) -> Size? {
  require made.shares.size == census.regions.size
  claim if result is some(i) {
    i < census.regions.size and is_losing(census.regions[i], made.shares[i])
  }

  claim every i in 0..(result else census.regions.size) {
    not is_losing(census.regions[i], made.shares[i])
  }

  for i, region in census.regions {
    if net_gain(region, made.shares[i]) is some(gain) and gain < 0 { return i }
  }

  none
}

// Whether it's plain from these two sizes alone that none past `smaller`, as far as `larger`, turns
// safe. A divisor method takes no seat back as the chamber grows, and largest remainders keeps to
// quotas that never fall.
pub fn cannot_turn_safe(census: Census, method: Method, smaller: Seats, larger: Seats) -> Bool {
  claim every size: ChamberSize {
    if result and smaller < size <= larger { not turns_safe(census, method, size) }
  }

  is_never_safe_up_to(census, method, larger) or is_safe_from(census, method, smaller)
}

fn is_never_safe_up_to(census: Census, method: Method, size: Seats) -> Bool {
  claim every smaller: Seats {
    if result and smaller <= size { not is_safe(census, method, smaller) }
  }

  if not census.has_present_seats() or size < census.present_size() { return true }
  made = allocate(census, method, size) else return true
  loser = if method is :remainders {
    census.regions.find_where(
      region => whole_quota(region, made.contest.rate) + 1 < (region.present else 0)
    )
  } else {
    first_loser(census, made)
  }

  prove every smaller: Seats {
    if loser is not none and smaller <= size { not is_safe(census, method, smaller) }
  } by {
    if loser is some(i) and smaller <= size {
      smaller_is_not_safe(census, method, size, smaller, i)
    }
  }

  loser is not none
}

fn is_safe_from(census: Census, method: Method, size: Seats) -> Bool {
  claim every larger: Seats {
    if result and larger >= size { not is_impossible_or_losing(census, method, larger) }
  } by {
    if result and larger >= size { larger_is_safe(census, method, size, larger) }
  }

  if not census.has_present_seats() or size == 0 { return false }
  made = allocate(census, method, size) else return false
  if method is not :remainders { return first_loser(census, made) is none }
  census.regions.all(region => whole_quota(region, made.contest.rate) >= (region.present else 0))
}
