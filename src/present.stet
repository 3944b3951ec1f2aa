// A chamber's seats against those that the regions hold today.
import ./allocation { Allocation, Share, allocate }
import ./census { Census, ChamberSize, Region, Seats }
import ./method { Method }

// The seats that it's sure of, less its present ones. It's none if there are no present seats.
pub fn net_gain(region: Region, share: Share) -> Int? { share.seats - try region.present }

pub spec fn is_losing(region: Region, share: Share) -> Bool {
  region.present is some(today) and share.seats < today
}

// Without present seats, no size is safe.
pub spec fn is_safe(census: Census, method: Method, size: Seats) -> Bool {
  size > 0 and allocate(census, method, size) is some(made) and every i, region in census.regions {
    region.present is some(today) and made.shares[i].seats >= today
  }
}

// The size is 0 or impossible, or a region is losing. With present seats, those are the only ways
// not to be safe. Without them, a possible size is neither this nor safe.
//
// `not is_safe(…)` won't do in its place, since to the prover that's also true if `allocate` never
// returns.
pub spec fn is_impossible_or_losing(census: Census, method: Method, size: Seats) -> Bool {
  size == 0
    or size < census.regions.sum(region => region.minimum)
    or (allocate(census, method, size) is some(made)
      and any i, region in census.regions { is_losing(region, made.shares[i]) })
}

pub spec fn turns_safe(census: Census, method: Method, size: ChamberSize) -> Bool {
  is_safe(census, method, size) and is_impossible_or_losing(census, method, size - 1)
}

// With the present seats kept, every possible size gives each region those, and the minimum that it
// had before, however a tie is settled.
pub proof fn keeping_costs_nobody_a_seat(census: Census, method: Method, size: Seats) {
  claim if census.keeping_present() is some(kept) and allocate(kept, method, size) is some(made) {
    every i, region in census.regions {
      region.present is some(today)
        and made.shares[i].seats >= today
        and made.shares[i].seats >= region.minimum
    }
  }
}

// Returns the first region that's sure of fewer seats than it has today.
pub fn first_loser(census: Census, made: Allocation) -> Size? {
  require made.shares.size == census.regions.size
  claim if result is some(i) {
    i < census.regions.size and is_losing(census.regions[i], made.shares[i])
  }

  claim every i in 0..(result else census.regions.size) {
    not is_losing(census.regions[i], made.shares[i])
  }

  for i, region in census.regions {
    if net_gain(region, made.shares[i]) is some(gain) and gain < 0 { return i }
  }

  none
}
