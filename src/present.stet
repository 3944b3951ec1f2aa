// A chamber's seats against those that the regions hold today.
import ./allocation { Allocation, Share, allocate }
import ./census { Census, ChamberSize, Region, Seats }
import ./method { Method }
import ./quota { whole_quota }

// The seats that it's sure of, less its present ones. It's none if there are no present seats.
pub fn net_gain(region: Region, share: Share) -> Int? { share.seats - try region.present }

// Returns the first region that's sure of fewer seats than it has today.
pub fn first_loser(census: Census, made: Allocation) -> Size? {
  for i, region in census.regions {
    if net_gain(region, made.shares[i]) is some(gain) and gain < 0 { return i }
  }

  none
}

// If `made` is safe and the size before isn't, returns the first region that was losing there, or
// `otherwise` if none was.
pub fn last_loser(census: Census, made: Allocation, size: ChamberSize, otherwise: Size) -> Size? {
  if not census.has_present_seats() or first_loser(census, made) is not none { return none }
  before = allocate(census, made.contest.method, size - 1) else return otherwise
  if first_loser(census, before) is some(loser) { return loser }

  // Size 0 is never safe.
  if size == 1 { otherwise } else { none }
}

// Whether it's plain from these two sizes alone that none past `smaller`, as far as `larger`, turns
// safe. A divisor method takes no seat back as the chamber grows, and largest remainders keeps to
// quotas that never fall.
pub fn cannot_turn_safe(census: Census, method: Method, smaller: Seats, larger: Seats) -> Bool {
  is_unsafe_up_to(census, method, larger) or is_safe_from(census, method, smaller)
}

fn is_unsafe_up_to(census: Census, method: Method, size: Seats) -> Bool {
  if not census.has_present_seats() or size < census.present_size() { return true }
  made = allocate(census, method, size) else return true
  if method is not :remainders { return first_loser(census, made) is not none }
  census.regions.any(region => whole_quota(region, made.contest.rate) + 1 < (region.present else 0))
}

fn is_safe_from(census: Census, method: Method, size: Seats) -> Bool {
  if not census.has_present_seats() or size == 0 { return false }
  made = allocate(census, method, size) else return false
  if method is not :remainders { return first_loser(census, made) is none }
  census.regions.all(region => whole_quota(region, made.contest.rate) >= (region.present else 0))
}
