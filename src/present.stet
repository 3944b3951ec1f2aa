// A chamber's seats against those that the regions hold today.
import ./allocation { Allocation, Share, allocate }
import ./census { Census, ChamberSize, Region }

// The seats that it's sure of, less its present ones. It's none if there are no present seats.
pub fn net_gain(region: Region, share: Share) -> Int? { share.seats - try region.present }

// Returns the first region that's sure of fewer seats than it has today.
pub fn first_loser(census: Census, made: Allocation) -> Size? {
  for i, region in census.regions {
    if net_gain(region, made.shares[i]) is some(gain) and gain < 0 { return i }
  }

  none
}

// If `made` is safe and the size before isn't, returns the first region that was losing there, or
// `otherwise` if none was.
pub fn last_loser(census: Census, made: Allocation, size: ChamberSize, otherwise: Size) -> Size? {
  if not census.has_present_seats() or first_loser(census, made) is not none { return none }
  before = allocate(census, made.contest.method, size - 1) else return otherwise
  if first_loser(census, before) is some(loser) { return loser }

  // Size 0 is never safe.
  if size == 1 { otherwise } else { none }
}
