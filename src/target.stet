// What each jump looks for at one size, and which region it selects there.
import ./allocation { Allocation, Share, allocate }
import ./census { Census, ChamberSize, Seats }
import ./change { changes_at }
import ./comparison { divisors_take_nothing_back }
import ./method { Method }
import ./near_miss { closest_near_miss }
import ./present { first_loser, is_losing, turns_safe }

// A region is given by its place in the census. `turns_safe` has the one to select if nobody was
// losing at the size before.
pub type Target = reversal | tie | near_miss | gain_for(Size) | loss_for(Size) | turns_safe(Size)

// A divisor method's bids don't depend on the size, so a seat that it awards is never taken back.
pub fn Target.can_happen_under(self, method: Method) -> Bool {
  method is :remainders or self is not :reversal | :loss_for(_)
}

// Returns the first region that this happens to at this size, or for a near miss the closest.
// For a size that turns safe, it's the first that was losing. Nothing happens at an impossible
// size, and nobody gains or loses a seat at the first possible one.
pub fn Target.find(self, census: Census, method: Method, size: ChamberSize) -> Size? {
  claim if allocate(census, method, size) is some(made) {
    match self {
      :tie => result == made.shares.find_where(share => share.is_tied)
        and (result is none) == (made.open == 0)
      :near_miss => result == closest_near_miss(census, made, size)?.region
      :turns_safe(otherwise) => (result is not none) == turns_safe(census, method, size)
        and if result is some(chosen) {
          is_first_loser(chosen, census, method, size - 1, otherwise)
        }
      :reversal | :gain_for(_) | :loss_for(_) => if allocate(census, method, size - 1)
          is some(before) {
        @is_first_change(result, before.shares, made.shares)
      } else {
        result is none
      }
    }
  } else {
    result is none
  }

  // So a jump loses nothing by leaving such a method out.
  claim @can_happen_under(method) or result is none

  proof if method is not :remainders and size > census.reserved {
    no_region_falls(census, method, size)
  }

  made = try allocate(census, method, size)
  match self {
    :reversal => (try changes_at(census, made, size)).find_where(step => step.is_reversal())
    :tie => made.shares.find_where(share => share.is_tied)
    :near_miss => closest_near_miss(census, made, size)?.region
    :turns_safe(otherwise) => loser_before_turning_safe(census, made, size, otherwise)
    :gain_for(region) => if (try changes_at(census, made, size))[region] is :gains {
      region
    } else {
      none
    }
    :loss_for(region) => if (try changes_at(census, made, size))[region].is_reversal() {
      region
    } else {
      none
    }
  }
}

// `found` is the first region whose change from `before` to `after` is this target, if any is.
pub spec fn Target.is_first_change(self, found: Size?, before: [Share], after: [Share]) -> Bool {
  before.size == after.size
    and (if found is some(i) { i < after.size and @is_change(i, before[i], after[i]) })
    and every i in 0..(found else after.size) { not @is_change(i, before[i], after[i]) }
}

pub spec fn Target.is_change(self, region: Int, before: Share, after: Share) -> Bool {
  falls = after.seats < before.seats or after.at_most() < before.at_most()
  match self {
    :reversal => falls
    :loss_for(wanted) => region == wanted and falls
    :gain_for(wanted) => region == wanted and after.seats > before.seats
    :tie | :near_miss | :turns_safe(_) => false
  }
}

// `chosen` is the first region that's losing at this size, or `otherwise` if none is.
pub spec fn is_first_loser(
  chosen: Size,
  census: Census,
  method: Method,
  size: Seats,
  otherwise: Size,
) -> Bool {
  made = allocate(census, method, size) else return chosen == otherwise
  if every i, region in census.regions { not is_losing(region, made.shares[i]) } {
    return chosen == otherwise
  }

  chosen < census.regions.size
    and is_losing(census.regions[chosen], made.shares[chosen])
    and every i in 0..chosen { not is_losing(census.regions[i], made.shares[i]) }
}

// Returns none unless this size turns safe. If it does, returns the first region that was losing at
// the size before, or `otherwise` if none was.
fn loser_before_turning_safe(
  census: Census,
  made: Allocation,
  size: ChamberSize,
  otherwise: Size,
) -> Size? {
  spec method = made.contest.method
  claim if allocate(census, method, size) == some(made) {
    (result is not none) == turns_safe(census, method, size)
      and if result is some(chosen) { is_first_loser(chosen, census, method, size - 1, otherwise) }
  }

  if not census.has_present_seats() or first_loser(census, made) is not none { return none }
  before = allocate(census, made.contest.method, size - 1) else return otherwise
  if first_loser(census, before) is some(loser) { return loser }

  // Size 0 is never safe.
  if size == 1 { otherwise } else { none }
}

proof fn no_region_falls(census: Census, method: Method, size: ChamberSize) {
  require method is not :remainders, size > census.reserved
  claim allocate(census, method, size - 1) is some(before)
    and allocate(census, method, size) is some(after)
    and every i in 0..census.regions.size {
      not Target.reversal.is_change(i, before.shares[i], after.shares[i])
    }

  if allocate(census, method, size - 1) is some(before)
      and allocate(census, method, size) is some(after) {
    prove every i in 0..census.regions.size {
      not Target.reversal.is_change(i, before.shares[i], after.shares[i])
    } by {
      divisors_take_nothing_back(census, method, size - 1, size, i)
    }
  }
}
