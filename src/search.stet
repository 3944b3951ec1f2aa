// Looks along the axis for the nearest size at which something happens. The answer may be a million
// sizes away, so a search goes a few at a time, and the screen stays live.
import ./allocation { Allocation, Share, allocate }
import ./census { Census, ChamberSize, Seats, max_seats }
import ./change { Change, changes }
import ./comparison { divisors_take_nothing_back }
import ./method { Method }
import ./near_miss { closest_near_miss }
import ./present { cannot_turn_safe, is_first_loser, loser_before_turning_safe, turns_safe }

// A region is given by its place in the census. `turns_safe` has the one to select if nobody was
// losing at the size before.
pub type Target = reversal | tie | near_miss | gain_for(Size) | loss_for(Size) | turns_safe(Size)

// A divisor method's bids don't depend on the size, so a seat that it awards is never taken back.
pub fn Target.can_happen_under(self, method: Method) -> Bool {
  method is :remainders or self is not :reversal | :loss_for(_)
}

pub table Direction | step: Int {
  smaller           | -1
  larger            | 1
}

// `reached` is the last size that was looked at, or where the search began.
pub data Search {
  target: Target,
  methods: List<Method>,
  direction: Direction,
  reached: ChamberSize,
}

// The region is one that it happens to, under that method.
pub type Progress = found(method: Method, region: Size) | still_looking | no_more

// Looks at up to `count` more sizes, and stops at the first that has the target.
pub fn Search.advance(edit self, census: Census, count: Size) -> Progress {
  claim @target == old @target and @methods == old @methods and @direction == old @direction
  claim if result is :found(method, region) {
    @methods.has(method) and @target.find(census, method, @reached) == some(region)
  }

  // It moves the way that it was asked to, and nothing that it passes has the target.
  claim (@reached - old @reached) * @direction.step >= if result is :found(_, _) { 1 } else { 0 }
  claim every size: ChamberSize {
    if is_between(old @reached, size, @reached)
        and (size != @reached or result is not :found(_, _)) {
      every method in @methods { @target.find(census, method, size) is none }
    }
  }

  claim if result is :no_more { not 1 <= @reached + @direction.step <= max_seats }
  claim if result is :still_looking { @reached == old @reached + count * @direction.step }

  for _ in 0..count {
    @reached = ChamberSize.of(@reached + @direction.step) else return :no_more
    for method in @methods {
      if @target.find(census, method, @reached) is some(region) { return :found(method, region) }
    }
  }

  :still_looking
}

// Passes over sizes that plainly don't have the target, which would take minutes to look at among
// thousands of regions. The stride doubles while it can, and halves to close in on where they end.
pub fn Search.leap(edit self, census: Census) {
  claim @target == old @target and @methods == old @methods and @direction == old @direction
  claim (@reached - old @reached) * @direction.step >= 0
  claim every size: ChamberSize {
    if is_between(old @reached, size, @reached) {
      every method in @methods { @target.find(census, method, size) is none }
    }
  }

  var stride = 1
  while stride > 0 {
    if ChamberSize.of(@reached + stride * @direction.step) is some(far)
        and @can_leap_to(census, far) {
      @reached = far
      stride *= 2
    } else {
      stride /= 2
    }
  }
}

fn Search.can_leap_to(self, census: Census, far: ChamberSize) -> Bool {
  claim every size: ChamberSize {
    if result and is_between(@reached, size, far) {
      every method in @methods { @target.find(census, method, size) is none }
    }
  }

  (smaller, larger) = if far > @reached {
    (Int(@reached), Int(far))
  } else {
    (far - 1, @reached - 1)
  }

  match @target {
    :turns_safe(_) => @methods.all(method => cannot_turn_safe(census, method, smaller, larger))
    :gain_for(region) =>
      @methods.all(method => cannot_gain(census, method, region, smaller, larger))
    :reversal | :tie | :near_miss | :loss_for(_) => false
  }
}

// Whether it's plain from these two sizes alone that the region gains at none past `smaller`, as
// far as `larger`. A divisor method takes no seat back, so a gain on the way would still show at
// the end.
fn cannot_gain(
  census: Census,
  method: Method,
  region: Size,
  smaller: Seats,
  larger: Seats,
) -> Bool {
  claim every size: ChamberSize {
    if result and smaller < size <= larger {
      Target.gain_for(region).find(census, method, size) is none
    }
  } by {
    if result and smaller < size <= larger and size > census.reserved {
      divisors_take_nothing_back(census, method, max(smaller, census.reserved), size - 1, region)
      divisors_take_nothing_back(census, method, size, larger, region)
    }
  }

  if method is :remainders { return false }
  after = allocate(census, method, larger) else return true
  before = allocate(census, method, max(smaller, census.reserved)) else panic("the minimums fit")
  before.shares[region].seats == after.shares[region].seats
}

// Whether `size` is past `from`, and no further than `to`.
spec fn is_between(from: Int, size: Int, to: Int) -> Bool { from < size <= to or to <= size < from }

// Returns the first region that this happens to at this size, or for a near miss the closest.
// For a size that turns safe, it's the first that was losing. Nothing happens at an impossible
// size, and nobody gains or loses a seat at the first possible one.
pub fn Target.find(self, census: Census, method: Method, size: ChamberSize) -> Size? {
  claim if allocate(census, method, size) is some(made) {
    match self {
      :tie => result == made.shares.find_where(share => share.is_tied)
        and (result is none) == (made.open == 0)
      :near_miss => result == closest_near_miss(census, made, size)?.region
      :turns_safe(otherwise) => (result is not none) == turns_safe(census, method, size)
        and if result is some(chosen) {
          is_first_loser(chosen, census, method, size - 1, otherwise)
        }
      :reversal | :gain_for(_) | :loss_for(_) => if allocate(census, method, size - 1)
          is some(before) {
        @is_first_change(result, before.shares, made.shares)
      } else {
        result is none
      }
    }
  } else {
    result is none
  }

  // So a jump loses nothing by leaving such a method out.
  claim @can_happen_under(method) or result is none

  proof if method is not :remainders and size > census.reserved {
    no_region_falls(census, method, size)
  }

  made = try allocate(census, method, size)
  match self {
    :reversal => (try changes_at(census, made, size)).find_where(step => step.is_reversal())
    :tie => made.shares.find_where(share => share.is_tied)
    :near_miss => closest_near_miss(census, made, size)?.region
    :turns_safe(otherwise) => loser_before_turning_safe(census, made, size, otherwise)
    :gain_for(region) => if (try changes_at(census, made, size))[region] is :gains {
      region
    } else {
      none
    }
    :loss_for(region) => if (try changes_at(census, made, size))[region].is_reversal() {
      region
    } else {
      none
    }
  }
}

// `found` is the first region whose change from `before` to `after` is this target, if any is.
pub spec fn Target.is_first_change(self, found: Size?, before: [Share], after: [Share]) -> Bool {
  before.size == after.size
    and (if found is some(i) { i < after.size and @is_change(i, before[i], after[i]) })
    and every i in 0..(found else after.size) { not @is_change(i, before[i], after[i]) }
}

pub spec fn Target.is_change(self, region: Int, before: Share, after: Share) -> Bool {
  falls = after.seats < before.seats or after.at_most() < before.at_most()
  match self {
    :reversal => falls
    :loss_for(wanted) => region == wanted and falls
    :gain_for(wanted) => region == wanted and after.seats > before.seats
    :tie | :near_miss | :turns_safe(_) => false
  }
}

proof fn no_region_falls(census: Census, method: Method, size: ChamberSize) {
  require method is not :remainders, size > census.reserved
  claim allocate(census, method, size - 1) is some(before)
    and allocate(census, method, size) is some(after)
    and every i in 0..census.regions.size {
      not Target.reversal.is_change(i, before.shares[i], after.shares[i])
    }

  if allocate(census, method, size - 1) is some(before)
      and allocate(census, method, size) is some(after) {
    prove every i in 0..census.regions.size {
      not Target.reversal.is_change(i, before.shares[i], after.shares[i])
    } by {
      divisors_take_nothing_back(census, method, size - 1, size, i)
    }
  }
}

// Returns none at the first possible size, where there's nothing to compare with.
pub fn changes_at(census: Census, made: Allocation, size: ChamberSize) -> List<Change>? {
  changes(try allocate(census, made.contest.method, size - 1), made)
}
