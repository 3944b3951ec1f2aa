// Looks along the axis for the nearest size at which something happens. The answer may be a million
// sizes away, so a search goes a few at a time, and the screen stays live.
import ./allocation { Allocation, allocate }
import ./census { Census, ChamberSize, max_seats }
import ./change { Change, changes }
import ./last_seat { is_near_miss, runner_up }
import ./method { Method }

// A region is given by its place in the census.
pub type Target = reversal | tie | near_miss | gain_for(Size) | loss_for(Size)

// A divisor method's bids don't depend on the size, so a seat that it awards is never taken back.
pub fn Target.can_happen_under(self, method: Method) -> Bool {
  method is :remainders or self is not :reversal | :loss_for(_)
}

pub table Direction | step: Int {
  smaller           | -1
  larger            | 1
}

// `reached` is the last size that was looked at, or where the search began.
pub data Search {
  target: Target,
  methods: List<Method>,
  direction: Direction,
  reached: ChamberSize,
}

// The region is one that it happens to, under that method.
pub type Progress = found(method: Method, region: Size) | still_looking | no_more

// Looks at up to `count` more sizes, and stops at the first that has the target.
pub fn Search.advance(edit self, census: Census, count: Size) -> Progress {
  claim @target == old @target and @methods == old @methods and @direction == old @direction
  claim if result is :found(method, region) {
    @methods.has(method) and @target.find(census, method, @reached) == some(region)
  }

  // It moves the way that it was asked to, and nothing that it passes has the target.
  claim (@reached - old @reached) * @direction.step >= if result is :found(_, _) { 1 } else { 0 }
  claim every size: ChamberSize {
    if is_between(old @reached, size, @reached)
        and (size != @reached or result is not :found(_, _)) {
      every method in @methods { @target.find(census, method, size) is none }
    }
  }

  claim if result is :no_more { not 1 <= @reached + @direction.step <= max_seats }

  for _ in 0..count {
    @reached = ChamberSize.of(@reached + @direction.step) else return :no_more
    for method in @methods {
      if @target.find(census, method, @reached) is some(region) { return :found(method, region) }
    }
  }

  :still_looking
}

// Whether `size` is past `from`, and no further than `to`.
spec fn is_between(from: Int, size: Int, to: Int) -> Bool { from < size <= to or to <= size < from }

// Returns the first region that this happens to at this size.
fn Target.find(self, census: Census, method: Method, size: ChamberSize) -> Size? {
  made = try allocate(census, method, size)
  match self {
    :reversal => (try changes_at(census, made, size)).find_where(step => step.is_reversal())
    :tie => made.shares.find_where(share => share.is_tied)
    :near_miss => if is_near_miss(census, made, size) { runner_up(census, made) } else { none }
    :gain_for(region) => if (try changes_at(census, made, size))[region] is :gains {
      region
    } else {
      none
    }
    :loss_for(region) => if (try changes_at(census, made, size))[region].is_reversal() {
      region
    } else {
      none
    }
  }
}

// Returns none at the first possible size, where there's nothing to compare with.
pub fn changes_at(census: Census, made: Allocation, size: ChamberSize) -> List<Change>? {
  changes(try allocate(census, made.contest.method, size - 1), made)
}
