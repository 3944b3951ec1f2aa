// Looks along the axis for the nearest size at which something happens. The answer may be a million
// sizes away, so a search goes a few at a time, and the screen stays live.
import ./census { Census, ChamberSize, max_seats }
import ./leap { cannot_happen }
import ./method { Method }
import ./target { Target }

pub table Direction | step: Int {
  smaller           | -1
  larger            | 1
}

// `reached` is the last size that was looked at, or where the search began.
pub data Search {
  target: Target,
  methods: List<Method>,
  direction: Direction,
  reached: ChamberSize,
}

// The region is one that it happens to, under that method.
pub type Progress = found(method: Method, region: Size) | still_looking | no_more

// Looks at up to `count` more sizes, and stops at the first that has the target.
pub fn Search.advance(edit self, census: Census, count: Size) -> Progress {
  claim @target == old @target and @methods == old @methods and @direction == old @direction
  claim if result is :found(method, region) {
    @methods.has(method) and @target.find(census, method, @reached) == some(region)
  }

  // It moves the way that it was asked to, and nothing that it passes has the target.
  claim (@reached - old @reached) * @direction.step >= if result is :found(_, _) { 1 } else { 0 }
  claim every size: ChamberSize {
    if is_between(old @reached, size, @reached)
        and (size != @reached or result is not :found(_, _)) {
      every method in @methods { @target.find(census, method, size) is none }
    }
  }

  claim if result is :no_more { not 1 <= @reached + @direction.step <= max_seats }
  claim if result is :still_looking { @reached == old @reached + count * @direction.step }

  for _ in 0..count {
    @reached = ChamberSize.of(@reached + @direction.step) else return :no_more
    for method in @methods {
      if @target.find(census, method, @reached) is some(region) { return :found(method, region) }
    }
  }

  :still_looking
}

// Passes over sizes that plainly don't have the target, which would take minutes to look at among
// thousands of regions. The stride doubles while it can, and halves to close in on where they end.
pub fn Search.leap(edit self, census: Census) {
  claim @target == old @target and @methods == old @methods and @direction == old @direction
  claim (@reached - old @reached) * @direction.step >= 0
  claim every size: ChamberSize {
    if is_between(old @reached, size, @reached) {
      every method in @methods { @target.find(census, method, size) is none }
    }
  }

  var stride = 1
  while stride > 0 {
    if ChamberSize.of(@reached + stride * @direction.step) is some(far)
        and @can_leap_to(census, far) {
      @reached = far
      stride *= 2
    } else {
      stride /= 2
    }
  }
}

fn Search.can_leap_to(self, census: Census, far: ChamberSize) -> Bool {
  require far != @reached
  claim every size: ChamberSize {
    if result and is_between(@reached, size, far) {
      every method in @methods { @target.find(census, method, size) is none }
    }
  }

  // A leap passes over `far`, but not the size that it starts from.
  (first, last) = if far > @reached { (@reached + 1, Int(far)) } else { (Int(far), @reached - 1) }
  @methods.all(method => cannot_happen(@target, census, method, first, last))
}

// Whether `size` is past `from`, and no further than `to`.
spec fn is_between(from: Int, size: Int, to: Int) -> Bool { from < size <= to or to <= size < from }
