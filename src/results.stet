// The results on the screen, kept from one frame to the next. A step along the axis then only works
// out one new size, and not a whole screen of them.
import ./allocation { Allocation, allocate }
import ./census { Census, ChamberSize, Seats }
import ./change { Change, changes }
import ./margin { Margin, margin }
import ./method { Method }
import ./near_miss { NearMiss, closest_near_miss, near_misses }
import ./shortfall { Shortfall, runner_up_shortfall }

// What has been asked for in this frame, and what's left from the one before.
type Recent<K: Key, V> { current: Map<K, V> = Map(), previous: Map<K, V> = Map() }

fn Recent.get<K: Key + Copy + Owned, V: Copy + Owned>(edit self, key: K, work_out: fn() -> V) -> V {
  @current.get_or_insert_by(key, () => @previous.swap_remove(key) else work_out())
}

fn Recent.next_frame(edit self) { @previous = replace(edit @current, Map()) }

spec fn Recent.all_hold<K: Key, V>(self, test: fn(K, V) -> Bool) -> Bool {
  (every key, value in @current { test(key, value) })
    and every key, value in @previous { test(key, value) }
}

type Chamber = (Method, Seats)

pub type Results {
  pub readonly census: Frozen<Census>,
  allocations: Recent<Chamber, Frozen<Allocation>?> = Recent {},
  shortfalls: Recent<Chamber, Shortfall?> = Recent {},
  closest_near_misses: Recent<Chamber, NearMiss?> = Recent {},
  near_miss_lists: Recent<Chamber, List<NearMiss>> = Recent {},
  margins: Recent<(Method, Seats, Size), Margin?> = Recent {},
}
  // Nothing that's remembered differs from what would be worked out.
  claim @allocations.all_hold(((method, size), kept) => is_allocation(kept, @census, method, size))
  claim @shortfalls.all_hold(((method, size), kept) => {
    size > 0
      and allocate(@census, method, size) is some(made)
      and kept == runner_up_shortfall(@census, made, size)
  })
  claim @closest_near_misses.all_hold(((method, size), kept) => {
    size > 0
      and allocate(@census, method, size) is some(made)
      and kept == closest_near_miss(@census, made, size)
  })
  claim @near_miss_lists.all_hold(((method, size), kept) => {
    size > 0
      and allocate(@census, method, size) is some(made)
      and kept == near_misses(@census, made, size)
  })
  claim @margins.all_hold(((method, size, region), kept) => {
    size > 0
      and region < @census.regions.size
      and allocate(@census, method, size) is some(made)
      and kept == margin(@census, made, size, region)
  })

pub spec fn is_allocation(
  kept: Frozen<Allocation>?,
  census: Census,
  method: Method,
  size: Seats,
) -> Bool {
  match allocate(census, method, size) {
    none => kept is none
    some(made) => kept is some(frozen) and frozen == Frozen.of(made)
  }
}

pub fn Results.new(census: Frozen<Census>) -> Results {
  claim result.census == census

  Results { census }
}

// Forgets whatever the last frame didn't ask for.
pub fn Results.next_frame(edit self) {
  @allocations.next_frame()
  @shortfalls.next_frame()
  @closest_near_misses.next_frame()
  @near_miss_lists.next_frame()
  @margins.next_frame()
}

// Returns none if the size is impossible.
pub fn Results.allocation(edit self, method: Method, size: Seats) -> Frozen<Allocation>? {
  claim @census == old @census and is_allocation(result, @census, method, size)

  @allocations.get((method, size), () => Frozen.of(try allocate(@census, method, size)))
}

pub fn Results.shortfall(edit self, method: Method, size: ChamberSize) -> Shortfall? {
  claim @census == old @census
  claim result
    == if allocate(@census, method, size) is some(made) {
      runner_up_shortfall(@census, made, size)
    } else {
      none
    }

  made = try @allocation(method, size)
  @shortfalls.get((method, size), () => runner_up_shortfall(@census, made, size))
}

pub fn Results.closest_near_miss(edit self, method: Method, size: ChamberSize) -> NearMiss? {
  claim @census == old @census
  claim result
    == if allocate(@census, method, size) is some(made) {
      closest_near_miss(@census, made, size)
    } else {
      none
    }

  made = try @allocation(method, size)
  @closest_near_misses.get((method, size), () => closest_near_miss(@census, made, size))
}

// Returns the closest near miss, unless it's the runner-up's, which is shown anyway.
pub fn Results.closer_than_runner_up(edit self, method: Method, size: ChamberSize) -> NearMiss? {
  closest = try @closest_near_miss(method, size)
  if @shortfall(method, size)?.region == closest.region { none } else { closest }
}

pub fn Results.near_misses(edit self, method: Method, size: ChamberSize) -> List<NearMiss> {
  claim @census == old @census
  claim if allocate(@census, method, size) is some(made) {
    result == near_misses(@census, made, size)
  } else {
    result.is_empty()
  }

  made = @allocation(method, size) else return []
  @near_miss_lists.get((method, size), () => near_misses(@census, made, size))
}

// Returns none if the size is impossible, or has a tie for the last seat.
pub fn Results.margin(edit self, method: Method, size: ChamberSize, region: Size) -> Margin? {
  require region < @census.regions.size
  claim @census == old @census
  claim result
    == if allocate(@census, method, size) is some(made) {
      margin(@census, made, size, region)
    } else {
      none
    }

  made = try @allocation(method, size)
  @margins.get((method, size, region), () => margin(@census, made, size, region))
}

// Returns none if this size or the one before it is impossible.
pub fn Results.changes(edit self, method: Method, size: ChamberSize) -> List<Change>? {
  claim @census == old @census
  claim if allocate(@census, method, size - 1) is some(before)
      and allocate(@census, method, size) is some(after) {
    result == changes(before, after)
  } else {
    result is none
  }

  before = try @allocation(method, size - 1)
  made = try @allocation(method, size)
  changes(before, made)
}
