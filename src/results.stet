// The results on the screen, kept from one frame to the next. A step along the axis then only works
// out one new size, and not a whole screen of them.
import ./allocation { Allocation, allocate }
import ./census { Census, ChamberSize, Seats }
import ./change { Change, changes }
import ./last_seat { Miss, runner_up_miss }
import ./method { Method }

// What has been asked for in this frame, and what's left from the one before.
type Recent<V> { current: Map<(Method, Int), V> = Map(), previous: Map<(Method, Int), V> = Map() }

fn Recent.get<V: Copy + Owned>(edit self, key: (Method, Int), work_out: fn() -> V) -> V {
  @current.get_or_insert_by(key, () => @previous.swap_remove(key) else work_out())
}

fn Recent.next_frame(edit self) { @previous = replace(edit @current, Map()) }

pub type Results {
  census: Frozen<Census>,
  allocations: Recent<Frozen<Allocation>?> = Recent {},
  misses: Recent<Miss?> = Recent {},
}

pub fn Results.new(census: Frozen<Census>) -> Results { Results { census } }

// Forgets whatever the last frame didn't ask for.
pub fn Results.next_frame(edit self) {
  @allocations.next_frame()
  @misses.next_frame()
}

// Returns none if the size is impossible.
pub fn Results.allocation(edit self, method: Method, size: Seats) -> Frozen<Allocation>? {
  @allocations.get((method, size), () => Frozen.of(try allocate(@census, method, size)))
}

pub fn Results.miss(edit self, method: Method, size: ChamberSize) -> Miss? {
  made = try @allocation(method, size)
  @misses.get((method, size), () => runner_up_miss(@census, made, size))
}

// Returns none if this size or the one before it is impossible.
pub fn Results.changes(edit self, method: Method, size: ChamberSize) -> List<Change>? {
  before = try @allocation(method, size - 1)
  made = try @allocation(method, size)
  changes(before, made)
}
