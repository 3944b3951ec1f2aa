import ./samples { CloseRows, SmallRows, close_census, small_census }

type NearbySize = Int where 1 <= it <= 12
type Step = ask(Method, NearbySize) | next_frame

test "what's remembered is what would be worked out" (rows: SmallRows, steps: List<Step>) {
  read = small_census(rows)
  var results = Results.new(Frozen.of(read))
  for step in steps {
    :ask(method, size) = step else {
      results.next_frame()
      continue
    }

    fresh = allocate(read, method, size)
    expect results.allocation(method, size) == fresh.map(made => Frozen.of(made))
    if fresh is some(made) {
      expect results.shortfall(method, size) == runner_up_shortfall(read, made, size)
    }
  }
}

test "so are the near misses" (rows: CloseRows, steps: List<Step>) {
  read = close_census(rows)
  var results = Results.new(Frozen.of(read))
  for step in steps {
    :ask(method, size) = step else {
      results.next_frame()
      continue
    }

    made = allocate(read, method, size) else continue
    expect results.closest_near_miss(method, size) == closest_near_miss(read, made, size)
    expect results.near_misses(method, size) == near_misses(read, made, size)
  }
}

test "a long scroll only keeps two frames" {
  var results = Results.new(Frozen.of(small_census([(3, 0), (2, 0)])))
  for size in 1..=100 {
    results.next_frame()
    _ = results.allocation(:dean, size)
  }

  expect results.allocations.current.size + results.allocations.previous.size == 2
}
