import ./samples { SmallRows, census_of, small_census }

expect fair_rate(census_of([60, 30, 10]), 7) == Rate { seats: 7, people: 100 }

test "raising one region to its minimum can bring another below its own" {
  // B's quota is 3 of 10 seats, but only 2 of the 6 that C's minimum leaves.
  read = census_of([60, 30, 10], [0, 3, 4])
  rate = fair_rate(read, 10)
  expect rate == Rate { seats: 3, people: 60 }
  expect read.regions.map(region => whole_quota(region, rate)) == [3, 3, 4]
}

test "a rate is found at every size that the minimums allow" (rows: SmallRows, extra: u8) {
  read = small_census(rows)
  size = read.reserved + extra
  rate = fair_rate(read, size)
  expect size - rows.size < read.regions.sum(region => whole_quota(region, rate)) <= size
}
