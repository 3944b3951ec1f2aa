import ./samples { census_of }

test "it finds the nearest threshold, from below it or from above" {
  near = census_of([600_000, 600_000, each(200_000, 214_285, 214_286, 230_000)])
  expect guess_population(near, 11, 2, 2) == 214_286
}

test "a region that's below its minimum first has to reach it" {
  expect guess_population(census_of([900, 10], [0, 3]), 12, 1, 4) == 300
}

test "passing two bids of the same rival takes two guesses" {
  expect guess_population(census_of([900, 300], [0, 3]), 12, 1, 4) == 301
  expect guess_population(census_of([900, 301], [0, 3]), 12, 1, 4) == 371
}
