import ./samples { allocated, census_of }
import ./shortfall { runner_up_shortfall }

fn summary_at(read: Census, method: Method, size: ChamberSize) -> Text {
  made = allocated(read, method, size)
  last_seat_summary(read, made, runner_up_shortfall(read, made, size))
}

test "the last seat is described in each of the ways that it can go" {
  expect summary_at(census_of([1000, 150, 100]), :dhondt, 2) == "last seat to A; B 351 people short"
  expect summary_at(census_of([200, 100, 10]), :dhondt, 3)
    == "last 2 seats to A, B; C 91 people short"
  expect summary_at(census_of([7, 7, 7, 1]), :dhondt, 2) == "3 tie for 2 seats: A, B, C"
  expect summary_at(census_of([2, 1]), :adams, 2) == "last seat to B; A is next"
  expect summary_at(census_of([5]), :dean, 3) == "last seat to A"
  expect summary_at(census_of([5, 3], [1, 1]), :adams, 2) == "the minimums take every seat"
}

test "an exact share is rounded to the nearest hundredth" {
  expect region_summary(census_of([2, 1]), 0, 1) == "A: 2 people, exact share 0.67 seats"
  expect region_summary(census_of([2, 1]), 1, 1) == "B: 1 person, exact share 0.33 seats"
  expect region_summary(census_of([191, 9], [0, 2]), 1, 1)
    == "B: 9 people, exact share 0.05 seats, minimum 2"
  expect region_summary(census_of([999_999_999_999, 1]), 0, 1_000_000)
    == "A: 999,999,999,999 people, exact share 1,000,000.00 seats"
}

test people_per_seat {
  10, 3                => "3"
  11, 3                => "4"
  7, 2                 => "4"
  7, 0                 => "no seat"
  1_000_000_000_000, 1 => "1,000,000,000,000"
}

test "a loss that depends on a tie isn't reported as certain" {
  // C has a seat of three outright, and is tied for one of four.
  read = census_of([5, 5, 2])
  search = Search { target: :reversal, methods: [:remainders], direction: :larger, reached: 4 }
  expect finding(read, search, :remainders, 2)
    == "Largest remainders, at 4: C may lose a seat, by a tie"
}
