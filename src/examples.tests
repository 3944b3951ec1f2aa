// The files in examples/, against what's known about them from elsewhere.
import ./census_file
import ./samples { allocated, us_2020 }
import ./shortfall { runner_up_miss }
import ./wording

test "the United States House after the 2020 census" {
  states = census_file.parse(us_2020(), 0)
  expect states.population == 331_108_434
  house = allocated(states, :huntington_hill, 435)
  expect house.shares.map(share => Int(share.seats)) == [
    52, 38, 28, 26, 17, 17, 15, 14, 14, 13, 12, 11, 10, 9, 9, 9, 9, 8, 8, 8, 8, 8, 7, 7, 6,
    6, 6, 5, 5, 4, 4, 4, 4, 4, 4, 3, 3, 2, 2, 2, 2, 2, 2, 2, 1, 1, 1, 1, 1, 1,
  ]
  expect wording.last_seat_summary(states, house, runner_up_miss(states, house, 435))
    == "last seat to Minnesota; New York 89 people short"
}
