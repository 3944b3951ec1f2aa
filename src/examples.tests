// The files in examples/, against what's known about them from elsewhere.
import ./census { Region }
import ./census_file
import ./main { output_for }
import ./samples { allocated, house, us_2020 }
import ./shortfall { runner_up_shortfall }
import ./wording

test "the United States House after the 2020 census" {
  states = census_file.parse(us_2020(), 0)
  expect states.population == 331_108_434
  made = allocated(states, :huntington_hill, 435)
  expect made.shares.map(share => Int(share.seats)) == [
    52, 38, 28, 26, 17, 17, 15, 14, 14, 13, 12, 11, 10, 9, 9, 9, 9, 8, 8, 8, 8, 8, 7, 7, 6,
    6, 6, 5, 5, 4, 4, 4, 4, 4, 4, 3, 3, 2, 2, 2, 2, 2, 2, 2, 1, 1, 1, 1, 1, 1,
  ]
  expect wording.last_seat_summary(states, made, runner_up_shortfall(states, made, 435))
    == "last seat to Minnesota; New York 89 people short"
}

test "house.csv is the same states, with the 435 seats of 2010" {
  states = census_file.parse(house(), 0)
  expect states.regions.map(state => Region { ..state, present: none })
    == census_file.parse(us_2020(), 0).regions
  expect states.regions.map(state => Int(state.present else 0)) == [
    53, 36, 27, 27, 18, 18, 16, 14, 13, 14, 12, 11, 10, 9, 9, 9, 9, 8, 8, 8, 7, 8, 7, 7, 6,
    6, 5, 5, 5, 4, 4, 4, 4, 4, 4, 3, 3, 2, 3, 2, 2, 2, 2, 1, 1, 1, 1, 1, 1, 1,
  ]
  expect states.present_size() == 435
}

test "README.md's first answer is what the program prints" {
  printed = output_for(house(), "--size 500 --method huntington-hill --table").lines()
  expect printed[0] == "region,population,present,seats,tied,change,short,spare"
  expect printed.has("Ohio,11808848,16,18,no,2,492470,197316")
}
