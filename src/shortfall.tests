import ./method { Method }
import ./model
import ./samples {
  CloseRows, ExtraSeats, SmallRows, allocated, census_of, close_census, small_census, with_people,
}

fn shortfall_at(read: Census, method: Method, size: ChamberSize) -> Shortfall? {
  runner_up_shortfall(read, allocated(read, method, size), size)
}

expect shortfall_at(census_of([1000, 150, 100]), :dhondt, 2) == Shortfall { region: 1, people: 351 }
expect shortfall_at(census_of([200, 100, 10]), :dhondt, 2) is none

expect shortfall_at(census_of([999_999_999_999, 1]), :dhondt, 1)
  == Shortfall { region: 1, people: none }

test "no number of people outbids a first seat that divides by zero" {
  expect shortfall_at(census_of([1, 2]), :adams, 2) == Shortfall { region: 1, people: none }
}

test "the model agrees that the missing people are just enough" (
  rows: SmallRows,
  method: Method,
  extra: ExtraSeats,
) {
  read = small_census(rows)
  size = read.reserved + extra
  shortfall = shortfall_at(read, method, size) else return
  held = model.sure_seats(read.regions, method, size, shortfall.region)
  too_few = shortfall.people.map(people => people - 1) else (max_population - read.population)
  almost = with_people(read, shortfall.region, too_few)
  expect model.sure_seats(almost.regions, method, size, shortfall.region) == held
  if shortfall.people is some(people) {
    grown = with_people(read, shortfall.region, people)
    expect model.sure_seats(grown.regions, method, size, shortfall.region) > held
  }
}

test "the model agrees on how many people short every region is" (
  rows: CloseRows,
  method: Method,
  extra: ExtraSeats,
) {
  read = close_census(rows)
  size = read.reserved + extra
  made = allocated(read, method, size)
  if made.open > 0 { return }
  room = max_population - read.population
  for region, share in made.shares {
    short = people_short(read, made, size, region, room)
    too_few = short.map(people => people - 1) else room
    almost = with_people(read, region, too_few)
    expect model.sure_seats(almost.regions, method, size, region) == share.seats
    expect people_short(read, made, size, region, too_few) is none
    if short is some(people) {
      grown = with_people(read, region, people)
      expect model.sure_seats(grown.regions, method, size, region) > share.seats
    }
  }
}
