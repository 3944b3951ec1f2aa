import ./method { Method }
import ./model
import ./samples {
  CloseRows, ExtraSeats, SmallRows, allocated, census_of, close_census, small_census, with_people,
}

fn miss_at(read: Census, method: Method, size: ChamberSize) -> Miss? {
  runner_up_miss(read, allocated(read, method, size), size)
}

expect miss_at(census_of([1000, 150, 100]), :dhondt, 2) == Miss { region: 1, people: 351 }
expect miss_at(census_of([200, 100, 10]), :dhondt, 2) is none
expect miss_at(census_of([999_999_999_999, 1]), :dhondt, 1) == Miss { region: 1, people: none }

test "no number of people outbids a first seat that divides by zero" {
  expect miss_at(census_of([1, 2]), :adams, 2) == Miss { region: 1, people: none }
}

test "the model agrees that the missing people are just enough" (
  rows: SmallRows,
  method: Method,
  extra: ExtraSeats,
) {
  read = small_census(rows)
  size = read.reserved + extra
  miss = miss_at(read, method, size) else return
  held = model.sure_seats(read.regions, method, size, miss.region)
  too_few = miss.people.map(people => people - 1) else (max_population - read.population)
  almost = with_people(read, miss.region, too_few)
  expect model.sure_seats(almost.regions, method, size, miss.region) == held
  if miss.people is some(people) {
    grown = with_people(read, miss.region, people)
    expect model.sure_seats(grown.regions, method, size, miss.region) > held
  }
}

test "the model agrees on how many people short every region is" (
  rows: CloseRows,
  method: Method,
  extra: ExtraSeats,
) {
  read = close_census(rows)
  size = read.reserved + extra
  made = allocated(read, method, size)
  if made.open > 0 { return }
  room = max_population - read.population
  for region, share in made.shares {
    short = people_short(read, made, size, region, room)
    too_few = short.map(people => people - 1) else room
    almost = with_people(read, region, too_few)
    expect model.sure_seats(almost.regions, method, size, region) == share.seats
    expect people_short(read, made, size, region, too_few) is none
    if short is some(people) {
      grown = with_people(read, region, people)
      expect model.sure_seats(grown.regions, method, size, region) > share.seats
    }
  }
}
