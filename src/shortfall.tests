import ./allocation { allocate }
import ./method { Method }
import ./model
import ./samples { CloseRows, SmallRows, census_of, close_census, small_census }

fn allocated(read: Census, method: Method, size: ChamberSize) -> Allocation {
  allocate(read, method, size) else panic("that size is impossible")
}

fn miss_at(read: Census, method: Method, size: ChamberSize) -> Miss? {
  runner_up_miss(read, allocated(read, method, size), size)
}

expect miss_at(census_of([1000, 150, 100]), :dhondt, 2) == Miss { region: 1, people: 351 }
expect miss_at(census_of([200, 100, 10]), :dhondt, 2) is none
expect miss_at(census_of([999_999_999_999, 1]), :dhondt, 1) == Miss { region: 1, people: none }

test "no number of people outbids a first seat that divides by zero" {
  expect miss_at(census_of([1, 2]), :adams, 2) == Miss { region: 1, people: none }
}

type Spare = Int where 1 <= it <= 30

fn sure_seats(read: Census, method: Method, size: Int, region: Size, more_people: Int) -> Int {
  var regions = copy read.regions
  regions[region].population += more_people
  model.seat_range(model.outcomes(regions, method, size), region).0
}

test "the model agrees that the missing people are just enough" (
  rows: SmallRows,
  method: Method,
  spare: Spare,
) {
  read = small_census(rows)
  size = read.reserved + spare
  miss = miss_at(read, method, size) else return
  held = sure_seats(read, method, size, miss.region, 0)
  people = miss.people else {
    expect sure_seats(read, method, size, miss.region, max_population - read.population) == held
    return
  }

  expect sure_seats(read, method, size, miss.region, people) > held
  expect sure_seats(read, method, size, miss.region, people - 1) == held
}

test "the model agrees on how many people short every region is" (
  rows: CloseRows,
  method: Method,
  spare: Spare,
) {
  read = close_census(rows)
  size = read.reserved + spare
  made = allocated(read, method, size)
  if made.open > 0 { return }
  room = max_population - read.population
  for region, share in made.shares {
    short = people_short(read, made, size, region, room)
    too_few = short.map(people => people - 1) else room
    expect sure_seats(read, method, size, region, too_few) == share.seats
    expect people_short(read, made, size, region, too_few) is none
    if short is some(people) {
      expect sure_seats(read, method, size, region, people) > share.seats
    }
  }
}
