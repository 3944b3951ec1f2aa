import ./method { Method }
import ./model
import ./samples {
  CloseRows, ExtraSeats, SmallRows, allocated, census_of, close_census, small_census, with_people,
}

fn spare_at(read: Census, method: Method, size: ChamberSize, region: Size) -> Size? {
  made = allocated(read, method, size)
  people_spare(read, made, size, region)
}

test "a region that would be left in a tie isn't sure of its seat" {
  expect spare_at(census_of([1000, 150, 100]), :dhondt, 2, 0) == 699
  expect spare_at(census_of([3, 2]), each(Method.all), 1, 0) == 0
}

test "one person is enough for a minimum, for no seat, or where there's no rival" {
  method = each(Method.all)
  expect spare_at(census_of([900, 100], [0, 2]), method, 5, 1) is none
  expect spare_at(census_of([900, 100]), method, 1, 1) is none
  expect spare_at(census_of([900]), method, 7, 0) is none
}

test "so it is for a first seat that divides by zero, if every region can have one" {
  expect spare_at(census_of([900, 100]), :adams, 2, 1) is none
  expect spare_at(census_of([900, 100, 40]), :adams, 2, 1) == 59
}

fn check_with_model(read: Census, method: Method, extra: ExtraSeats) {
  size = read.reserved + extra
  made = allocated(read, method, size)
  if made.open > 0 { return }
  for region, share in made.shares {
    spare = people_spare(read, made, size, region)
    harmless = spare else (read.regions[region].population - 1)
    shrunk = with_people(read, region, -harmless)
    expect model.sure_seats(shrunk.regions, method, size, region) == share.seats
    if spare is some(people) {
      too_small = with_people(read, region, -people - 1)
      expect model.sure_seats(too_small.regions, method, size, region) < share.seats
    }
  }
}

test "the model agrees on every region's spare people" (
  small: SmallRows,
  close: CloseRows,
  method: Method,
  extra: ExtraSeats,
) {
  check_with_model(small_census(small), method, extra)
  check_with_model(close_census(close), method, extra)
}
