import ./census { ChamberSize }
import ./method { Method }
import ./model
import ./samples { ExtraSeats, SmallRows, allocated, census_of, small_census }

fn last_seat_at(read: Census, method: Method, size: ChamberSize) -> LastSeat {
  last_seat(read, allocated(read, method, size))
}

test "the runner-up is another region, even if the winner has the next bid too" {
  read = census_of([1000, 150, 100])
  expect last_seat_at(read, :dhondt, 2) == :won([0], [1])
}

test "under largest remainders, the smallest remainder that won is the last seat" {
  // The quotas are 4.286, 4.286 and 1.429.
  expect last_seat_at(census_of([6, 6, 2]), :remainders, 10) == :won([2], [0, 1])
}

test "level bids are a tie until there are seats for them all" {
  read = census_of([200, 100, 10])
  expect last_seat_at(read, :dhondt, 2) == :tied([0, 1])
  expect last_seat_at(read, :dhondt, 3) == :won([0, 1], [2])
}

expect last_seat_at(census_of([5, 3], [1, 1]), :adams, 2) == :reserved
expect last_seat_at(census_of([5]), :dean, 3) == :won([0], [])

test "under a divisor method, a lone winner is who the new seat went to" (
  rows: SmallRows,
  method: Method,
  extra: ExtraSeats,
) {
  read = small_census(rows)
  size = read.reserved + extra
  if method is not :remainders and last_seat_at(read, method, size) is :won([winner], _) {
    expect model.sure_seats(read.regions, method, size, winner)
      == model.sure_seats(read.regions, method, size - 1, winner) + 1
  }
}
