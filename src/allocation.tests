import ./samples { census_of }

fn allocated(read: Census, method: Method, size: Seats) -> Allocation {
  allocate(read, method, size) else panic("that size is impossible")
}

fn sure(seats: Seats) -> Share { Share { seats } }
fn tied(seats: Seats) -> Share { Share { seats, is_tied: true } }

test "a size below the minimums is impossible, and one that equals them isn't" {
  method = each(Method.all)
  read = census_of([100, 1], [1, 4])
  expect allocate(read, method, 4) is none
  expect allocated(read, method, 5).shares == [sure(1), sure(4)]
}

test "three equal regions tie for two seats, and then share three" {
  method = each(Method.all)
  read = census_of([7, 7, 7])
  five = allocated(read, method, 5)
  expect five.shares == [tied(1), tied(1), tied(1)] and five.open == 2
  six = allocated(read, method, 6)
  expect six.shares == [sure(2), sure(2), sure(2)] and six.open == 0
}

test "regions of different sizes can tie, and one person breaks the tie" {
  expect allocated(census_of([200, 100, 10]), :dhondt, 2).shares == [tied(1), tied(0), sure(0)]
  expect allocated(census_of([201, 100, 10]), :dhondt, 2).shares == [sure(2), sure(0), sure(0)]
}

test "one person in a trillion decides the last of a million seats" {
  method = each(Method.all)
  read = census_of([499_999_999_999, 500_000_000_000])
  expect allocated(read, method, 999_999).shares == [sure(499_999), sure(500_000)]
}
