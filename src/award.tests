import ./samples { census_of }

table textbook_seats(method: Method) -> [Seats; 5] {
  :remainders      => [9, 7, 5, 4, 1]
  :sainte_lague    => [9, 8, 5, 3, 1]
  :dhondt          => [10, 7, 5, 3, 1]
  :huntington_hill => [9, 7, 6, 3, 1]
  :dean            => [9, 7, 5, 4, 1]
  :adams           => [9, 7, 5, 3, 2]
}

test "Balinski and Young's example, on which the five divisor methods all differ" {
  method = each(Method.all)
  read = census_of([9061, 7179, 5259, 3319, 1182])
  expect award(read, Contest.new(read, method, 26), 26).seats == textbook_seats(method)
}

test "the head start leaves at most two seats per region, even in the largest chamber" {
  method = each(Method.all)
  read = census_of([999_999_999_000, 997, 2, 1], [0, 0, 400_000])
  start = head_start(read, Contest.new(read, method, max_seats), max_seats)
  expect max_seats - start.seats.sum() <= 2 * read.regions.size
}
