const any_rate = Rate { seats: 1, people: 1 }

table level_pair(method: Method) -> (Int, Int, Int, Int) {
  :remainders      => (5, 1, 7, 3)   // 5 - 1 and 7 - 3
  :sainte_lague    => (3, 1, 7, 3)   // 3 / 1.5 and 7 / 3.5
  :dhondt          => (2, 1, 4, 3)   // 2 / 2 and 4 / 4
  :huntington_hill => (1, 1, 6, 8)   // 1 / sqrt(2) and 6 / sqrt(72)
  :dean            => (7, 1, 18, 3)  // 7 / (4 / 3) and 18 / (24 / 7)
  :adams           => (1, 1, 3, 3)   // 1 / 1 and 3 / 3
}

test "each method has its own divisor" {
  method = each(Method.all)
  (small, small_seats, large, large_seats) = level_pair(method)
  bid = method.bid(any_rate, small, small_seats)
  expect bid.is_level_with(method.bid(any_rate, large, large_seats))
  expect method.bid(any_rate, large + 1, large_seats).beats(bid)
}

test "a difference that floating point would lose decides a seat" {
  // 768,398,401 squared is one more than twice 543,339,720 squared.
  hill = Method.huntington_hill
  expect hill.bid(any_rate, 768_398_401, 3).beats(hill.bid(any_rate, 543_339_720, 2))
}

test "where a first seat divides by zero, it beats any other, and goes by population" {
  method = each(Method.huntington_hill, Method.dean, Method.adams)
  expect method.bid(any_rate, 1, 0).beats(method.bid(any_rate, max_population, 1))
  expect method.bid(any_rate, 2, 0).beats(method.bid(any_rate, 1, 0))
}
