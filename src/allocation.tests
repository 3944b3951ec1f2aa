import random
import ./model
import ./samples { SmallRows, allocated, census_of, small_census }

fn sure(seats: Seats) -> Share { Share { seats } }
fn tied(seats: Seats) -> Share { Share { seats, is_tied: true } }

test "a size below the minimums is impossible, and one that equals them isn't" {
  method = each(Method.all)
  read = census_of([100, 1], [1, 4])
  expect allocate(read, method, 4) is none
  expect allocated(read, method, 5).shares == [sure(1), sure(4)]
}

test "three equal regions tie for two seats, and then share three" {
  method = each(Method.all)
  read = census_of([7, 7, 7])
  five = allocated(read, method, 5)
  expect five.shares == [tied(1), tied(1), tied(1)] and five.open == 2
  six = allocated(read, method, 6)
  expect six.shares == [sure(2), sure(2), sure(2)] and six.open == 0
}

test "regions of different sizes can tie, and one person breaks the tie" {
  expect allocated(census_of([200, 100, 10]), :dhondt, 2).shares == [tied(1), tied(0), sure(0)]
  expect allocated(census_of([201, 100, 10]), :dhondt, 2).shares == [sure(2), sure(0), sure(0)]
}

test "one person in a trillion decides the last of a million seats" {
  method = each(Method.all)
  read = census_of([499_999_999_999, 500_000_000_000])
  expect allocated(read, method, 999_999).shares == [sure(499_999), sure(500_000)]
}

fn expect_same_as_model(read: Census, method: Method, size: Seats) {
  outcomes = model.outcomes(read.regions, method, size)
  made = allocate(read, method, size) else {
    expect outcomes.is_empty()
    return
  }

  for i, share in made.shares {
    expect (Int(share.seats), share.at_most()) == model.seat_range(outcomes, i)
  }
}

type ModelSize = Int where 0 <= it <= 60

test "small censuses agree with the model" (rows: SmallRows, method: Method, size: ModelSize) {
  expect_same_as_model(small_census(rows), method, size)
}

test "every census of three regions with up to five people each agrees with the model" {
  method = each(Method.all)
  minimums = each([0, 0, 0], [1, 1, 1], [3, 0, 1])
  for code in 0..125 {
    read = census_of([code % 5 + 1, code / 5 % 5 + 1, code / 25 + 1], minimums)
    for size in 0..=16 { expect_same_as_model(read, method, size) }
  }
}

test "censuses with very unequal populations agree with the model" {
  method = each(Method.all)
  var rng = random.new(1)
  for _ in 0..100 {
    populations = List.filled_by(8, _ => 1 + rng.below(Int(10).pow(1 + rng.below(10))))
    read = census_of(populations, List.filled_by(8, _ => rng.below(4)))
    expect_same_as_model(read, method, rng.below(150))
  }
}

test "the order of the regions changes nothing" (
  rows: SmallRows,
  method: Method,
  extra: Seats,
  seed: u64,
) {
  read = small_census(rows)
  size = min(read.reserved + extra, 1_000_000)
  var order = List.filled_by(rows.size, i => i), rng = random.new(seed)
  rng.shuffle(edit order)
  shuffled = Census.of(order.map(i => read.regions[i])) else panic("it has the same regions")

  shares = allocated(read, method, size).shares
  expect allocated(shuffled, method, size).shares == order.map(i => shares[i])
}

test "the extremes of every range give an answer" {
  method = each(Method.all)
  populations = each([1, 1], [1, 999_999_999_999], [500_000_000_000, 500_000_000_000])
  minimums = each([0, 0], [1_000_000, 0], [0, 1_000_000], [999_998, 1], [1_000_000, 1_000_000])
  size = each(0, 1, 2, 999_999, 1_000_000)
  expect (allocate(census_of(populations, minimums), method, size) is none)
    == (size < minimums.sum())
}
