import ./model
import ./samples { SmallRows, census_of, small_census }

// Returns the size that a search stops at, and the region that it names.
fn nearest(
  read: Census,
  target: Target,
  method: Method,
  direction: Direction,
  from: ChamberSize,
) -> (Int, Int)? {
  var search = Search { target, methods: [method], direction, reached: from }
  loop {
    match search.advance(read, 3) {
      :found(_, region) => return (Int(search.reached), Int(region))
      :no_more => return none
      :still_looking => {}
    }
  }
}

test "the Alabama paradox is found from either side, and not from where it is" {
  read = census_of([600, 600, 200])
  expect nearest(read, :reversal, :remainders, :larger, 5) == (11, 2)
  expect nearest(read, :reversal, :remainders, :smaller, 17) == (11, 2)
  expect nearest(read, :reversal, :remainders, :larger, 11) == (18, 2)
  expect nearest(read, :reversal, :remainders, :smaller, 4) is none
}

test "one region's gains and losses are found" {
  read = census_of([600, 600, 200])
  expect nearest(read, :loss_for(2), :remainders, :larger, 5) == (11, 2)
  expect nearest(read, :loss_for(0), :remainders, :smaller, 100) is none
  expect nearest(read, :gain_for(2), :remainders, :larger, 5) == (10, 2)
  expect nearest(read, :gain_for(2), :dhondt, :larger, 7) == (14, 2)
}

test "ties and near misses are found" {
  expect nearest(census_of([500, 300]), :tie, :dhondt, :larger, 1) == (7, 0)
  expect nearest(census_of([500_001, 300_000]), :near_miss, :dhondt, :larger, 1) == (7, 1)
}

test "a search crosses impossible sizes, and ends at the end of the axis" {
  read = census_of([1, 1], [20, 20])
  expect nearest(read, :tie, :adams, :larger, 1) == (41, 0)
  expect nearest(read, :tie, :adams, :smaller, 41) is none
  expect nearest(read, :tie, :adams, :larger, 999_999) is none
}

fn model_has_reversal(read: Census, method: Method, size: Int) -> Bool {
  before = model.outcomes(read.regions, method, size - 1)
  after = model.outcomes(read.regions, method, size)
  not before.is_empty() and List.filled_by(read.regions.size, i => i).any(region => {
    (fewest, most) = model.seat_range(before, region)
    (fewest_after, most_after) = model.seat_range(after, region)
    fewest_after < fewest or most_after < most
  })
}

test "jumps visit just the model's reversals, and a divisor method has none" (
  rows: SmallRows,
  method: Method,
) {
  read = small_census(rows)
  var visited = List<Int>(), from = 41
  while nearest(read, :reversal, method, :smaller, from) is some((size, _)) {
    visited.push(size)
    from = size
  }

  expect visited
    == List.filled_by(40, i => 40 - i).filter(size => model_has_reversal(read, method, size))
  expect method is :remainders or visited.is_empty()
}

test "being tied for the same seat at two sizes in a row isn't a reversal" {
  read = census_of([600, 300, 100])
  expect model.outcomes(read.regions, :remainders, 4).sorted() == [[2, 1, 1], [3, 1, 0]]
  expect model.outcomes(read.regions, :remainders, 5).sorted() == [[3, 1, 1], [3, 2, 0]]
  expect Target.reversal.find(read, :remainders, 5) is none
}
