// How far a region's seats are from its exact share of the chamber, which takes no account of
// minimums.
import ./census { ChamberSize, Population, Seats }

// Percentages fade as the chamber grows, while rounding still costs as many seats as ever.
// `steps` are where each shade begins, in hundredths of the exact share or of a seat.
pub table Measure | steps: [Int; 4] {
  percent         | [1, 3, 10, 25]
  seats           | [10, 25, 50, 100]
}

// Above zero for a region that's overrepresented, and below for one that's underrepresented.
pub type Shade = Int where -4 <= it <= 4

// A region with `population` of the `total` people has `seats` in a chamber of `size`.
pub data Balance { seats: Seats, size: ChamberSize, population: Population, total: Population }

// The seats that the region has beyond its exact share, multiplied by `total`.
fn Balance.surplus(self) -> Int { @seats * @total - @size * @population }

pub fn Balance.shade(self, measure: Measure) -> Shade {
  claim never panics

  // No region is shaded on the wrong side.
  claim if result > 0 { @seats * @total > @size * @population }
  claim if result < 0 { @seats * @total < @size * @population }

  // Each shade begins just where the legend says.
  claim every depth in 1..=4 { (result.abs() >= depth) == @is_off_by(measure, depth) }

  whole = match measure {
    :percent => i128(@size) * @population
    :seats => i128(@total)
  }

  depth = measure.steps.count(step => i128(@surplus().abs()) * 100 >= whole * step)
  if @surplus() < 0 { -depth } else if @surplus() > 0 { depth } else { 0 }
}

// Whether the seats differ from the exact share by at least the legend's figure for that depth.
pub spec fn Balance.is_off_by(self, measure: Measure, depth: Int) -> Bool {
  require 1 <= depth <= 4

  // Both are multiplied by `total`.
  exact = @size * @population
  gap = (@seats * @total - exact).abs()
  match measure {
    :percent => 100 * gap >= [1, 3, 10, 25][depth - 1] * exact
    :seats => [10, 4, 2, 1][depth - 1] * gap >= @total  // a tenth, a quarter, a half and a whole
  }
}

test "each shade begins exactly at its step" {
  // The exact share is 100 seats.
  shades = [74, 75, 76, 97, 99, 100, 101, 102, 103, 110, 125].map(seats => {
    Balance { seats, size: 1000, population: 7, total: 70 }.shade(:percent)
  })

  expect shades == [-4, -4, -3, -2, -1, 0, 1, 1, 2, 3, 4]
}

test "half a seat is a deep shade in seats, and none in percent of a large share" {
  balance = Balance { seats: 501, size: 1001, population: 1, total: 2 }
  expect balance.shade(:seats) == 3 and balance.shade(:percent) == 0
}
