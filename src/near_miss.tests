import random
import ./method { Method }
import ./samples { allocated, census_of, with_people }
import ./shortfall { Shortfall, runner_up_shortfall }

fn closest_at(read: Census, method: Method, size: ChamberSize) -> NearMiss? {
  closest_near_miss(read, allocated(read, method, size), size)
}

test "a miss is near up to one in 500 of the people per seat" {
  for needed in [19, 20, 21] {
    // There are just over 10,000 people per seat, so the limit is 20.
    read = census_of([5000 + needed - 1, 5000])
    expect runner_up_shortfall(read, allocated(read, :dhondt, 1), 1)
      == Shortfall { region: 1, people: needed }
    expect closest_at(read, :dhondt, 1)
      == if needed <= 20 { some(NearMiss { region: 1, people: needed }) } else { none }
  }
}

test "of regions that are equally short and equally small, the closest is the first by name" {
  regions = [("Top", 5001), ("Yew", 5000), ("Ash", 5000), ("Elm", 5000)].map(
    ((name, population)) => Region { name, population }
  )
  read = Census.of(regions) else panic("that isn't a census")
  expect closest_at(read, each(Method.all), 1) == NearMiss { region: 2, people: 2 }
}

test "a size with a tie has no near miss, however close another region is" {
  expect closest_at(census_of([5000, 5000, 4999]), each(Method.all), 1) is none
}

test "a miss isn't near if the census has no room for the people" {
  expect closest_at(census_of([500_000_000_000, 499_999_999_998]), :dhondt, 1) is none
  expect closest_at(census_of([499_999_999_999, 499_999_999_998]), :dhondt, 1)?.people == 2
}

fn gains(read: Census, made: Allocation, size: ChamberSize, region: Size, people: Size) -> Bool {
  grown = with_people(read, region, people)
  allocated(grown, made.contest.method, size).shares[region].seats > made.shares[region].seats
}

// Too many regions for the model. One is often so large that the others' growth takes its seat.
test "in a crowd of regions, sharing the seats again finds the same near misses" (
  method: Method,
  seed: u64,
) {
  var rng = random.new(seed)
  spread = Int(10).pow(1 + rng.below(4))
  var populations = List.filled_by(40, _ => (1 + rng.below(3)) * 100_000 + rng.below(spread))
  populations[0] *= Int(10).pow(rng.below(4))
  read = census_of(populations, List.filled_by(rng.below(40), _ => rng.below(2)))
  for size in (read.reserved + 1)..(read.reserved + 40) {
    made = allocated(read, method, size)
    misses = near_misses(read, made, size)
    expect closest_near_miss(read, made, size) == misses.first()
    for region in 0..populations.size {
      if misses.first_where(miss => miss.region == region) is some(miss) {
        expect gains(read, made, size, region, miss.people)
        expect not gains(read, made, size, region, miss.people - 1)
      } else {
        expect made.open > 0 or not gains(read, made, size, region, read.population / (500 * size))
      }
    }
  }
}
