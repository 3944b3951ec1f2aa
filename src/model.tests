// The methods as a textbook gives them, slowly, and with none of the program's arithmetic. Where
// there's a tie, the model follows every way of breaking it.
import ./census { Region }
import ./method { Method }

// Returns every way that the seats could go, which is none at all if the size is impossible.
pub fn outcomes(regions: [Region], method: Method, size: Int) -> List<List<Int>> {
  minimums = regions.map(region => Int(region.minimum))
  if minimums.sum() > size { return [] }
  if method is :remainders { return by_remainders(regions, size) }

  var found: List<List<Int>> = [minimums]
  for _ in minimums.sum()..size {
    found = with_one_more(found, (seats, a, b) => {
      has_priority(method, regions[a].population, seats[a], regions[b].population, seats[b])
    })
  }

  found
}

// Gives one more seat, in turn, to each region that no other is ahead of.
fn with_one_more(found: [List<Int>], is_ahead: fn([Int], Int, Int) -> Bool) -> List<List<Int>> {
  var next = List<List<Int>>()
  for seats in found {
    for winner in 0..seats.size {
      if List.filled_by(seats.size, rival => is_ahead(seats, rival, winner)).has(true) { continue }
      var more = copy seats
      more[winner] += 1
      next.push_unique(more)
    }
  }

  next
}

// The square of the divisor, as a numerator and a denominator.
fn squared_divisor(method: Method, held: Int) -> (i128, i128) {
  low = i128(held)
  high = low + 1
  match method {
    :adams => (low * low, 1)
    :dean => (4 * low * low * high * high, (low + high) * (low + high))
    :huntington_hill => (low * high, 1)
    :sainte_lague => ((low + high) * (low + high), 4)
    :dhondt => (high * high, 1)
    :remainders => panic("it has no divisor")
  }
}

fn has_priority(
  method: Method,
  people: Int,
  held: Int,
  rival_people: Int,
  rival_held: Int,
) -> Bool {
  (over, under) = squared_divisor(method, held)
  (rival_over, rival_under) = squared_divisor(method, rival_held)
  if over == 0 and rival_over == 0 { return people > rival_people }
  under * rival_over * people * people > rival_under * over * rival_people * rival_people
}

fn by_remainders(regions: [Region], size: Int) -> List<List<Int>> {
  // One at a time, regions whose quotas are below their minimums take those and drop out.
  var sharing = List.filled_by(regions.size, i => i), seats_left = size
  var people = regions.sum(region => Int(region.population))
  while sharing.find_where(i => regions[i].population * seats_left < regions[i].minimum * people)
      is some(at) {
    dropped = regions[sharing.remove(at)]
    seats_left -= dropped.minimum
    people -= dropped.population
  }

  var whole = regions.map(region => Int(region.minimum)), remainders = List.filled(regions.size, -1)
  for i in sharing {
    whole[i] = regions[i].population * seats_left / people
    remainders[i] = regions[i].population * seats_left % people
  }

  var found: List<List<Int>> = [whole]
  for _ in whole.sum()..size {
    found = with_one_more(found, (seats, a, b) => {
      seats[b] > whole[b] or (seats[a] == whole[a] and remainders[a] > remainders[b])
    })
  }

  found
}

// Returns the fewest and the most seats that a region has in any of the outcomes.
pub fn seat_range(found: [List<Int>], region: Int) -> (Int, Int) {
  seats = found.map(outcome => outcome[region]).sorted()
  (seats[0], seats[seats.size - 1])
}

// Returns the seats that a region has however a tie is broken.
pub fn sure_seats(regions: [Region], method: Method, size: Int, region: Int) -> Int {
  seat_range(outcomes(regions, method, size), region).0
}

// Returns each region's mark for what one more seat did to it, in a chamber that's now of this
// size.
pub fn change_marks(regions: [Region], method: Method, size: Int) -> List<Text> {
  before = outcomes(regions, method, size - 1)
  after = outcomes(regions, method, size)
  List.filled_by(regions.size, region => {
    if before.is_empty() { return "" }
    (had, might_have_had) = seat_range(before, region)
    (has, might_have) = seat_range(after, region)
    if might_have < had { return "▼" }
    if has < had or might_have < might_have_had { return "▽" }
    if has > had { "▲" } else { "" }
  })
}

// Returns each region that has a near miss, and how many people short it is, closest first. It adds
// one person at a time, and shares the seats again.
pub fn near_misses(regions: [Region], method: Method, size: Int) -> List<(Int, Int)> {
  [seats] = outcomes(regions, method, size) else return []
  total = regions.sum(region => Int(region.population))
  var found = List<(Int, Int)>()
  for region, held in seats {
    var grown = copy regions, more = 1
    while more * 500 * size <= total {
      grown[region].population += 1
      if sure_seats(grown, method, size, region) > held {
        found.push((region, more))
        break
      }

      more += 1
    }
  }

  found.sorted_by(((region, more)) => (more, regions[region].population, regions[region].name[..]))
}

// Returns the regions that would have fewer seats than today, by some way of settling a tie.
pub fn losers(regions: [Region], method: Method, size: Int) -> List<Int> {
  found = outcomes(regions, method, size)
  List.filled_by(regions.size, i => i).filter(i => {
    found.any(seats => seats[i] < (regions[i].present else panic("they all have some")))
  })
}

pub fn is_safe(regions: [Region], method: Method, size: Int) -> Bool {
  size > 0
    and size >= regions.sum(region => Int(region.minimum))
    and losers(regions, method, size).is_empty()
}
