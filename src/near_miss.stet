// Which regions miss another seat by only a few people. Any region can, since a small one with a
// weaker bid may need fewer people than the runner-up.
import ./allocation { Allocation }
import ./award { Contest }
import ./census { Census, ChamberSize, Region, max_population }
import ./last_seat { last_bid, last_winners, runner_up }
import ./method { Bid }
import ./shortfall { is_enough, is_too_few, next_bid, people_short, would_gain }

// A miss is near if it's by no more than one in this many of the people per seat.
pub const near_miss_ratio = 500

pub data NearMiss { region: Size, people: Size }

// There's no tie, and just so many more people would make the region sure of another seat. That's
// no more than 1/500 of the people per seat, and the census has room for them.
pub spec fn NearMiss.is_real(self, census: Census, made: Allocation, size: ChamberSize) -> Bool {
  made.open == 0
    and 1 <= @people <= max_population - census.population
    and @people * 500 * size <= census.population
    and is_enough(census, made, size, @region, @people)
    and is_too_few(census, made, size, @region, @people - 1)
}

// It needs fewer people, or else it's the smaller region, or else it's the first by name.
pub spec fn NearMiss.is_closer(self, other: NearMiss, regions: [Region]) -> Bool {
  if @people != other.people { return @people < other.people }
  regions.get(@region) is some(a)
    and regions.get(other.region) is some(b)
    and (a.population < b.population or (a.population == b.population and a.name < b.name))
}

// Returns them closest first.
pub fn near_misses(census: Census, made: Allocation, size: ChamberSize) -> List<NearMiss> {
  proved require made.is_for(census, size)
  claim never panics
  claim terminates
  claim every miss: NearMiss { result.has(miss) == miss.is_real(census, made, size) }
  claim result.all_distinct(miss => miss.region)
  claim every j in 0..result.size {
    every i in 0..j { not result[j].is_closer(result[i], census.regions) }
  }

  if made.open > 0 { return [] }

  limit = near_miss_limit(census, size)
  var misses = List<NearMiss>()
  for region in contenders(census, made, size, limit) {
    people = people_short(census, made, size, region, limit) else continue
    misses.push(NearMiss { region, people })
  }

  misses.sort_by(miss => {
    (miss.people, census.regions[miss.region].population, census.regions[miss.region].name[..])
  })

  misses
}

// Thousands of regions may have a near miss, so this doesn't work out each one's figure.
pub fn closest_near_miss(census: Census, made: Allocation, size: ChamberSize) -> NearMiss? {
  proved require made.is_for(census, size)
  claim never panics
  claim terminates
  claim if result is some(closest) { closest.is_real(census, made, size) }
  claim every miss: NearMiss {
    if miss.is_real(census, made, size) {
      result is some(closest) and not miss.is_closer(closest, census.regions)
    }
  }

  if made.open > 0 { return none }

  // The closest needs no more people than the runner-up, and few regions contend with so few.
  var most = near_miss_limit(census, size)
  if runner_up(census, made) is some(region) {
    most = people_short(census, made, size, region, most) else most
  }

  var closest = try smallest_to_gain(census, made, size, most), too_few = 0
  while closest.people - too_few > 1 {
    people = (too_few + closest.people) / 2
    match smallest_to_gain(census, made, size, people) {
      some(closer) => closest = closer
      none => too_few = people
    }
  }

  closest
}

fn near_miss_limit(census: Census, size: ChamberSize) -> Size {
  min(census.population / (near_miss_ratio * size), max_population - census.population)
}

// Of the regions that so many more people would make sure of another seat, returns the smallest,
// and then the first by name.
fn smallest_to_gain(
  census: Census,
  made: Allocation,
  size: ChamberSize,
  people: Size,
) -> NearMiss? {
  region = try contenders(census, made, size, people)
    .sorted_by(i => (census.regions[i].population, census.regions[i].name[..]))
    .first_where(i => would_gain(census, made, size, i, people))
  NearMiss { region, people }
}

// Returns every region that so many more people would make sure of another seat, and seldom any
// other. It takes no longer than trying a few regions does.
fn contenders(census: Census, made: Allocation, size: ChamberSize, people: Size) -> List<Size> {
  if people == 0 { return [] }

  // A region has to outbid a winner, at a rate that's somewhere between these two. A lead over
  // another region moves one way with the rate, so it would outbid that winner at one of them.
  diluted = Allocation { ..made, contest: diluted_contest(census, made.contest, size, people) }
  weakest = weakest_winning_bid(census, made) else return []
  weakest_diluted = weakest_winning_bid(census, diluted) else return []

  var places = List<Size>()
  for i, region in census.regions {
    held = made.shares[i].seats
    if next_bid(made.contest, region, held, people).beats(weakest)
        or next_bid(diluted.contest, region, held, people).beats(weakest_diluted) {
      places.push(i)
    }
  }

  places
}

fn weakest_winning_bid(census: Census, made: Allocation) -> Bid? {
  last_bid(census, made, try last_winners(census, made).first())
}

// More people leave fewer seats for each, and fewest if they all count, as they would in a new
// region with no minimum. Only largest remainders goes by that rate.
fn diluted_contest(census: Census, contest: Contest, size: ChamberSize, people: Size) -> Contest {
  if contest.method is not :remainders { return contest }
  newcomers = Region { name: "", population: people }
  grown = Census.of(census.regions + [newcomers]) else panic("the census has room for them")
  Contest.new(grown, :remainders, size)
}
