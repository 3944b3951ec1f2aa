// Which regions miss another seat by only a few people. Any region can, since a small one with a
// weaker bid may need fewer people than the runner-up.
import ./allocation { Allocation, Share }
import ./award { Contest }
import ./census { Census, ChamberSize, Region, max_population }
import ./comparison { minimums_take_all, only_its_quota_grows }
import ./halving { next_try }
import ./last_seat { last_bid, last_winners, runner_up }
import ./method { Bid }
import ./quota { Rate, scaled_quota }
import ./shortfall {
  gain_is_from_a_rival, is_enough, is_rerun, is_too_few, more_still_outbid, next_bid,
  none_is_too_few, outbids, outbids_any, people_short, would_gain,
}

part proofs/near_miss

// A miss is near if it's by no more than one in this many of the people per seat.
pub const near_miss_ratio = 500

pub data NearMiss { region: Size, people: Size }

// There's no tie, and just so many more people would make the region sure of another seat. That's
// no more than 1/500 of the people per seat, and the census has room for them.
pub spec fn NearMiss.is_real(self, census: Census, made: Allocation, size: ChamberSize) -> Bool {
  made.open == 0
    and 1 <= @people <= max_population - census.population
    and @people * 500 * size <= census.population
    and is_enough(census, made, size, @region, @people)
    and is_too_few(census, made, size, @region, @people - 1)
}

// There's a tie, or even the most people that count as near would be too few.
pub spec fn has_no_near_miss(
  census: Census,
  made: Allocation,
  size: ChamberSize,
  region: Size,
) -> Bool {
  limit = min(census.population / (500 * size), max_population - census.population)
  made.open > 0 or is_too_few(census, made, size, region, limit)
}

// It needs fewer people, or else it's the smaller region, or else it's the first by name.
pub spec fn NearMiss.is_closer(self, other: NearMiss, regions: [Region]) -> Bool {
  if @people != other.people { return @people < other.people }
  regions.get(@region) is some(a)
    and regions.get(other.region) is some(b)
    and (a.population < b.population or (a.population == b.population and a.name < b.name))
}

// Returns them closest first.
pub fn near_misses(census: Census, made: Allocation, size: ChamberSize) -> List<NearMiss> {
  proved require made.is_for(census, size)
  claim never panics
  claim terminates
  claim every miss in result { miss.is_real(census, made, size) }
  claim every i in 0..census.regions.size {
    has_no_near_miss(census, made, size, i) or any miss in result { miss.region == i }
  }

  claim result.all_distinct(miss => miss.region)
  claim every j in 0..result.size {
    every i in 0..j { not result[j].is_closer(result[i], census.regions) }
  }

  if made.open > 0 { return [] }

  limit = near_miss_limit(census, size)
  var misses = List<NearMiss>()
  tried = contenders(census, made, size, limit)
  for done, region in tried {
    invariant every miss in misses {
      miss.is_real(census, made, size) and tried[..done].has(miss.region)
    }

    invariant misses.all_distinct(miss => miss.region)
    invariant every i in tried[..done] {
      is_too_few(census, made, size, i, limit) or any miss in misses { miss.region == i }
    }

    people = people_short(census, made, size, region, limit) else continue
    misses.push(NearMiss { region, people })
  }

  misses.sort_by(miss => {
    (miss.people, census.regions[miss.region].population, census.regions[miss.region].name[..])
  })

  misses
}

// Thousands of regions may have a near miss, so this doesn't work out each one's figure.
pub fn closest_near_miss(census: Census, made: Allocation, size: ChamberSize) -> NearMiss? {
  proved require made.is_for(census, size)
  claim never panics
  claim terminates
  claim match result {
    some(closest) => closest.is_real(census, made, size) and every other: NearMiss {
      if other.region < census.regions.size and other.is_closer(closest, census.regions) {
        is_too_few(census, made, size, other.region, other.people)
      }
    }
    none => every i in 0..census.regions.size { has_no_near_miss(census, made, size, i) }
  }

  if made.open > 0 { return none }

  // Start from the runner-up's figure, which the closest can't exceed, to leave few contenders.
  limit = near_miss_limit(census, size)
  guess = runner_up(census, made).map(i => people_short(census, made, size, i, limit) else limit)
    else limit

  proof none_gains_with_none(census, made, size)
  var closest: NearMiss? = none, too_few = 0, enough = limit + 1
  while enough - too_few > 1 {
    invariant 0 <= too_few < enough <= limit + 1
    invariant every i in 0..census.regions.size { is_too_few(census, made, size, i, too_few) }
    invariant match closest {
      some(miss) => miss.people == enough <= limit and is_smallest_to_gain(census, made, size, miss)
      none => enough > limit
    }

    people = next_try(guess, too_few, enough)
    match smallest_to_gain(census, made, size, people) {
      some(closer) => (closest, enough) = (closer, people)
      none => too_few = people
    }
  }

  closest
}

fn near_miss_limit(census: Census, size: ChamberSize) -> Size {
  min(census.population / (near_miss_ratio * size), max_population - census.population)
}

// Of the regions that so many more people would make sure of another seat, returns the smallest,
// and then the first by name.
fn smallest_to_gain(
  census: Census,
  made: Allocation,
  size: ChamberSize,
  people: Size,
) -> NearMiss? {
  proved require made.is_for(census, size), made.open == 0
  proved require census.population + people <= max_population
  claim never panics
  claim terminates
  claim match result {
    some(miss) => miss.people == people and is_smallest_to_gain(census, made, size, miss)
    none => every i in 0..census.regions.size { is_too_few(census, made, size, i, people) }
  }

  region = try contenders(census, made, size, people)
    .sorted_by(i => (census.regions[i].population, census.regions[i].name[..]))
    .first_where(i => would_gain(census, made, size, i, people))
  NearMiss { region, people }
}

// Returns every region that so many more people would make sure of another seat, and seldom any
// other. It takes no longer than trying a few regions does.
fn contenders(census: Census, made: Allocation, size: ChamberSize, people: Size) -> List<Size> {
  proved require made.is_for(census, size), made.open == 0
  proved require census.population + people <= max_population
  claim never panics
  claim terminates
  claim result.all_distinct(i => i) and every i in result { i < census.regions.size }
  claim every i in 0..census.regions.size {
    result.has(i) or is_too_few(census, made, size, i, people)
  }

  proof none_gains_with_none(census, made, size)
  if people == 0 { return [] }

  // A region has to outbid a winner, at a rate that's somewhere between these two. A lead over
  // another region moves one way with the rate, so it would outbid that winner at one of them.
  diluted = Allocation { ..made, contest: diluted_contest(census, made.contest, size, people) }
  proof gainers_outbid(census, made, size, people, diluted.contest)
  weakest = weakest_winning_bid(census, made) else return []
  weakest_diluted = weakest_winning_bid(census, diluted) else return []

  var places = List<Size>()
  for i, region in census.regions {
    invariant places.all_distinct(k => k) and every k in places { k < i }
    invariant every k in 0..i { places.has(k) or is_too_few(census, made, size, k, people) }

    proof outbids_weakest(census, made, made.contest, weakest, i, people)
    proof outbids_weakest(census, made, diluted.contest, weakest_diluted, i, people)
    held = made.shares[i].seats
    if next_bid(made.contest, region, held, people).beats(weakest)
        or next_bid(diluted.contest, region, held, people).beats(weakest_diluted) {
      places.push(i)
    }
  }

  places
}

fn weakest_winning_bid(census: Census, made: Allocation) -> Bid? {
  proved require made.shares.size == census.regions.size
  claim never panics
  claim terminates
  claim match result {
    some(weakest) => beats_no_winner(weakest, made.contest, census.regions, made.shares)
    none => every i, region in census.regions { made.shares[i].seats <= region.minimum }
  }

  last_bid(census, made, try last_winners(census, made).first())
}

// More people leave fewer seats for each, and fewest if they all count, as they would in a new
// region with no minimum. Only largest remainders goes by that rate.
fn diluted_contest(census: Census, contest: Contest, size: ChamberSize, people: Size) -> Contest {
  proved require contest.is_for(census, size)
  proved require 1 <= people <= max_population - census.population
  claim never panics
  claim terminates
  claim is_diluted(result, contest, census, size, people)

  if contest.method is not :remainders { return contest }
  newcomers = Region { name: "", population: people }
  grown = Census.of(census.regions + [newcomers]) else panic("the census has room for them")
  Contest.new(grown, :remainders, size)
}
