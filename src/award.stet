// Awards a chamber's seats to the highest bids. Level bids are taken in no particular order, so
// what comes out of here isn't fit to show until its ties have been found.
import ./census { Census, Region, Seats, max_seats }
import ./method { Bid, Method, bids_are_ranked, bids_fall }
import ./quota { Rate, fair_rate, scaled_quota, whole_quota }

part proofs/award

// What decides every bid in a chamber of one size.
pub data Contest { method: Method, rate: Rate }

pub fn Contest.new(census: Census, method: Method, size: Seats) -> Contest {
  require census.reserved <= size
  claim result.method == method and result.is_for(census, size)

  Contest { method, rate: fair_rate(census, size) }
}

pub spec fn Contest.is_for(self, census: Census, size: Seats) -> Bool {
  census.reserved <= size
    and census.regions.sum(region => scaled_quota(region, @rate)) == size * @rate.people
}

// The region's bid for one more seat than `held`.
pub fn Contest.bid(self, region: Region, held: Seats) -> Bid {
  @method.bid(@rate, region.population, held)
}

// The region has its minimum, and won any further seats with bids no lower than `cutoff`. Its bid
// for another is no higher.
pub spec fn Contest.clears_at(self, cutoff: Bid, region: Region, held: Seats) -> Bool {
  held >= region.minimum
    and (held == region.minimum or not cutoff.beats(@bid(region, held - 1)))
    and not @bid(region, held).beats(cutoff)
}

// The seats of each region, and a bid that divides the winning bids from the losing ones.
pub data Award { seats: List<Seats>, cutoff: Bid }

pub spec fn Award.is_fair(self, contest: Contest, regions: [Region]) -> Bool {
  @seats.size == regions.size
    and every i in 0..regions.size { contest.clears_at(@cutoff, regions[i], @seats[i]) }
}

type Bidder { index: Size, bid: Bid }

fn outbids(a: Bidder, b: Bidder) -> Bool { a.bid.beats(b.bid) }

pub fn award(census: Census, contest: Contest, size: Seats) -> Award {
  proved require contest.is_for(census, size)
  claim never panics
  claim terminates
  claim result.seats.sum() == size
  claim result.is_fair(contest, census.regions)

  start = head_start(census, contest, size)
  award_one_at_a_time(contest, census.regions, start, size - start.seats.sum())
}

fn award_one_at_a_time(
  contest: Contest,
  regions: [Region],
  take start: Award,
  count: Size,
) -> Award {
  proved require regions.size > 0 and start.is_fair(contest, regions)
  proved require start.seats.sum() + count <= max_seats
  claim never panics
  claim terminates
  claim result.seats.sum() == start.seats.sum() + count
  claim result.is_fair(contest, regions)

  spec given = start.seats.sum()
  var seats = start.seats, cutoff = start.cutoff
  bidders = List.filled_by(regions.size, index => Bidder {
    index,
    bid: contest.bid(regions[index], seats[index]),
  })

  var queue = Heap.of(bidders, outbids)
  for done in 0..count {
    invariant seats.size == regions.size and seats.sum() == given + done
    invariant every i in 0..regions.size { contest.clears_at(cutoff, regions[i], seats[i]) }
    invariant is_queue(contest, regions, seats, queue.items()) and is_heap(queue.items(), outbids)

    best = queue.unordered()[0]
    spec before = seats
    spec waiting = queue.items()
    proof best_bid_clears(contest, regions, seats, waiting, cutoff)
    cutoff = best.bid
    seats[best.index] += 1
    again = Bidder { index: best.index, bid: contest.bid(regions[best.index], seats[best.index]) }
    proof still_clears(contest, regions[best.index], before[best.index])
    proof bidders_are_ranked(waiting.with_item_at(0, again))
    queue.replace_first(again, outbids)
    proof queue_reordered(contest, regions, seats, waiting.with_item_at(0, again), queue.items())
  }

  Award { seats, cutoff }
}

// Awards all but two seats per region at once, so that a chamber of any size takes the same time.
fn head_start(census: Census, contest: Contest, size: Seats) -> Award {
  proved require contest.is_for(census, size)
  claim never panics
  claim terminates
  claim result.seats.sum() <= size
  claim result.is_fair(contest, census.regions)

  regions = census.regions
  if contest.method is :remainders { return whole_quotas(regions, contest, size) }

  // A divisor method can round every quota up, so one seat is held back for each region.
  smaller = size - regions.size
  if smaller < census.reserved { return minimums(regions, contest) }
  rounded_quotas(regions, contest, fair_rate(census, smaller), smaller)
}

fn whole_quotas(regions: [Region], contest: Contest, size: Seats) -> Award {
  proved require contest.method is :remainders
  proved require regions.sum(region => scaled_quota(region, contest.rate))
    == size * contest.rate.people
  claim result.seats.sum() <= size
  claim result.is_fair(contest, regions)

  seats = regions.map(region => Seats(whole_quota(region, contest.rate)))
  proof quotas_fit(regions, contest.rate, size, seats, 0)

  Award { seats, cutoff: contest.method.price(contest.rate) }
}

fn rounded_quotas(regions: [Region], contest: Contest, rate: Rate, size: Seats) -> Award {
  proved require contest.method is not :remainders
  proved require regions.sum(region => scaled_quota(region, rate)) == size * rate.people
  proved require size < max_seats
  claim never panics
  claim result.seats.sum() <= size + regions.size
  claim result.is_fair(contest, regions)

  seats = regions.map(region => rounded_quota(region, contest, rate))
  proof quotas_fit(regions, rate, size, seats, 1)
  Award { seats, cutoff: contest.method.price(rate) }
}

fn rounded_quota(region: Region, contest: Contest, rate: Rate) -> Seats {
  proved require contest.method is not :remainders
  proved require whole_quota(region, rate) < max_seats
  claim never panics
  claim result <= whole_quota(region, rate) + 1
  claim contest.clears_at(contest.method.price(rate), region, result)

  whole = Seats(whole_quota(region, rate))
  proof if whole > region.minimum { bid_within_quota(contest, rate, region, whole - 1) }
  if not contest.bid(region, whole).beats(contest.method.price(rate)) { return whole }
  rounded = Seats(whole + 1)
  proof bid_past_quota(contest, rate, region, rounded)
  rounded
}

fn minimums(regions: [Region], contest: Contest) -> Award {
  claim result.seats.sum() == regions.sum(region => region.minimum)
  claim result.is_fair(contest, regions)

  Award { seats: regions.map(region => region.minimum), cutoff: Bid.highest() }
}
