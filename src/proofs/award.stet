// Why the head start and the queue keep an award fair.
part of award

// Each region is in the queue once, with its current bid.
spec fn is_queue(contest: Contest, regions: [Region], seats: [Seats], queue: [Bidder]) -> Bool {
  seats.size == regions.size
    and queue.all_distinct(bidder => bidder.index)
    and (every bidder in queue {
      bidder.index < regions.size
        and bidder.bid == contest.bid(regions[bidder.index], seats[bidder.index])
    })
    and every i in 0..regions.size {
      any bidder in queue { bidder.index == i }
    }
}

proof fn bidders_are_ranked(queue: [Bidder]) { claim is_strict_weak_order(queue, outbids) }

proof fn queue_reordered(
  contest: Contest,
  regions: [Region],
  seats: [Seats],
  from: [Bidder],
  to: [Bidder],
) {
  require is_queue(contest, regions, seats, from), is_permutation(to, from)
  claim is_queue(contest, regions, seats, to)
}

// The cutoff can come down to the best bid that's waiting.
proof fn best_bid_clears(
  contest: Contest,
  regions: [Region],
  seats: [Seats],
  queue: [Bidder],
  cutoff: Bid,
) {
  require queue.size > 0, is_queue(contest, regions, seats, queue), is_heap(queue, outbids)
  require every i in 0..regions.size { contest.clears_at(cutoff, regions[i], seats[i]) }
  claim every i in 0..regions.size { contest.clears_at(queue[0].bid, regions[i], seats[i]) }

  bidders_are_ranked(queue)
  prove not queue[0].bid.beats(cutoff)
}

proof fn still_clears(contest: Contest, region: Region, held: Seats) {
  require region.minimum <= held < max_seats
  claim contest.clears_at(contest.bid(region, held), region, held + 1)
}

proof fn quotas_fit(regions: [Region], rate: Rate, size: Int, seats: [Seats], extra: Int) {
  require seats.size == regions.size
  require every i in 0..regions.size {
    (seats[i] - extra) * rate.people <= scaled_quota(regions[i], rate)
  }

  require regions.sum(region => scaled_quota(region, rate)) == size * rate.people
  claim seats.sum() <= size + extra * regions.size

  prove every n in 0..=regions.size {
    (seats[..n].sum() - extra * n) * rate.people
      <= regions[..n].sum(region => scaled_quota(region, rate))
  }
}

// Every divisor for one more seat than `held` is between `held` and `held + 1`.
pub proof fn bid_within_quota(contest: Contest, rate: Rate, region: Region, held: Seats) {
  require contest.method is not :remainders,
    (held + 1) * rate.people <= region.population * rate.seats
  claim not contest.method.price(rate).beats(contest.bid(region, held))

  spec reached = (held + 1) * rate.people
  spec quota = region.population * rate.seats
  prove reached * reached <= quota * quota
}

pub proof fn bid_past_quota(contest: Contest, rate: Rate, region: Region, held: Seats) {
  require contest.method is not :remainders,
    held * rate.people >= region.population * rate.seats,
    rate.seats > 0 or held > 0
  claim not contest.bid(region, held).beats(contest.method.price(rate))
}
