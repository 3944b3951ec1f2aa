// Why finding the ties at the cutoff leaves only seats that were won outright.
part of allocation

spec fn is_settled(contest: Contest, cutoff: Bid, region: Region, share: Share) -> Bool {
  share.seats >= region.minimum
    and (share.seats == region.minimum or contest.bid(region, share.seats - 1).beats(cutoff))
    and not contest.bid(region, share.seats).beats(cutoff)
    and share.is_tied == not cutoff.beats(contest.bid(region, share.seats))
}

proof fn earlier_bid_is_above(contest: Contest, cutoff: Bid, region: Region, held: Seats) {
  require held >= 1, not cutoff.beats(contest.bid(region, held))
  claim contest.bid(region, held - 1).beats(cutoff)

  bids_fall(contest.method, contest.rate, region.population, held - 1, held)
  bids_are_ranked(contest.bid(region, held - 1), cutoff, contest.bid(region, held))
}

proof fn later_bid_is_below(contest: Contest, cutoff: Bid, region: Region, held: Seats) {
  require held >= 1, not contest.bid(region, held - 1).beats(cutoff)
  claim cutoff.beats(contest.bid(region, held))

  bids_fall(contest.method, contest.rate, region.population, held - 1, held)
  bids_are_ranked(contest.bid(region, held - 1), cutoff, contest.bid(region, held))
}

spec fn next_bid(made: Allocation, regions: [Region], i: Int) -> Bid {
  require 0 <= i < regions.size, made.shares.size == regions.size

  made.contest.bid(regions[i], made.shares[i].seats)
}

spec fn last_bid(made: Allocation, regions: [Region], i: Int) -> Bid {
  require 0 <= i < regions.size, made.shares.size == regions.size

  made.contest.bid(regions[i], max(made.shares[i].seats - 1, 0))
}

proof fn tie_at_cutoff(made: Allocation, regions: [Region], cutoff: Bid) {
  require made.shares.size == regions.size
  require made.shares.count(share => share.is_tied) > made.open > 0
  require every i in 0..regions.size {
    is_settled(made.contest, cutoff, regions[i], made.shares[i])
  }

  claim made.seats_are_won_outright(regions) and made.tie_is_real(regions)
}

proof fn no_tie_at_cutoff(made: Allocation, regions: [Region], cutoff: Bid) {
  require made.shares.size == regions.size
  require every i in 0..regions.size {
    made.contest.clears_at(cutoff, regions[i], made.shares[i].seats)
  }

  require (every i in 0..regions.size { cutoff.beats(next_bid(made, regions, i)) })
    or every i in 0..regions.size {
      made.shares[i].seats == regions[i].minimum or last_bid(made, regions, i).beats(cutoff)
    }

  claim made.seats_are_won_outright(regions)
}

proof fn size_never_hurts(made: Allocation, regions: [Region]) {
  require made.meets_minimums(regions),
    made.seats_are_won_outright(regions),
    made.tie_is_real(regions)
  claim made.size_never_hurts(regions)

  prove every i in 0..regions.size {
    every j in 0..regions.size {
      if regions[i].population >= regions[j].population
          and regions[i].minimum >= regions[j].minimum {
        made.shares[i].seats >= made.shares[j].seats
          and made.shares[i].at_most() >= made.shares[j].at_most()
      }
    }
  } by {
    larger_does_no_worse(made, regions, i, j)
  }
}

proof fn larger_does_no_worse(made: Allocation, regions: [Region], i: Int, j: Int) {
  require made.meets_minimums(regions),
    made.seats_are_won_outright(regions),
    made.tie_is_real(regions)
  require 0 <= i < regions.size, 0 <= j < regions.size
  claim if regions[i].population >= regions[j].population
      and regions[i].minimum >= regions[j].minimum {
    made.shares[i].seats >= made.shares[j].seats
      and made.shares[i].at_most() >= made.shares[j].at_most()
  }

  if regions[i].population >= regions[j].population and regions[i].minimum >= regions[j].minimum {
    spec held = made.shares[i].seats
    people_count(
      made.contest.method,
      made.contest.rate,
      regions[j].population,
      regions[i].population,
      held,
    )
    if held < made.shares[j].seats - 1 {
      bids_fall(
        made.contest.method,
        made.contest.rate,
        regions[j].population,
        held,
        made.shares[j].seats - 1,
      )
    }

    prove held >= made.shares[j].seats
  }
}
