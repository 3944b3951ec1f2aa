// Who gets what in a chamber of one size, with any tie for the last seats left open.
import ./award { Award, Contest, award }
import ./census { Census, Region, Seats }
import ./method { Bid, Method, bids_are_ranked, bids_fall, people_count }

part proofs/allocation

// A region that's tied is sure of `seats`, and might get one more.
pub data Share { seats: Seats, is_tied: Bool = false }

pub fn Share.at_most(self) -> Int {
  // Other claims use this, so it has its own.
  claim result - @seats == Int(@is_tied)

  if @is_tied { @seats + 1 } else { @seats }
}

// `shares` is in the order of the census. `open` is the number of seats that are tied for.
pub data Allocation { contest: Contest, shares: List<Share>, open: Size }

pub fn Allocation.tied_regions(self) -> List<Size> {
  claim never panics
  claim result == range_list(0, @shares.size).filter(i => @shares.get(i)?.is_tied == true)

  var places = List<Size>()
  for i, share in @shares {
    if share.is_tied { places.push(i) }
  }

  places
}

// Returns none if the size is impossible. That the bids in these claims are the right ones is
// claimed in textbook.stet.
pub fn allocate(census: Census, method: Method, size: Seats) -> Allocation? {
  claim never panics
  claim terminates
  claim (result is none) == (size < census.regions.sum(region => region.minimum))
  claim if result is some(made) {
    made.shares.size == census.regions.size
      and made.shares.sum(share => share.seats) + made.open == size
      and made.contest.method == method
      and made.contest.is_for(census, size)
  }

  claim if result is some(made) { made.meets_minimums(census.regions) }
  claim if result is some(made) { made.seats_are_won_outright(census.regions) }
  claim if result is some(made) { made.tie_is_real(census.regions) }
  claim if result is some(made) { made.size_never_hurts(census.regions) }
  claim if result is some(made) { made.is_for(census, size) }

  if size < census.reserved { return none }
  contest = Contest.new(census, method, size)
  made = open_ties(contest, census.regions, award(census, contest, size))
  proof size_never_hurts(made, census.regions)
  made
}

// The rules that decide an allocation, gathered for other claims to name.
pub spec fn Allocation.is_for(self, census: Census, size: Seats) -> Bool {
  @contest.is_for(census, size)
    and @meets_minimums(census.regions)
    and @seats_are_won_outright(census.regions)
    and @tie_is_real(census.regions)
    and @shares.sum(share => share.seats) + @open == size
}

pub spec fn Allocation.meets_minimums(self, regions: [Region]) -> Bool {
  @shares.size == regions.size
    and every i in 0..regions.size { @shares[i].seats >= regions[i].minimum }
}

// Every seat above a minimum was won by a bid that's strictly higher than every losing bid.
pub spec fn Allocation.seats_are_won_outright(self, regions: [Region]) -> Bool {
  @shares.size == regions.size and every i in 0..regions.size {
    every j in 0..regions.size {
      @shares[i].seats <= regions[i].minimum
        or @contest.bid(regions[i], @shares[i].seats - 1)
          .beats(@contest.bid(regions[j], @shares[j].seats))
    }
  }
}

// Seats are open only if more regions than that share the best losing bid, and just those are tied.
pub spec fn Allocation.tie_is_real(self, regions: [Region]) -> Bool {
  @shares.size == regions.size
    and (@open == 0 or @shares.count(share => share.is_tied) > @open)
    and every i in 0..regions.size {
      @shares[i].is_tied
        == (@open > 0 and every j in 0..regions.size {
          not @contest.bid(regions[j], @shares[j].seats)
            .beats(@contest.bid(regions[i], @shares[i].seats))
        })
    }
}

// A region never does worse than one with no more people and no higher minimum. So two that differ
// only in their names and their places in the file get the same.
pub spec fn Allocation.size_never_hurts(self, regions: [Region]) -> Bool {
  @shares.size == regions.size and every i in 0..regions.size {
    every j in 0..regions.size {
      if regions[i].population >= regions[j].population
          and regions[i].minimum >= regions[j].minimum {
        @shares[i].seats >= @shares[j].seats and @shares[i].at_most() >= @shares[j].at_most()
      }
    }
  }
}

// If one bid at the cutoff won and another lost, takes back every seat that was won at the cutoff.
fn open_ties(contest: Contest, regions: [Region], awarded: Award) -> Allocation {
  proved require awarded.is_fair(contest, regions)
  claim result.contest == contest
  claim result.shares.sum(share => share.seats) + result.open == awarded.seats.sum()
  claim result.meets_minimums(regions)
  claim result.seats_are_won_outright(regions)
  claim result.tie_is_real(regions)

  var shares = List<Share>(), won = 0, lost = 0
  for i, region in regions {
    invariant shares.sum(share => share.seats) + won == awarded.seats[..i].sum()
    invariant shares.count(share => share.is_tied) == won + lost

    // Each share so far is just the seats that were won above the cutoff.
    invariant every k in 0..i { is_settled(contest, awarded.cutoff, regions[k], shares[k]) }
    invariant won > 0 or every k in 0..i { shares[k].seats == awarded.seats[k] }
    invariant lost > 0 or every k in 0..i {
      awarded.cutoff.beats(contest.bid(regions[k], awarded.seats[k]))
    }

    held = awarded.seats[i]
    share = share_above(awarded.cutoff, contest, region, held)
    if share.seats < held { won += 1 } else if share.is_tied { lost += 1 }
    shares.push(share)
  }

  if won > 0 and lost > 0 {
    tied = Allocation { contest, shares, open: won }
    proof tie_at_cutoff(tied, regions, awarded.cutoff)
    return tied
  }

  clear = Allocation { contest, shares: awarded.seats.map(seats => Share { seats }), open: 0 }
  proof no_tie_at_cutoff(clear, regions, awarded.cutoff)
  clear
}

// Returns the seats that the region won with bids above the cutoff, and whether it has one at it.
fn share_above(cutoff: Bid, contest: Contest, region: Region, held: Seats) -> Share {
  proved require contest.clears_at(cutoff, region, held)
  claim is_settled(contest, cutoff, region, result)
  claim result.seats == held
    or (result.seats == held - 1 and result.is_tied and cutoff.beats(contest.bid(region, held)))

  if held > region.minimum and contest.bid(region, held - 1).is_level_with(cutoff) {
    proof if held >= 2 { earlier_bid_is_above(contest, cutoff, region, held - 1) }
    proof later_bid_is_below(contest, cutoff, region, held)
    return Share { seats: held - 1, is_tied: true }
  }

  Share { seats: held, is_tied: contest.bid(region, held).is_level_with(cutoff) }
}
