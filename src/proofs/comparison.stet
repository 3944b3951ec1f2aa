// Every comparison comes down to `keeps_what_it_defends`.
part of comparison

// In this contest, the region's share would stand up against the next bid of a rival.
spec fn defends_against(
  contest: Contest,
  region: Region,
  share: Share,
  rival: Region,
  held: Seats,
) -> Bool {
  (share.seats <= region.minimum
      or contest.bid(region, share.seats - 1).beats(contest.bid(rival, held)))
    and not (share.is_tied and contest.bid(rival, held).beats(contest.bid(region, share.seats)))
}

spec fn defends(contest: Contest, regions: [Region], shares: [Share], i: Int) -> Bool {
  shares.size == regions.size and 0 <= i < regions.size and every j in 0..regions.size {
    j == i or defends_against(contest, regions[i], shares[i], regions[j], shares[j].seats)
  }
}

proof fn defends_own_share(made: Allocation, census: Census, size: Seats, i: Size) {
  require made.is_for(census, size), i < census.regions.size
  claim defends(made.contest, census.regions, made.shares, i)
  claim made.shares.sum(share => share.seats) + Int(made.shares[i].is_tied) <= size
}

// If `other` is a way to share the seats in which a region can defend its share, then the real
// allocation gives it as much. Otherwise no rival could pass its own seats in `other`, and some
// seat would go to nobody.
proof fn keeps_what_it_defends(
  made: Allocation,
  census: Census,
  size: Seats,
  other: [Share],
  i: Size,
) {
  require made.is_for(census, size), defends(made.contest, census.regions, other, i)
  require every j in 0..other.size { other[j].seats >= census.regions[j].minimum }
  require other.sum(share => share.seats) + Int(other[i].is_tied) <= size
  claim is_no_worse(made.shares[i], other[i])

  if not is_no_worse(made.shares[i], other[i]) {
    prove every j in 0..other.size { j == i or made.shares[j].at_most() <= other[j].seats } by {
      if j != i {
        rival_cannot_pass(made, census.regions, other[i], other[j].seats, i, j)
      }
    }

    too_few_seats(made.shares, other, i, other.size)
  }
}

proof fn rival_cannot_pass(
  made: Allocation,
  regions: [Region],
  owed: Share,
  held: Seats,
  i: Int,
  j: Int,
) {
  require made.meets_minimums(regions),
    made.seats_are_won_outright(regions),
    made.tie_is_real(regions)
  require 0 <= i < regions.size, 0 <= j < regions.size, held >= regions[j].minimum
  require defends_against(made.contest, regions[i], owed, regions[j], held)
  require not is_no_worse(made.shares[i], owed)
  claim made.shares[j].at_most() <= held

  spec contest = made.contest
  spec own = made.shares[i].seats
  spec rival = made.shares[j].seats
  spec next = contest.bid(regions[i], own)
  spec passing = contest.bid(regions[j], held)
  if own < owed.seats - 1 {
    bids_fall(contest.method, contest.rate, regions[i].population, own, owed.seats - 1)
    bids_are_ranked(next, passing, contest.bid(regions[i], owed.seats - 1))
    bids_are_ranked(passing, contest.bid(regions[i], owed.seats - 1), next)
    bids_are_ranked(contest.bid(regions[i], owed.seats - 1), next, passing)
  }

  prove not passing.beats(next)
  prove if own < owed.seats { next.beats(passing) }
  if held < rival - 1 {
    bids_fall(contest.method, contest.rate, regions[j].population, held, rival - 1)
    bids_are_ranked(contest.bid(regions[j], rival - 1), passing, next)
  }

  prove rival <= held
  if rival == held and made.shares[j].is_tied {
    prove every k in 0..regions.size {
      not contest.bid(regions[k], made.shares[k].seats).beats(next)
    } by {
      bids_are_ranked(contest.bid(regions[k], made.shares[k].seats), passing, next)
    }
  }
}

proof fn too_few_seats(shares: [Share], other: [Share], i: Int, n: Int) {
  require shares.size == other.size, 0 <= i < other.size, 0 <= n <= other.size
  require every j in 0..other.size { j == i or shares[j].at_most() <= other[j].seats }
  claim shares[..n].sum(share => share.seats) + shares[..n].count(share => share.is_tied)
    <= other[..n].sum(share => share.seats)
      + if i < n { shares[i].at_most() - other[i].seats } else { 0 }
}
