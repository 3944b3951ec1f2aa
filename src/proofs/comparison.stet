// Each comparison shows that a region's share in one allocation would stand up in the other's
// contest, and then uses `keeps_what_it_defends`.
part of comparison

// In this contest, the region's share would stand up against the next bid of a rival.
pub spec fn defends_against(
  contest: Contest,
  region: Region,
  share: Share,
  rival: Region,
  held: Seats,
) -> Bool {
  (share.seats <= region.minimum
      or contest.bid(region, share.seats - 1).beats(contest.bid(rival, held)))
    and not (share.is_tied and contest.bid(rival, held).beats(contest.bid(region, share.seats)))
}

pub spec fn defends(contest: Contest, regions: [Region], shares: [Share], i: Int) -> Bool {
  shares.size == regions.size and 0 <= i < regions.size and every j in 0..regions.size {
    j == i or defends_against(contest, regions[i], shares[i], regions[j], shares[j].seats)
  }
}

proof fn defends_own_share(made: Allocation, census: Census, size: Seats, i: Size) {
  require made.is_for(census, size), i < census.regions.size
  claim defends(made.contest, census.regions, made.shares, i)
  claim made.shares.sum(share => share.seats) + Int(made.shares[i].is_tied) <= size
}

// If `other` is a way to share the seats in which a region can defend its share, then the real
// allocation gives it as much. Otherwise no rival could pass its own seats in `other`, and some
// seat would go to nobody.
pub proof fn keeps_what_it_defends(
  made: Allocation,
  census: Census,
  size: Seats,
  other: [Share],
  i: Size,
) {
  require made.is_for(census, size), defends(made.contest, census.regions, other, i)
  require every j in 0..other.size { other[j].seats >= census.regions[j].minimum }
  require other.sum(share => share.seats) + Int(other[i].is_tied) <= size
  claim is_no_worse(made.shares[i], other[i])

  if not is_no_worse(made.shares[i], other[i]) {
    prove every j in 0..other.size { j == i or made.shares[j].at_most() <= other[j].seats } by {
      if j != i {
        rival_cannot_pass(made, census.regions, other[i], other[j].seats, i, j)
      }
    }
  }
}

proof fn rival_cannot_pass(
  made: Allocation,
  regions: [Region],
  owed: Share,
  held: Seats,
  i: Int,
  j: Int,
) {
  require made.meets_minimums(regions),
    made.seats_are_won_outright(regions),
    made.tie_is_real(regions)
  require 0 <= i < regions.size, 0 <= j < regions.size, held >= regions[j].minimum
  require defends_against(made.contest, regions[i], owed, regions[j], held)
  require not is_no_worse(made.shares[i], owed)
  claim made.shares[j].at_most() <= held

  spec contest = made.contest
  spec own = made.shares[i].seats
  spec rival = made.shares[j].seats
  spec next = contest.bid(regions[i], own)
  spec passing = contest.bid(regions[j], held)
  if own < owed.seats - 1 {
    bids_fall(contest.method, contest.rate, regions[i].population, own, owed.seats - 1)
    bids_are_ranked(next, passing, contest.bid(regions[i], owed.seats - 1))
    bids_are_ranked(contest.bid(regions[i], owed.seats - 1), next, passing)
  }

  prove not passing.beats(next)
  prove if own < owed.seats { next.beats(passing) }
  if held < rival - 1 {
    bids_fall(contest.method, contest.rate, regions[j].population, held, rival - 1)
    bids_are_ranked(contest.bid(regions[j], rival - 1), passing, next)
  }
}

spec fn share_of(made: Allocation, regions: [Region], region: Region) -> Share {
  at = regions.find_where(each => each == region) else return Share { seats: 0 }
  made.shares.get(at) else Share { seats: 0 }
}

proof fn alike_share(made: Allocation, regions: [Region], i: Int) {
  require made.size_never_hurts(regions), 0 <= i < regions.size
  claim share_of(made, regions, regions[i]) == made.shares[i]
}

proof fn shuffled_is_no_worse(
  made: Allocation,
  census: Census,
  other: Allocation,
  shuffled: Census,
  size: Seats,
) {
  require is_permutation(census.regions, shuffled.regions),
    made.contest.method == other.contest.method
  require made.is_for(census, size),
    other.is_for(shuffled, size),
    other.size_never_hurts(shuffled.regions)
  claim every i in 0..census.regions.size {
    is_no_worse(made.shares[i], share_of(other, shuffled.regions, census.regions[i]))
  }

  claim made.open <= other.open

  spec moved = census.regions.map(region => share_of(other, shuffled.regions, region))
  put_back(other, shuffled, size, census.regions, moved)
  prove every i in 0..moved.size { is_no_worse(made.shares[i], moved[i]) } by {
    if census.reserved < size {
      fair_rate_is_unique(census.regions, size, made.contest.rate, other.contest.rate)
      defends_at_same_rate(other.contest, made.contest, census.regions, moved, i)
      keeps_what_it_defends(made, census, size, moved, i)
    } else {
      minimums_take_all(census.regions, moved, i)
    }
  }

  prove every n in 0..=moved.size {
    moved[..n].sum(share => share.seats) <= made.shares[..n].sum(share => share.seats)
  }
}

// `moved` has the shares of `made` in the order of `regions`.
proof fn put_back(
  made: Allocation,
  census: Census,
  size: Seats,
  regions: [Region],
  moved: [Share],
) {
  require made.is_for(census, size), made.size_never_hurts(census.regions)
  require is_permutation(regions, census.regions)
  require moved == regions.map(region => share_of(made, census.regions, region))
  claim moved.sum(share => share.seats) + made.open == size
  claim every i in 0..regions.size {
    moved[i].seats >= regions[i].minimum and (made.open > 0 or not moved[i].is_tied)
  }

  claim every i in 0..regions.size { defends(made.contest, regions, moved, i) }

  permutation_has_same_items(regions, census.regions)
  prove made.shares == census.regions.map(region => share_of(made, census.regions, region))
}

pub proof fn minimums_take_all(regions: [Region], shares: [Share], i: Int) {
  require shares.size == regions.size, 0 <= i < regions.size
  require every j in 0..regions.size { shares[j].seats >= regions[j].minimum }
  claim shares.sum(share => share.seats) - regions.sum(region => region.minimum)
    >= shares[i].seats - regions[i].minimum
}

proof fn defends_at_same_rate(
  was: Contest,
  now: Contest,
  regions: [Region],
  shares: [Share],
  i: Int,
) {
  require was.method == now.method,
    was.rate.seats * now.rate.people == now.rate.seats * was.rate.people
  require defends(was, regions, shares, i)
  claim defends(now, regions, shares, i)

  prove every j in 0..regions.size {
    j == i or defends_against(now, regions[i], shares[i], regions[j], shares[j].seats)
  } by {
    if shares[i].seats > 0 {
      same_ranking(was, now, regions[i], shares[i].seats - 1, regions[j], shares[j].seats)
    }

    same_ranking(was, now, regions[j], shares[j].seats, regions[i], shares[i].seats)
  }
}

proof fn same_ranking(
  was: Contest,
  now: Contest,
  a: Region,
  a_held: Seats,
  b: Region,
  b_held: Seats,
) {
  require was.method == now.method,
    was.rate.seats * now.rate.people == now.rate.seats * was.rate.people
  claim was.bid(a, a_held).beats(was.bid(b, b_held)) == now.bid(a, a_held).beats(now.bid(b, b_held))

  spec people = a.population - b.population
  spec held = a_held - b_held
  spec lead = people * was.rate.seats - held * was.rate.people
  spec new_lead = people * now.rate.seats - held * now.rate.people
  prove (lead > 0) == (new_lead > 0)
}

pub proof fn only_its_quota_grows(
  census: Census,
  was: Rate,
  grown: Census,
  now: Rate,
  size: Int,
  i: Size,
) {
  require grown.has_grown_from(census, i), census.reserved < size, i < census.regions.size
  require census.regions.sum(region => scaled_quota(region, was)) == size * was.people
  require grown.regions.sum(region => scaled_quota(region, now)) == size * now.people
  claim now.seats * was.people <= was.seats * now.people
  claim not grows(grown.regions[i], now, census.regions[i], was)

  some_quota_does_not_grow(census.regions, was, grown.regions, now, size)
  some_quota_does_not_grow(grown.regions, now, census.regions, was, size)
  if now.seats * was.people > was.seats * now.people {
    prove every j in 0..grown.regions.size {
      grows(census.regions[j], was, grown.regions[j], now)
    } by {
      grows_with_rate(census.regions[j], was, grown.regions[j], now)
    }
  } else if now.seats * was.people < was.seats * now.people {
    prove every j in 0..grown.regions.size {
      j == i or grows(grown.regions[j], now, census.regions[j], was)
    } by {
      if j != i {
        grows_with_rate(grown.regions[j], now, census.regions[j], was)
      }
    }
  } else {
    mul_monotonic(census.regions[i].population, grown.regions[i].population, now.seats * was.people)
  }
}

proof fn grows_with_rate(before: Region, was: Rate, after: Region, now: Rate) {
  require before.population <= after.population, was.seats * now.people < now.seats * was.people
  claim grows(before, was, after, now)
}

proof fn defends_with_more_people(
  was: Contest,
  census: Census,
  now: Contest,
  grown: Census,
  shares: [Share],
  i: Size,
) {
  require grown.has_grown_from(census, i),
    was.method == now.method,
    defends(was, census.regions, shares, i)
  require now.rate.seats * was.rate.people <= was.rate.seats * now.rate.people
  require not grows(grown.regions[i], now.rate, census.regions[i], was.rate)
  claim defends(now, grown.regions, shares, i)

  spec before = census.regions[i]
  spec after = grown.regions[i]
  prove every j in 0..shares.size {
    j == i or defends_against(now, after, shares[i], grown.regions[j], shares[j].seats)
  } by {
    if shares[i].seats > 0 {
      gains_on_rival(
        was,
        before,
        now,
        after,
        shares[i].seats - 1,
        census.regions[j],
        shares[j].seats,
      )
    }

    gains_on_rival(was, before, now, after, shares[i].seats, census.regions[j], shares[j].seats)
  }
}

proof fn gains_on_rival(
  was: Contest,
  before: Region,
  now: Contest,
  after: Region,
  held: Seats,
  rival: Region,
  rival_held: Seats,
) {
  require was.method == now.method, before.population <= after.population
  require now.rate.seats * was.rate.people <= was.rate.seats * now.rate.people
  require not grows(after, now.rate, before, was.rate)
  claim if was.bid(before, held).beats(was.bid(rival, rival_held)) {
    now.bid(after, held).beats(now.bid(rival, rival_held))
  }

  claim if now.bid(rival, rival_held).beats(now.bid(after, held)) {
    was.bid(rival, rival_held).beats(was.bid(before, held))
  }

  if was.method is :remainders {
    spec lead = (before.population - rival.population) * was.rate.seats
      - (held - rival_held) * was.rate.people
    spec new_lead =
      (after.population - rival.population) * now.rate.seats - (held - rival_held) * now.rate.people
    prove (lead <= 0 or new_lead > 0) and (lead < 0 or new_lead >= 0)
  } else {
    people_count(now.method, now.rate, before.population, after.population, held)
    bids_are_ranked(now.bid(before, held), now.bid(after, held), now.bid(rival, rival_held))
  }
}
