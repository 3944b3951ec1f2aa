// Why halving finds how many people short a region is, and why one pass says if it would gain.
part of shortfall

pub proof fn none_is_too_few(census: Census, made: Allocation, size: ChamberSize, region: Size) {
  require made.is_for(census, size), region < census.regions.size
  claim is_too_few(census, made, size, region, 0)

  prove every grown: Census {
    every again: Allocation {
      if is_rerun(again, grown, made, census, size, region)
          and grown.population == census.population {
        again.shares[region].seats <= made.shares[region].seats
      }
    }
  } by {
    if is_rerun(again, grown, made, census, size, region)
        and grown.population == census.population {
      more_people_never_hurt(again, grown, made, census, size, region)
    }
  }
}

// With so many more people, the region's next bid would beat the one that won a rival its last
// seat.
pub spec fn outbids(
  contest: Contest,
  regions: [Region],
  made: Allocation,
  region: Int,
  people: Int,
  rival: Int,
) -> Bool {
  made.shares.size == regions.size
    and 0 <= region < regions.size
    and 0 <= rival < regions.size
    and rival != region
    and 1 <= regions[region].population + people <= max_population
    and made.shares[rival].seats > regions[rival].minimum
    and contest.method.bid(
      contest.rate,
      regions[region].population + people,
      made.shares[region].seats,
    ).beats(contest.bid(regions[rival], made.shares[rival].seats - 1))
}

// The seat that a region gains is one that another has lost to it.
pub proof fn gain_is_from_a_rival(
  census: Census,
  made: Allocation,
  size: ChamberSize,
  region: Size,
  grown: Census,
  again: Allocation,
) {
  require made.is_for(census, size), made.open == 0, region < census.regions.size
  require is_rerun(again, grown, made, census, size, region)
  require again.shares[region].seats > made.shares[region].seats

  spec people = grown.population - census.population
  claim outbids_any(again.contest, census.regions, made, region, people)

  another_falls(made.shares, again.shares, region)
  prove every rival in 0..census.regions.size {
    if again.shares[rival].seats < made.shares[rival].seats {
      outbids(again.contest, census.regions, made, region, people, rival)
    }
  } by {
    if again.shares[rival].seats < made.shares[rival].seats {
      won_beats_lost(
        again,
        grown.regions,
        region,
        made.shares[region].seats,
        rival,
        made.shares[rival].seats - 1,
      )
    }
  }
}

proof fn another_falls(before: [Share], after: [Share], i: Int) {
  require before.size == after.size, 0 <= i < after.size, after[i].seats > before[i].seats
  require after.sum(share => share.seats) <= before.sum(share => share.seats)
  claim any j in 0..after.size { after[j].seats < before[j].seats }
}

// Any bid that won a seat beats any that didn't.
proof fn won_beats_lost(
  made: Allocation,
  regions: [Region],
  i: Int,
  won: Seats,
  j: Int,
  lost: Seats,
) {
  require made.seats_are_won_outright(regions), 0 <= i < regions.size, 0 <= j < regions.size
  require regions[i].minimum <= won < made.shares[i].seats, lost >= made.shares[j].seats
  claim made.contest.bid(regions[i], won).beats(made.contest.bid(regions[j], lost))

  spec contest = made.contest
  spec last = made.shares[i].seats - 1
  spec next = made.shares[j].seats
  if won < last {
    bids_fall(contest.method, contest.rate, regions[i].population, won, last)
    beats_in_turn(
      contest.bid(regions[i], won),
      contest.bid(regions[i], last),
      contest.bid(regions[j], next),
    )
  }

  if next < lost {
    bids_fall(contest.method, contest.rate, regions[j].population, next, lost)
    beats_in_turn(
      contest.bid(regions[i], won),
      contest.bid(regions[j], next),
      contest.bid(regions[j], lost),
    )
  }
}

proof fn beats_in_turn(a: Bid, b: Bid, c: Bid) {
  require a.beats(b), not c.beats(b)
  claim a.beats(c)
}

pub spec fn outbids_any(
  contest: Contest,
  regions: [Region],
  made: Allocation,
  region: Int,
  people: Int,
) -> Bool {
  any rival in 0..regions.size { outbids(contest, regions, made, region, people, rival) }
}

pub proof fn more_still_outbid(
  contest: Contest,
  regions: [Region],
  made: Allocation,
  region: Size,
  fewer: Size,
  more: Size,
) {
  require outbids_any(contest, regions, made, region, fewer)
  require fewer <= more, regions[region].population + more <= max_population
  claim outbids_any(contest, regions, made, region, more)

  spec own = regions[region].population
  spec held = made.shares[region].seats
  people_count(contest.method, contest.rate, own + fewer, own + more, held)
}

// Under a divisor method, the region gains just if it outbids a rival.
proof fn outbidding_decides(
  census: Census,
  made: Allocation,
  size: ChamberSize,
  region: Size,
  people: Size,
) {
  require made.is_for(census, size), made.open == 0, region < census.regions.size
  require made.contest.method is not :remainders, census.population + people <= max_population

  spec gains = outbids_any(made.contest, census.regions, made, region, people)
  claim if gains {
    is_enough(census, made, size, region, people)
  } else {
    is_too_few(census, made, size, region, people)
  }

  prove every grown: Census {
    every again: Allocation {
      if is_rerun(again, grown, made, census, size, region) {
        agrees(
          gains,
          people,
          again.shares[region].seats > made.shares[region].seats,
          grown.population - census.population,
        )
      }
    }
  } by {
    if is_rerun(again, grown, made, census, size, region) {
      outbidding_agrees(census, made, size, region, people, grown, again)
    }
  }
}

proof fn outbidding_agrees(
  census: Census,
  made: Allocation,
  size: ChamberSize,
  region: Size,
  people: Size,
  grown: Census,
  again: Allocation,
) {
  require made.is_for(census, size), made.open == 0, region < census.regions.size
  require made.contest.method is not :remainders, census.population + people <= max_population
  require is_rerun(again, grown, made, census, size, region)

  spec regions = census.regions
  spec added = grown.population - census.population
  spec gains = outbids_any(made.contest, regions, made, region, people)
  claim agrees(gains, people, again.shares[region].seats > made.shares[region].seats, added)

  if gains and added >= people {
    more_still_outbid(made.contest, regions, made, region, people, added)
    prove every rival in 0..regions.size {
      if outbids(made.contest, regions, made, region, added, rival) {
        again.shares[region].seats > made.shares[region].seats
      }
    } by {
      if outbids(made.contest, regions, made, region, added, rival) {
        takes_rivals_seat(census, made, size, region, grown, again, rival)
      }
    }
  } else if added <= people and again.shares[region].seats > made.shares[region].seats {
    gain_is_from_a_rival(census, made, size, region, grown, again)
    prove every rival in 0..regions.size {
      outbids(made.contest, regions, made, region, added, rival)
        == outbids(again.contest, regions, made, region, added, rival)
    }

    more_still_outbid(made.contest, regions, made, region, added, people)
  }
}

// Under a divisor method, the region could defend the same seats with one moved from the rival.
proof fn takes_rivals_seat(
  census: Census,
  made: Allocation,
  size: ChamberSize,
  region: Size,
  grown: Census,
  again: Allocation,
  rival: Size,
) {
  require made.is_for(census, size), made.open == 0, made.contest.method is not :remainders
  require is_rerun(again, grown, made, census, size, region)
  require outbids(
    made.contest,
    census.regions,
    made,
    region,
    grown.population - census.population,
    rival,
  )
  claim again.shares[region].seats > made.shares[region].seats

  spec held = made.shares[region].seats
  spec taken = made.shares.with_item_at(rival, Share { seats: made.shares[rival].seats - 1 })
  spec moved = taken.with_item_at(region, Share { seats: held + 1 })
  spec bid = made.contest.bid(grown.regions[region], held)
  spec won = made.contest.bid(census.regions[rival], made.shares[rival].seats - 1)
  prove every j in 0..moved.size {
    j == region
      or defends_against(
        again.contest,
        grown.regions[region],
        moved[region],
        grown.regions[j],
        moved[j].seats,
      )
  } by {
    if j != region and j != rival {
      beats_in_turn(bid, won, made.contest.bid(census.regions[j], made.shares[j].seats))
    }
  }

  keeps_what_it_defends(again, grown, size, moved, region)
}

// Under largest remainders, the region gains just if there's room for everyone's seats alongside.
proof fn room_decides(
  census: Census,
  made: Allocation,
  size: ChamberSize,
  region: Size,
  tried: Census,
  rate: Rate,
) {
  require made.is_for(census, size), made.contest.method is :remainders
  require region < census.regions.size, tried.has_grown_from(census, region)
  require tried.regions.sum(each => scaled_quota(each, rate)) == size * rate.people

  spec wanted = made.shares[region].seats + 1
  spec people = tried.population - census.population
  spec gains = has_room(tried, rate, size, region, wanted)
  claim if gains {
    is_enough(census, made, size, region, people)
  } else {
    is_too_few(census, made, size, region, people)
  }

  prove every grown: Census {
    every again: Allocation {
      if is_rerun(again, grown, made, census, size, region) {
        agrees(
          gains,
          people,
          again.shares[region].seats >= wanted,
          grown.population - census.population,
        )
      }
    }
  } by {
    if is_rerun(again, grown, made, census, size, region) {
      if gains and grown.population >= tried.population {
        room_stays(tried, rate, grown, again.contest.rate, size, region, wanted)
        room_gives_seats(again, grown, size, region, wanted)
      } else if grown.population <= tried.population and again.shares[region].seats >= wanted {
        seats_need_room(again, grown, size, region, wanted)
        room_stays(grown, again.contest.rate, tried, rate, size, region, wanted)
      }
    }
  }
}
