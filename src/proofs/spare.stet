// Why one pass says whether a region would keep its seats with fewer people.
part of spare

proof fn can_lose_nobody(census: Census, made: Allocation, size: ChamberSize, region: Size) {
  require made.is_for(census, size), region < census.regions.size
  claim can_lose(census, made, size, region, 0)

  prove every shrunk: Census {
    every again: Allocation {
      if is_rerun_with_fewer(again, shrunk, made, census, size, region)
          and shrunk.population == census.population {
        again.shares[region].seats >= made.shares[region].seats
      }
    }
  } by {
    if is_rerun_with_fewer(again, shrunk, made, census, size, region)
        and shrunk.population == census.population {
      more_people_never_hurt(made, census, again, shrunk, size, region)
    }
  }
}

// With so many people, the region's last bid would beat every other region's next.
spec fn stays_ahead(census: Census, made: Allocation, region: Int, population: Int) -> Bool {
  made.shares.size == census.regions.size
    and 0 <= region < census.regions.size
    and 1 <= population <= max_population
    and made.shares[region].seats > 0
    and every rival, other in census.regions {
      rival == region
        or made.contest.method.bid(made.contest.rate, population, made.shares[region].seats - 1)
          .beats(made.contest.bid(other, made.shares[rival].seats))
    }
}

// Under a divisor method, the region keeps its seats just if it stays ahead.
proof fn staying_ahead_decides(
  census: Census,
  made: Allocation,
  size: ChamberSize,
  region: Size,
  people: Size,
) {
  require made.is_for(census, size), made.open == 0, region < census.regions.size
  require made.contest.method is not :remainders, people < census.regions[region].population
  require made.shares[region].seats > census.regions[region].minimum

  spec left = census.regions[region].population - people
  spec keeps = stays_ahead(census, made, region, left)
  claim if keeps {
    can_lose(census, made, size, region, people)
  } else {
    cannot_lose(census, made, size, region, people)
  }

  prove every shrunk: Census {
    every again: Allocation {
      if is_rerun_with_fewer(again, shrunk, made, census, size, region) {
        agrees(
          keeps,
          left,
          again.shares[region].seats >= made.shares[region].seats,
          shrunk.regions[region].population,
        )
      }
    }
  } by {
    if is_rerun_with_fewer(again, shrunk, made, census, size, region) {
      spec now = shrunk.regions[region].population
      if keeps and now >= left {
        more_stay_ahead(census, made, region, left, now)
        ahead_keeps_seats(census, made, size, region, shrunk, again)
      } else if now <= left and again.shares[region].seats >= made.shares[region].seats {
        keeping_needs_ahead(census, made, size, region, shrunk, again)
      }
    }
  }
}

proof fn more_stay_ahead(
  census: Census,
  made: Allocation,
  region: Size,
  fewer: Population,
  more: Population,
) {
  require stays_ahead(census, made, region, fewer), fewer <= more
  claim stays_ahead(census, made, region, more)

  people_count(made.contest.method, made.contest.rate, fewer, more, made.shares[region].seats - 1)
}

proof fn ahead_keeps_seats(
  census: Census,
  made: Allocation,
  size: ChamberSize,
  region: Size,
  shrunk: Census,
  again: Allocation,
) {
  require made.is_for(census, size), made.open == 0, made.contest.method is not :remainders
  require region < census.regions.size,
    is_rerun_with_fewer(again, shrunk, made, census, size, region)
  require stays_ahead(census, made, region, shrunk.regions[region].population)
  claim again.shares[region].seats >= made.shares[region].seats

  keeps_what_it_defends(again, shrunk, size, made.shares, region)
}

// A rival that it didn't outbid would have won another seat, and nobody would have given one up.
proof fn keeping_needs_ahead(
  census: Census,
  made: Allocation,
  size: ChamberSize,
  region: Size,
  shrunk: Census,
  again: Allocation,
) {
  require made.is_for(census, size), made.open == 0, made.contest.method is not :remainders
  require region < census.regions.size,
    is_rerun_with_fewer(again, shrunk, made, census, size, region)
  require again.shares[region].seats >= made.shares[region].seats > census.regions[region].minimum
  claim stays_ahead(census, made, region, shrunk.regions[region].population)

  prove every j in 0..census.regions.size { again.shares[j].seats >= made.shares[j].seats } by {
    if j != region {
      others_keep_seats(census, made, size, region, shrunk, again, j)
    }
  }

  prove every j in 0..census.regions.size { again.shares[j].seats == made.shares[j].seats }
}

proof fn others_keep_seats(
  census: Census,
  made: Allocation,
  size: ChamberSize,
  region: Size,
  shrunk: Census,
  again: Allocation,
  other: Size,
) {
  require made.is_for(census, size), made.open == 0, made.contest.method is not :remainders
  require region < census.regions.size,
    is_rerun_with_fewer(again, shrunk, made, census, size, region)
  require other < census.regions.size, other != region
  claim again.shares[other].seats >= made.shares[other].seats

  prove every j in 0..census.regions.size {
    defends_against(
      again.contest,
      shrunk.regions[other],
      made.shares[other],
      shrunk.regions[j],
      made.shares[j].seats,
    )
  } by {
    if made.shares[other].seats > census.regions[other].minimum {
      spec won = made.contest.bid(census.regions[other], made.shares[other].seats - 1)
      spec lost = made.contest.bid(census.regions[j], made.shares[j].seats)
      people_count(
        made.contest.method,
        made.contest.rate,
        shrunk.regions[j].population,
        census.regions[j].population,
        made.shares[j].seats,
      )
      bids_are_ranked(won, made.contest.bid(shrunk.regions[j], made.shares[j].seats), lost)
    }
  }

  keeps_what_it_defends(again, shrunk, size, made.shares, other)
}

// Under largest remainders, it keeps them just if there's room for everyone's seats alongside.
proof fn room_decides(
  census: Census,
  made: Allocation,
  size: ChamberSize,
  region: Size,
  tried: Census,
  rate: Rate,
) {
  require made.is_for(census, size), made.contest.method is :remainders
  require region < census.regions.size, census.has_grown_from(tried, region)
  require tried.regions.sum(each => scaled_quota(each, rate)) == size * rate.people
  require made.shares[region].seats > census.regions[region].minimum

  spec held = made.shares[region].seats
  spec people = census.population - tried.population
  spec keeps = has_room(tried, rate, size, region, held)
  claim if keeps {
    can_lose(census, made, size, region, people)
  } else {
    cannot_lose(census, made, size, region, people)
  }

  prove every shrunk: Census {
    every again: Allocation {
      if is_rerun_with_fewer(again, shrunk, made, census, size, region) {
        agrees(keeps, tried.population, again.shares[region].seats >= held, shrunk.population)
      }
    }
  } by {
    if is_rerun_with_fewer(again, shrunk, made, census, size, region) {
      if keeps and shrunk.population >= tried.population {
        room_stays(tried, rate, shrunk, again.contest.rate, size, region, held)
        room_gives_seats(again, shrunk, size, region, held)
      } else if shrunk.population <= tried.population and again.shares[region].seats >= held {
        seats_need_room(again, shrunk, size, region, held)
        room_stays(shrunk, again.contest.rate, tried, rate, size, region, held)
      }
    }
  }
}
