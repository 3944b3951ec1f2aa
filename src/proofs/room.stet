// Why a region is sure of its seats just if there's room, and why more people never take that away.
part of room

// As the region grows, the others' quotas fall and its own doesn't.
pub proof fn room_stays(
  census: Census,
  was: Rate,
  grown: Census,
  now: Rate,
  size: Int,
  i: Size,
  seats: Int,
) {
  require grown.has_grown_from(census, i), has_room(census, was, size, i, seats)
  require census.regions.sum(region => scaled_quota(region, was)) == size * was.people
  require grown.regions.sum(region => scaled_quota(region, now)) == size * now.people
  claim has_room(grown, now, size, i, seats)

  spec before = census.regions
  spec after = grown.regions
  prove every n in 0..=before.size {
    before[..n].sum(other => seats_alongside(other, before[i], seats, was))
      >= before[..n].sum(other => other.minimum) + Int(n > i)
  }

  only_its_quota_grows(census, was, grown, now, size, i)
  prove every j in 0..before.size {
    seats_alongside(after[j], after[i], seats, now)
      <= seats_alongside(before[j], before[i], seats, was)
  } by {
    if j != i {
      alongside_falls(before[j], before[i], was, after[j], after[i], now, seats)
    }
  }

  prove every n in 0..=before.size {
    after[..n].sum(other => seats_alongside(other, after[i], seats, now))
      <= before[..n].sum(other => seats_alongside(other, before[i], seats, was))
  }
}

proof fn alongside_falls(
  other: Region,
  own: Region,
  was: Rate,
  same: Region,
  grown: Region,
  now: Rate,
  seats: Int,
) {
  require same.population == other.population,
    same.minimum == other.minimum,
    1 <= seats <= max_seats + 1
  require now.seats * was.people <= was.seats * now.people, not grows(grown, now, own, was)
  claim seats_alongside(same, grown, seats, now) <= seats_alongside(other, own, seats, was)

  spec lead = (other.population - own.population) * was.seats
  spec new_lead = (other.population - grown.population) * now.seats
  prove new_lead * was.people <= lead * now.people
  prove new_lead.floor_div(now.people) * was.people <= lead
}

// With so many seats, and no fewer, the other's next bid is below the one for the region's last.
proof fn alongside_is_outbid(
  contest: Contest,
  other: Region,
  own: Region,
  seats: Int,
  held: Seats,
) {
  require contest.method is :remainders, 1 <= seats <= max_seats + 1, held >= other.minimum
  claim contest.bid(own, seats - 1).beats(contest.bid(other, held))
    == (held >= seats_alongside(other, own, seats, contest.rate))
}

pub proof fn seats_need_room(made: Allocation, census: Census, size: Seats, i: Size, seats: Int) {
  require made.is_for(census, size), made.contest.method is :remainders, i < census.regions.size
  require census.regions[i].minimum < seats <= made.shares[i].seats

  spec own = census.regions[i]
  spec rate = made.contest.rate
  claim has_room(census, rate, size, i, seats)

  prove every j, other in census.regions {
    seats_alongside(other, own, seats, rate) <= made.shares[j].seats
  } by {
    alongside_is_outbid(made.contest, other, own, seats, made.shares[j].seats)
  }

  prove every n in 0..=census.regions.size {
    census.regions[..n].sum(other => seats_alongside(other, own, seats, rate))
      <= made.shares[..n].sum(share => share.seats)
  }
}

pub proof fn room_gives_seats(made: Allocation, census: Census, size: Seats, i: Size, seats: Int) {
  require made.is_for(census, size), made.contest.method is :remainders, i < census.regions.size
  require has_room(census, made.contest.rate, size, i, seats)
  claim made.shares[i].seats >= seats

  spec own = census.regions[i]
  spec rate = made.contest.rate
  prove every other in census.regions { 0 <= seats_alongside(other, own, seats, rate) <= size }
  spec shares = census.regions.map(other => Share {
    seats: seats_alongside(other, own, seats, rate).clamp(0, max_seats),
  })

  prove shares[i].seats == seats
  prove every j, other in census.regions {
    defends_against(made.contest, own, shares[i], other, shares[j].seats)
  } by {
    alongside_is_outbid(made.contest, other, own, seats, shares[j].seats)
  }

  keeps_what_it_defends(made, census, size, shares, i)
}
