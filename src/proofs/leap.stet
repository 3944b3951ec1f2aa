// Why one size can say that all those above it are safe, or that none below it is.
part of leap

// The two bounds on a region's seats that never fall as the chamber grows.
spec fn fewest_from(made: Allocation, region: Region, share: Share) -> Int {
  if made.contest.method is :remainders {
    whole_quota(region, made.contest.rate)
  } else {
    share.seats
  }
}

spec fn most_up_to(made: Allocation, region: Region, share: Share) -> Int {
  fewest_from(made, region, share) + Int(made.contest.method is :remainders)
}

proof fn seats_stay_in_bounds(
  census: Census,
  method: Method,
  smaller: Seats,
  larger: Seats,
  i: Size,
) {
  require census.reserved <= smaller <= larger, i < census.regions.size
  claim allocate(census, method, smaller) is some(before)
    and allocate(census, method, larger) is some(after)
    and after.shares[i].seats >= fewest_from(before, census.regions[i], before.shares[i])
    and before.shares[i].seats <= most_up_to(after, census.regions[i], after.shares[i])

  if method is not :remainders {
    divisors_take_nothing_back(census, method, smaller, larger, i)
  } else if allocate(census, method, smaller) is some(before)
      and allocate(census, method, larger) is some(after) {
    remainders_round_the_quotas(census, smaller, i)
    remainders_round_the_quotas(census, larger, i)
    if smaller < larger {
      quotas_never_fall(census.regions, smaller, before.contest.rate, larger, after.contest.rate, i)
    }

    is_rounded(census.regions[i], before.contest.rate, before.shares[i])
    is_rounded(census.regions[i], after.contest.rate, after.shares[i])
  }
}

proof fn is_rounded(region: Region, rate: Rate, share: Share) {
  require not is_a_seat_under(region, rate, share.seats),
    not is_a_seat_over(region, rate, share.at_most())
  claim whole_quota(region, rate) <= share.seats <= whole_quota(region, rate) + 1
}

proof fn larger_is_safe(census: Census, method: Method, size: ChamberSize, larger: Seats) {
  require census.has_present_seats(), size <= larger
  require allocate(census, method, size) is some(made) and every i, region in census.regions {
    fewest_from(made, region, made.shares[i]) >= (region.present else 0)
  }

  claim not is_impossible_or_losing(census, method, larger)

  if allocate(census, method, larger) is some(after) {
    prove every i, region in census.regions { not is_losing(region, after.shares[i]) } by {
      seats_stay_in_bounds(census, method, size, larger, i)
    }
  }
}

proof fn smaller_is_not_safe(census: Census, method: Method, size: Seats, smaller: Seats, i: Size) {
  require smaller <= size, i < census.regions.size
  require allocate(census, method, size) is some(made)
    and most_up_to(made, census.regions[i], made.shares[i]) < (census.regions[i].present else 0)
  claim not is_safe(census, method, smaller)

  if smaller >= census.reserved { seats_stay_in_bounds(census, method, smaller, size, i) }
}
