// Why the seats can't stray from the quotas.
part of proportion

proof fn exact_shares_add_up(regions: [Region], rate: Rate) {
  require every region in regions {
    region.minimum * rate.people <= region.population * rate.seats
  }

  claim regions.sum(region => scaled_quota(region, rate))
    == rate.seats * regions.sum(region => region.population)
}

// What's left of a region's quota after the seats that it's sure of.
spec fn left_over(made: Allocation, regions: [Region], i: Int) -> Int {
  require 0 <= i < regions.size, made.shares.size == regions.size

  scaled_quota(regions[i], made.contest.rate) - made.shares[i].seats * made.contest.rate.people
}

spec fn all_left_over(made: Allocation, regions: [Region], n: Int) -> Int {
  require 0 <= n <= regions.size, made.shares.size == regions.size

  regions[..n].sum(region => scaled_quota(region, made.contest.rate))
    - made.shares[..n].sum(share => share.seats) * made.contest.rate.people
}

// If it were, every region would have something left over, and that's more than the open seats.
proof fn never_a_seat_under(made: Allocation, census: Census, size: Seats, i: Size) {
  require made.is_for(census, size), made.contest.method is :remainders, i < census.regions.size
  claim not is_a_seat_under(census.regions[i], made.contest.rate, made.shares[i].seats)

  spec regions = census.regions
  spec one_seat = made.contest.rate.people
  if left_over(made, regions, i) >= one_seat {
    prove every j in 0..regions.size {
      left_over(made, regions, j) >= if made.shares[j].is_tied { one_seat } else { 0 }
    }

    prove every n in 0..=regions.size {
      all_left_over(made, regions, n) >= made.shares[..n].count(share => share.is_tied) * one_seat
        and all_left_over(made, regions, n) >= if n > i { one_seat } else { 0 }
    }

    prove all_left_over(made, regions, regions.size) == made.open * one_seat
  }
}

// If it were, no region would have anything left over.
proof fn never_a_seat_over(made: Allocation, census: Census, size: Seats, i: Size) {
  require made.is_for(census, size), made.contest.method is :remainders, i < census.regions.size
  claim not is_a_seat_over(census.regions[i], made.contest.rate, made.shares[i].at_most())

  spec regions = census.regions
  if is_a_seat_over(regions[i], made.contest.rate, made.shares[i].at_most()) {
    prove every j in 0..regions.size { left_over(made, regions, j) <= 0 }
    prove every n in 0..=regions.size {
      all_left_over(made, regions, n) <= if n > i { left_over(made, regions, i) } else { 0 }
    }

    prove all_left_over(made, regions, regions.size) == made.open * made.contest.rate.people
  }
}

proof fn over_never_outbids_under(
  contest: Contest,
  over: Region,
  over_held: Seats,
  under: Region,
  under_held: Seats,
) {
  require is_a_seat_over(over, contest.rate, over_held)
  require is_a_seat_under(under, contest.rate, under_held), under_held >= under.minimum
  claim over_held > over.minimum
  claim not contest.bid(over, over_held - 1).beats(contest.bid(under, under_held))

  if contest.method is not :remainders {
    bid_within_quota(contest, contest.rate, under, under_held)
    bid_past_quota(contest, contest.rate, over, over_held - 1)
  }
}
