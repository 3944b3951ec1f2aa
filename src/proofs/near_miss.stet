// Why no region that would gain is left out of the contenders.
part of near_miss

// So many people are enough for this region, and too few for any that's smaller or earlier by name.
spec fn is_smallest_to_gain(
  census: Census,
  made: Allocation,
  size: ChamberSize,
  miss: NearMiss,
) -> Bool {
  miss.people > 0
    and is_enough(census, made, size, miss.region, miss.people)
    and every i in 0..census.regions.size {
      if NearMiss { region: i, people: miss.people }.is_closer(miss, census.regions) {
        is_too_few(census, made, size, i, miss.people)
      }
    }
}

proof fn none_gains_with_none(census: Census, made: Allocation, size: ChamberSize) {
  require made.is_for(census, size)
  claim every i in 0..census.regions.size { is_too_few(census, made, size, i, 0) } by {
    none_is_too_few(census, made, size, i)
  }
}

// Under largest remainders, the quotas would add up if so many people had one of their own.
spec fn is_diluted(
  diluted: Contest,
  contest: Contest,
  census: Census,
  size: Int,
  people: Int,
) -> Bool {
  if contest.method is not :remainders { return diluted == contest }
  diluted.method is :remainders
    and census.regions.sum(region => scaled_quota(region, diluted.rate))
        + people * diluted.rate.seats
      == size * diluted.rate.people
}

proof fn gainers_outbid(
  census: Census,
  made: Allocation,
  size: ChamberSize,
  people: Size,
  diluted: Contest,
) {
  require made.is_for(census, size),
    made.open == 0,
    1 <= people <= max_population - census.population
  require is_diluted(diluted, made.contest, census, size, people)
  claim every i in 0..census.regions.size {
    is_too_few(census, made, size, i, people)
      or outbids_any(made.contest, census.regions, made, i, people)
      or outbids_any(diluted, census.regions, made, i, people)
  } by {
    if not outbids_any(made.contest, census.regions, made, i, people)
        and not outbids_any(diluted, census.regions, made, i, people) {
      prove every grown: Census {
        every again: Allocation {
          if is_rerun(again, grown, made, census, size, i)
              and grown.population <= census.population + people {
            again.shares[i].seats <= made.shares[i].seats
          }
        }
      } by {
        if is_rerun(again, grown, made, census, size, i)
            and grown.population <= census.population + people
            and again.shares[i].seats > made.shares[i].seats {
          gainer_outbids(census, made, size, i, people, diluted, grown, again)
        }
      }
    }
  }
}

proof fn gainer_outbids(
  census: Census,
  made: Allocation,
  size: ChamberSize,
  region: Size,
  people: Size,
  diluted: Contest,
  grown: Census,
  again: Allocation,
) {
  require made.is_for(census, size),
    made.open == 0,
    1 <= people <= max_population - census.population
  require is_diluted(diluted, made.contest, census, size, people), region < census.regions.size
  require is_rerun(again, grown, made, census, size, region),
    grown.population <= census.population + people
  require again.shares[region].seats > made.shares[region].seats

  spec regions = census.regions
  claim outbids_any(made.contest, regions, made, region, people)
    or outbids_any(diluted, regions, made, region, people)

  gain_is_from_a_rival(census, made, size, region, grown, again)
  more_still_outbid(
    again.contest,
    regions,
    made,
    region,
    grown.population - census.population,
    people,
  )
  if made.contest.method is :remainders {
    minimums_take_all(grown.regions, again.shares, region)
    only_its_quota_grows(census, made.contest.rate, grown, again.contest.rate, size, region)
    no_lower_than_diluted(census, diluted.rate, people, grown, again.contest.rate, size, region)
  }

  prove every rival in 0..regions.size {
    if outbids(again.contest, regions, made, region, people, rival) {
      outbids(made.contest, regions, made, region, people, rival)
        or outbids(diluted, regions, made, region, people, rival)
    }
  } by {
    if made.contest.method is :remainders {
      leads_at_an_end(
        diluted.rate,
        again.contest.rate,
        made.contest.rate,
        regions[region].population + people - regions[rival].population,
        made.shares[region].seats - made.shares[rival].seats + 1,
      )
    }
  }
}

// A region that has `people` more than its rival, and holds `held` more seats.
proof fn leads_at_an_end(low: Rate, rate: Rate, high: Rate, people: Int, held: Int) {
  require low.seats * rate.people <= rate.seats * low.people
  require rate.seats * high.people <= high.seats * rate.people
  claim if people * rate.seats > held * rate.people {
    if people >= 0 {
      people * high.seats > held * high.people
    } else {
      people * low.seats > held * low.people
    }
  }
}

// At any lower rate, the quotas wouldn't fill the chamber.
proof fn no_lower_than_diluted(
  census: Census,
  low: Rate,
  people: Int,
  grown: Census,
  now: Rate,
  size: Int,
  i: Size,
) {
  require grown.has_grown_from(census, i), i < census.regions.size
  require people > 0, grown.population <= census.population + people
  require census.regions.sum(region => scaled_quota(region, low)) + people * low.seats
    == size * low.people
  require grown.regions.sum(region => scaled_quota(region, now)) == size * now.people
  claim low.seats * now.people <= now.seats * low.people

  if now.seats * low.people < low.seats * now.people {
    quotas_fall(census, low, grown, now, i, census.regions.size)
  }
}

proof fn quotas_fall(census: Census, low: Rate, grown: Census, now: Rate, i: Size, n: Size) {
  require grown.has_grown_from(census, i), n <= census.regions.size
  require now.seats * low.people < low.seats * now.people

  spec people = if n > i { grown.population - census.population } else { 0 }
  claim grown.regions[..n].sum(region => scaled_quota(region, now)) * low.people
    <= census.regions[..n].sum(region => scaled_quota(region, low)) * now.people
      + people * now.seats * low.people

  if n > 0 {
    quotas_fall(census, low, grown, now, i, n - 1)
    quota_falls(census.regions[n - 1], low, grown.regions[n - 1], now)
  }
}

proof fn quota_falls(before: Region, low: Rate, after: Region, now: Rate) {
  require before.minimum == after.minimum, before.population <= after.population
  require now.seats * low.people < low.seats * now.people
  claim scaled_quota(after, now) * low.people
    <= scaled_quota(before, low) * now.people
      + (after.population - before.population) * now.seats * low.people
}

spec fn beats_no_winner(bid: Bid, contest: Contest, regions: [Region], shares: [Share]) -> Bool {
  shares.size == regions.size and every j in 0..regions.size {
    shares[j].seats <= regions[j].minimum
      or not bid.beats(contest.bid(regions[j], shares[j].seats - 1))
  }
}

proof fn outbids_weakest(
  census: Census,
  made: Allocation,
  contest: Contest,
  weakest: Bid,
  region: Size,
  people: Size,
) {
  require beats_no_winner(weakest, contest, census.regions, made.shares),
    region < census.regions.size
  require census.regions[region].population + people <= max_population

  spec bid = next_bid(contest, census.regions[region], made.shares[region].seats, people)
  claim if outbids_any(contest, census.regions, made, region, people) { bid.beats(weakest) }

  prove every rival in 0..census.regions.size {
    if outbids(contest, census.regions, made, region, people, rival) { bid.beats(weakest) }
  }
}
