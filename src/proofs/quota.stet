// Why the search for the fair rate always finds it, and why there's only one.
part of quota

spec fn set_aside(regions: [Region], rate: Rate) -> Int {
  regions.sum(region => seats_set_aside(region, rate))
}

spec fn sharers(regions: [Region], rate: Rate) -> Int {
  regions.sum(region => people_sharing(region, rate))
}

// The rate isn't too low, and somebody shares at it. If nobody new has fallen below a minimum, it's
// the fair one.
spec fn is_on_the_way(regions: [Region], size: Int, rate: Rate) -> Bool {
  regions.sum(region => scaled_quota(region, rate)) >= size * rate.people
    and 0 < sharers(regions, rate) <= rate.people
    and (sharers(regions, rate) < rate.people or rate.seats == size - set_aside(regions, rate))
}

proof fn quotas_add_up(regions: [Region], rate: Rate) {
  claim regions.sum(region => scaled_quota(region, rate))
    == rate.people * regions.sum(region => seats_set_aside(region, rate))
      + rate.seats * regions.sum(region => people_sharing(region, rate))
}

proof fn minimums_fit(regions: [Region], rate: Rate) {
  claim 0 <= set_aside(regions, rate) <= regions.sum(region => region.minimum)
}

proof fn first_rate(regions: [Region], size: Int, rate: Rate) {
  require regions.sum(region => region.minimum) <= size
  require rate.seats == size, rate.people == regions.sum(region => region.population)
  claim is_on_the_way(regions, size, rate)

  first_sums(regions, rate)
}

proof fn first_sums(regions: [Region], rate: Rate) {
  spec people = regions.sum(region => region.population)
  claim regions.sum(region => scaled_quota(region, rate)) >= people * rate.seats
  claim 0 <= sharers(regions, rate) <= people
  claim if sharers(regions, rate) == people { set_aside(regions, rate) == 0 }
  claim if sharers(regions, rate) == 0 and people > 0 {
    people * rate.seats < regions.sum(region => region.minimum) * rate.people
  }
}

proof fn next_rate(regions: [Region], size: Int, rate: Rate, next: Rate) {
  require regions.sum(region => region.minimum) <= size, is_on_the_way(regions, size, rate)
  require next.seats == size - set_aside(regions, rate), next.people == sharers(regions, rate)
  claim is_on_the_way(regions, size, next)

  quotas_add_up(regions, rate)

  // The rate never rises, so a region that's below its minimum stays there.
  prove next.seats * rate.people <= rate.seats * next.people
  next_sums(regions, rate, next)
}

proof fn next_sums(regions: [Region], rate: Rate, next: Rate) {
  require every region in regions {
    if is_below_minimum(region, rate) { is_below_minimum(region, next) }
  }

  spec people = sharers(regions, rate)
  spec raised = set_aside(regions, rate)
  claim regions.sum(region => scaled_quota(region, next))
    >= raised * next.people + people * next.seats
  claim 0 <= sharers(regions, next) <= people
  claim if sharers(regions, next) == people { set_aside(regions, next) == raised }
  claim if sharers(regions, next) == 0 {
    people * next.seats + min(people, 1) + raised * next.people
      <= regions.sum(region => region.minimum) * next.people
  }
}

proof fn quotas_grow(before: [Region], was: Rate, after: [Region], now: Rate, n: Int) {
  require before.size == after.size, 0 <= n <= after.size
  require every i in 0..after.size {
    before[i].minimum == after[i].minimum and grows(before[i], was, after[i], now)
  }

  spec earlier = before[..n].sum(region => scaled_quota(region, was))
  spec later = after[..n].sum(region => scaled_quota(region, now))
  claim earlier * now.people <= later * was.people
  claim earlier * now.people < later * was.people
    or later == after[..n].sum(region => region.minimum) * now.people

  if n > 0 {
    quotas_grow(before, was, after, now, n - 1)
    quota_grows(before[n - 1], was, after[n - 1], now)
  }
}

proof fn quota_grows(before: Region, was: Rate, after: Region, now: Rate) {
  require before.minimum == after.minimum, grows(before, was, after, now)
  claim scaled_quota(before, was) * now.people <= scaled_quota(after, now) * was.people
  claim scaled_quota(before, was) * now.people < scaled_quota(after, now) * was.people
    or scaled_quota(after, now) == after.minimum * now.people
}
