// Why halving finds how many people short a region is.
part of shortfall

proof fn none_is_too_few(census: Census, made: Allocation, size: ChamberSize, region: Size) {
  require made.is_for(census, size), region < census.regions.size
  claim is_too_few(census, made, size, region, 0)

  decides_others(census, made, size, region, census, made)
}

// More than enough is still enough, and fewer than too few is too few. So one try settles half of
// the range.
proof fn decides_others(
  census: Census,
  made: Allocation,
  size: ChamberSize,
  region: Size,
  tried: Census,
  outcome: Allocation,
) {
  require made.is_for(census, size), region < census.regions.size
  require is_rerun(outcome, tried, made, census, size, region)

  spec gains = outcome.shares[region].seats > made.shares[region].seats
  claim gains == is_enough(census, made, size, region, tried.population - census.population)
  claim gains != is_too_few(census, made, size, region, tried.population - census.population)

  prove every grown: Census {
    every again: Allocation {
      if is_rerun(again, grown, made, census, size, region) {
        (grown.population < tried.population
            or again.shares[region].seats >= outcome.shares[region].seats)
          and (grown.population > tried.population
            or again.shares[region].seats <= outcome.shares[region].seats)
      }
    }
  } by {
    if is_rerun(again, grown, made, census, size, region) {
      if grown.population >= tried.population {
        more_people_never_hurt(outcome, tried, again, grown, size, region)
      }

      if grown.population <= tried.population {
        more_people_never_hurt(again, grown, outcome, tried, size, region)
      }
    }
  }
}
