import ./allocation { allocate }
import ./census { Region }
import ./method { Method }
import ./samples { census_of }

fn sure_seats(read: Census, method: Method, size: ChamberSize, region: Size, more: Int) -> Int {
  var regions = copy read.regions
  regions[region] = Region { ..regions[region], population: regions[region].population + more }
  changed = Census.of(regions) else panic("that's too many people")
  (allocate(changed, method, size) else panic("the minimums fit")).shares[region].seats
}

type Power = Int where 0 <= it <= 8
type Minimum = Int where 0 <= it <= 300
type UnevenRows = List<(u8, Power, Minimum?)> where 1 <= it.size <= 20
type ExtraPower = Int where 0 <= it <= 12

// These are too large for the model.
test "every margin is exact, however uneven the regions and however large the chamber" (
  rows: UnevenRows,
  method: Method,
  extra: ExtraPower,
) {
  populations = rows.map(row => (Int(row.0) + 1) * Int(10).pow(row.1))
  read = census_of(populations, rows.map(row => Int(row.2 else 0)))
  size = max(read.reserved + Int(3).pow(extra) - 1, 1)
  made = allocate(read, method, size) else panic("the minimums fit")
  for region, share in made.shares {
    found = margin(read, made, size, region) else {
      expect made.open > 0
      continue
    }

    too_few = found.short.map(people => people - 1) else (max_population - read.population)
    harmless = found.spare else (populations[region] - 1)
    expect sure_seats(read, method, size, region, too_few) == share.seats
    expect sure_seats(read, method, size, region, -harmless) == share.seats
    expect found.short is none or sure_seats(read, method, size, region, too_few + 1) > share.seats
    expect found.spare is none
      or sure_seats(read, method, size, region, -harmless - 1) < share.seats
  }
}
