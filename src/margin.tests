import ./method { Method }
import ./samples { allocated, census_of, with_people }

type Power = Int where 0 <= it <= 8
type Minimum = Int where 0 <= it <= 300
type UnevenRows = List<(u8, Power, Minimum?)> where 1 <= it.size <= 20
type ExtraPower = Int where 0 <= it <= 12

// These are too large for the model.
test "every margin is exact, however uneven the regions and however large the chamber" (
  rows: UnevenRows,
  method: Method,
  extra: ExtraPower,
) {
  populations = rows.map(row => (Int(row.0) + 1) * Int(10).pow(row.1))
  read = census_of(populations, rows.map(row => Int(row.2 else 0)))
  size = max(read.reserved + Int(3).pow(extra) - 1, 1)
  made = allocated(read, method, size)
  for region, share in made.shares {
    found = margin(read, made, size, region) else {
      expect made.open > 0
      continue
    }

    too_few = found.short.map(people => people - 1) else (max_population - read.population)
    harmless = found.spare else (populations[region] - 1)
    for change in [too_few, -harmless] {
      unmoved = allocated(with_people(read, region, change), method, size)
      expect unmoved.shares[region].seats == share.seats
    }

    if found.short is some(people) {
      grown = allocated(with_people(read, region, people), method, size)
      expect grown.shares[region].seats > share.seats
    }

    if found.spare is some(people) {
      shrunk = allocated(with_people(read, region, -people - 1), method, size)
      expect shrunk.shares[region].seats < share.seats
    }
  }
}
