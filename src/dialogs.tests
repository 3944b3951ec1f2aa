import ./app { DivisorMethod }
import ./model
import ./samples { SmallRows, allocated, census_of, islands, small_census }
import ./screens { opened, rows_after }
import ./shortfall { runner_up_miss }

// The details have seats to show only at a possible size.
type PossibleExtraSeats = Int where 0 <= it <= 12

test "the details have the model's seats under every method, and each method's own last seat" (
  regions: SmallRows,
  divisor: DivisorMethod,
  extra: PossibleExtraSeats,
  pick: u8,
) {
  read = small_census(regions)
  size = max(read.reserved + extra, 1)
  region = pick % regions.size
  rows = rows_after(App { ..App.new(read, size, divisor), region }, "\r", (100, 40))
  for method in Method.all {
    (fewest, most) = model.seat_range(model.outcomes(read.regions, method, size), region)
    at_fewest = wording.people_per_seat(regions[region].0, fewest)
    at_most = wording.people_per_seat(regions[region].0, most)
    figures = if most == fewest {
      "{fewest} {at_fewest}"
    } else {
      "{fewest} or {most} {at_fewest} or {at_most}"
    }

    expect rows.any(row => row.contains("│ {method.title} {figures} │"))

    // A method that isn't on the chart only gets a sentence for a tie.
    made = allocated(read, method, size)
    summary = wording.last_seat_summary(read, made, runner_up_miss(read, made, size))
    expect rows.any(row => row.contains("│ {method.title}: {summary}. │"))
      == (method is :remainders or method == divisor or made.open > 0)
  }
}

test "at 80 columns and 24 rows, every line of the help is whole" {
  rows = rows_after(App.new(census_of([5, 3]), 4, :dean), "?")
  for (key, meaning) in keys { expect rows.any(row => row.contains("│ {key} {meaning} │")) }
  expect rows.any(row => row.contains("│ Esc closes this │"))
  expect not rows.any(row => row.contains("…"))
}

test "the help lists b and k, and still fits on the screen" {
  rows = rows_after(opened(islands, :dean, 10), "?")
  for wanted in ["│ b the briefing", "│ k K next or previous", "│ Esc closes this"] {
    expect rows.any(row => row.contains(wanted))
  }
}
