import ./app { DivisorMethod }
import ./model
import ./samples {
  CloseRows, SmallRows, allocated, census_of, close_census, islands, max_close_size, small_census,
  us_2020,
}
import ./screens {
  after, down, near_misses_listed, opened, opened_alone, page_down, paradox, rows_after, wide,
}
import ./shortfall { runner_up_shortfall }

// The details have seats to show only at a possible size.
type PossibleExtraSeats = Int where 0 <= it <= 12

test "the details have the model's seats under every method, and each method's own last seat" (
  regions: SmallRows,
  divisor: DivisorMethod,
  extra: PossibleExtraSeats,
  pick: u8,
) {
  read = small_census(regions)
  size = max(read.reserved + extra, 1)
  region = pick % regions.size
  rows = rows_after(App { ..App.new(read, size, divisor), region }, "\r", (100, 40))
  for method in Method.all {
    (fewest, most) = model.seat_range(model.outcomes(read.regions, method, size), region)
    at_fewest = wording.people_per_seat(regions[region].0, fewest)
    at_most = wording.people_per_seat(regions[region].0, most)
    figures = if most == fewest {
      "{fewest} {at_fewest}"
    } else {
      "{fewest} or {most} {at_fewest} or {at_most}"
    }

    expect rows.any(row => row.contains("│ {method.title} {figures} │"))

    // A method that isn't on the chart only gets a sentence for a tie.
    made = allocated(read, method, size)
    summary = wording.last_seat_summary(read, made, runner_up_shortfall(read, made, size))
    expect rows.any(row => row.contains("│ {method.title}: {summary}. │"))
      == (method is :remainders or method == divisor or made.open > 0)
  }
}

test "Enter shows the selected region under every method, with its ties" {
  rows = rows_after(paradox(12), down + down + "\r")
  for wanted in [
    "C: 200 people, exact share 1.71 seats, minimum 1",
    "Largest remainders 2 100",
    "D'Hondt 1 or 2 200 or 100",
    "D'Hondt: 3 tie for 1 seat: A, B, C.",
  ] {
    expect rows.any(row => row.contains("│ {wanted} │"))
  }

  expect rows_after(paradox(2), "\r").any(row => row.contains("This size is impossible"))
}

test "Enter lists them all" {
  expect near_misses_listed(opened_alone(us_2020(), :remainders, 1279), "") == [
    "Largest remainders has 3 near misses:",
    "Alabama 158 short",
    "Georgia 316 short",
    "South Dakota 343 short",
  ]
}

test "a list that's longer than the screen can be paged to its end" {
  rows = List.filled_by(100, i => "Region {i},{1_000_000 - i}")
  app = opened_alone("region,population\n{rows.join("\n")}", :dhondt, 1)
  expect near_misses_listed(app, "")[..2] == ["D'Hondt has 99 near misses:", "Region 1 2 short"]
  expect rows_after(app, "\r" + page_down.repeat(5), wide)
    .any(row => row.contains("Region 99 100 short"))
}

test "the details list just the model's near misses, for each method on the screen" (
  regions: CloseRows,
  divisor: DivisorMethod,
) {
  read = close_census(regions)
  for size in 1..=max_close_size {
    app = App.new(read, size, divisor)
    var wanted = List<Text>()
    for method in app.methods() {
      misses = model.near_misses(read.regions, method, size)
      if misses.is_empty() { continue }
      wanted.push("{method.title} has {misses.size.with_noun("near miss", "near misses")}:")
      for (region, people) in misses { wanted.push("{read.regions[region].name} {people} short") }
    }

    expect near_misses_listed(app, "") == wanted
  }
}

test "a dialog closes without quitting" {
  expect after(paradox(12), each("?", "\r") + each("\x1b", "\r", "q")).mode == :chart
  expect rows_after(paradox(12), "?").any(row => row.contains("1/500"))
}

test "at 80 columns and 24 rows, every line of the help is whole" {
  rows = rows_after(App.new(census_of([5, 3]), 4, :dean), "?")
  for (key, meaning) in keys { expect rows.any(row => row.contains("│ {key} {meaning} │")) }
  expect rows.any(row => row.contains("│ Esc closes this │"))
  expect not rows.any(row => row.contains("…"))
}

test "the help lists b and k, and still fits on the screen" {
  rows = rows_after(opened(islands, :dean, 10), "?")
  for wanted in ["│ b the briefing", "│ k K next or previous", "│ Esc closes this"] {
    expect rows.any(row => row.contains(wanted))
  }
}
