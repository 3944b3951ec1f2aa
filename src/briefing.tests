import ./app { DivisorMethod }
import ./drawing { selected }
import ./margin { margin }
import ./model
import ./samples { FewExtraSeats, SmallRows, allocated, house, islands, small_census, with_present }
import ./screens {
  after, cursor, down, left, opened, opened_alone, page_down, page_up, press, right, rows_after,
  shift_left, shift_right, style_at, up, wide,
}

test "at 435, the House's briefing has each state's change and margins" {
  rows = rows_after(opened(house(), :huntington_hill, 435), "bvv", (80, 60))
  expect rows[0].starts_with("435 seats")
  expect rows[1].starts_with("Huntington-Hill gaining 6, losing 7; last seat to Minnesota")
  expect rows[2..5] == [
    "present seats change short spare",
    "California 53 52 -1 478,806 284,399",
    "Texas 36 38 +2 189,645 573,545",
  ]
  expect rows.has("New York 27 26 -1 89 781,912") and rows.has("Minnesota 8 8 0 802,691 25")
  expect rows[52] == "Wyoming 1 1 0 501,323 all"
}

test "an impossible size has only the present seats" {
  rows = rows_after(opened(house(), :huntington_hill, 49), "b")
  expect rows[1] == "Largest remainders impossible: the minimums need 50 seats"
  expect rows.count(row => row == "California 53 x") == 2
}

test "the figures line up under their headings, and the chart's title has no changes" {
  var app = opened(islands, :sainte_lague, 10)
  expect rows_after(app, "")[1].starts_with("Largest remainders last seat")
  expect press(edit app, "b").text().lines()[1..12].map(line => "{line.trim_end()}") == [
    "Largest remainders  gaining 0, losing 0; last seat to Isles; Highlands 28,572 p…",
    "           present  seats   change         short         spare",
    "Highlands        4      4        0        28,572       149,999",
    "Lowlands         4      4        0        28,572       149,999",
    "Isles            2      2        0       236,364        15,384",
    "",
    "",
    "Sainte-Laguë  gaining 0, losing 1; 3 tie for 1 seat: Highlands, Lowlands, Isles",
    "           present  seats   change         short         spare",
    "Highlands        4      4?       0",
    "Lowlands         4      4?       0",
  ]
}

test "the title has the gains and losses, the last seat, the runner-up and a closer near miss" {
  app = after(opened_alone(house(), :sainte_lague, 607), "b/maine\r")
  rows = rows_after(app, "", wide)
  expect rows[1]
    == "Sainte-Laguë gaining 43, losing 0; last seat to Illinois; Texas 8,904 people short; Maine only 540"
  expect rows.has("Maine 2 2 0 540 545,358")
}

test "the Isles lose a seat at 11" {
  rows = rows_after(opened(islands, :remainders, 11), "b")
  expect rows[1].contains("gaining 2, losing 1; ") and rows[5] == "Isles 2 1 -1 14,286 162,499"
}

test "whatever the zoom, the arrows move one size or one region, and b goes back to that zoom" {
  chart = after(opened(islands, :dean, 10), each("", "+", "++", "-----"))
  moved = after(chart, "b" + right + right + left + down + down + up)
  expect moved.size == 11 and moved.region == 1
  expect after(moved, shift_right).size == 21
  expect not rows_after(moved, "")[0].contains("one size in")
  expect rows_after(after(chart, "b"), "b") == rows_after(chart, "")
  expect after(chart, "brb").zoom == chart.zoom
}

test "over the ledger, the page keys move among regions, and b brings both moves back to it" {
  ledger = after(opened(house(), :sainte_lague, 435), "==" + page_up)
  expect ledger.zoom == :ledger and cursor(ledger) == (425, "California")

  briefing = after(ledger, "b" + page_down + page_down + page_up)
  expect cursor(briefing) == (425, "New Jersey")
  expect cursor(after(briefing, shift_left)) == (415, "New Jersey")
  expect after(briefing, shift_left + "b") == App { ..ledger, size: 415, region: briefing.region }
}

test "+, - and c do nothing" {
  briefing = after(opened(islands, :dean, 10), "b")
  expect after(briefing, each("+", "=", "-", "c")) == briefing
}

test "jumps, prompts and dialogs leave the briefing open" {
  keys = each("r", "t", "w", "m", "v", "12\r", "/isles\r", "\r\x1b", "?q")
  expect after(opened(islands, :dean, 10), "b{keys}").is_briefing
  expect after(opened(islands, :dean, 10), "br").size == 11
}

test "a long list scrolls to the selected region" {
  var app = opened(house(), :huntington_hill, 435)
  frame = press(edit app, "b/wyoming\r")
  lines = frame.text().lines()
  expect lines[2].starts_with("43-50 of 50") and lines[10].starts_with("Wyoming")
  expect style_at(frame, 0, 10) == selected
}

test "at 80 columns the longest figures are whole, and the name gives way" {
  name = each("Overseas District and Territories", "東京都".repeat(9), "A\tB\tC\tD\tE\tF")
  file = "region,population,present,minimum\n\"{name}\",400000000000,1000000,\nB,1,1000000,"
  rows = rows_after(opened(file, :remainders, 1_000_000), "b")
  expect rows[3].ends_with("… 1000000 1000000 0 out of reach 399,998,000,000")
  expect rows[4] == "B 1000000 0 -1000000 200,000 all"
}

type PresentSeats = Int where 0 <= it <= 4

test "both panels have the model's seats and changes, and each region's own margins" (
  regions: SmallRows,
  held: [PresentSeats; 6]?,
  divisor: DivisorMethod,
  extra: FewExtraSeats,
) {
  bare = small_census(regions)
  read = held.map(seats => with_present(bare, seats.map(count => Int(count)))) else bare
  size = max(read.reserved + extra, 1)
  rows = rows_after(App.new(read, size, divisor), "b")
  for place, method in [Method.remainders, divisor] {
    top = 1 + place * (regions.size + 4)
    found = model.outcomes(read.regions, method, size)
    var gaining = 0, losing = 0
    for i, region in read.regions {
      var words: List<Text> = [region.name]
      if held is some(seats) { words.push("{seats[i]}") }
      if found.is_empty() {
        expect rows[top + 2 + i] == "{words.join(" ")} x"
        continue
      }

      (fewest, most) = model.seat_range(found, i)
      words.push(if most > fewest { "{fewest}?" } else { "{fewest}" })
      if held is some(seats) {
        words.push("{if fewest > seats[i] { "+" } else { "" }}{fewest - seats[i]}")
        if fewest > seats[i] { gaining += 1 } else if fewest < seats[i] { losing += 1 }
      }

      // These come from the census that has no present seats.
      if found.size == 1 {
        made = allocated(bare, method, size)
        own = margin(bare, made, size, i) else panic("there's no tie")
        words.push(own.short.map(people => people.with_commas()) else "out of reach")
        words.push(own.spare.map(people => people.with_commas()) else "all")
      }

      expect rows[top + 2 + i] == words.join(" ")
    }

    expect rows[top].starts_with("{method.title} gaining {gaining}, losing {losing}; ")
      == (held is not none and not found.is_empty())
  }
}
