import ./app { Panels, Zoom }
import ./census { ChamberSize }
import ./samples { census_of, house, with_present }
import ./screens {
  after, down, end, home, left, opened, page_down, paradox, press, render, right, rows_after,
  shift_right, style_at, up,
}

test "the chart has the seats of both methods, with their ties, losses and impossible sizes" {
  rows = rows_after(paradox(4), "+")
  expect rows[1..7] == [
    "Largest remainders 2 tie for 1 seat: A, B",
    "1 2 3 4 5 6 7 8 9 10 11 12 13 14 15 16",
    "─x───x───────?───────?───────?───────────▼───────?───────?──────",
    "A 1? x x 1 1? 2▲ 2? 3▲ 3? 4▲ 4 5▲ 5 5? 6▲ 6? 7▲",
    "B 1? x x 1 1? 2▲ 2? 3▲ 3? 4▲ 4 5▲ 5 5? 6▲ 6? 7▲",
    "C 1 x x 1 1 1 1 1 1 1 2▲ 1▼ 2▲ 2 2 2 2",
  ]
  expect rows[8].starts_with("D'Hondt") and rows[13] == "C 1 x x 1 1 1 1 1 1 1 1 1 1? 1? 2▲ 2 2"
}

test "the ledger has each seat's winner and runner-up" {
  rows = rows_after(paradox(6), "++v")
  expect rows[2..15] == [
    "size last seat to runner-up people short change",
    "1 impossible: the minimums need 3 seats",
    "2 impossible: the minimums need 3 seats",
    "3 the minimums take every seat",
    "4 2 tie for 1 seat: A, B",
    "5 A, B C 401 ▲A ▲B",
    "6 2 tie for 1 seat: A, B",
    "7 A, B C 176 ▲A ▲B",
    "8 2 tie for 1 seat: A, B",
    "9 A, B C 73 ▲A ▲B",
    "10 C A, B 29 ▲C",
    "11 A, B C 15 ▼C ▲A ▲B",
    "12 C A, B 101 ▲C",
  ]
}

test "in the ledger, the rows are sizes" {
  moved = after(paradox(6), "++" + down + down + up)
  expect moved.size == 7 and moved.region == 0
}

test "an impossible size is marked at every zoom" {
  keys = each("", "+", "++", "---")
  expect rows_after(paradox(2), keys)[1]
    == "Largest remainders impossible: the minimums need 3 seats"
}

test "zoomed out, the cursor keeps its size, and then moves a column at a time" {
  expect after(paradox(13), "--").size == 13
  expect after(paradox(13), "--" + right).size == 20
  expect after(paradox(13), "--" + left).size == 10
  expect after(paradox(13), "-".repeat(20) + shift_right.repeat(6)).size == 1_000_000
}

test "zoomed out, colors and their glyphs show who is overrepresented" {
  // Size 1 is in column 14. At size 3, A has a third of the seats for three sevenths of the people.
  var app = paradox(14)
  frame = press(edit app, "")
  expect frame.text().lines()[4].starts_with("A          6  xx=?-? ?+-+-?●")
  expect frame.text().lines()[6].starts_with("C          2  xx#### ==#▼#+│")
  expect style_at(frame, 16, 4) == shading.swatch(-3, app.palette).style
  expect style_at(frame, 16, 6) == shading.swatch(4, app.palette).style
  expect style_at(frame, 17, 4) == shading.tie_cell
  expect press(edit app, "c").text().contains("seats under")
}

test "the arrows move along the axis and the regions, and stop at their ends" {
  expect after(paradox(10), right + right + left).size == 11
  expect after(paradox(10), shift_right).size == 20
  expect after(paradox(10), home + left).size == 1
  expect after(paradox(10), end + right).size == 1_000_000
  expect after(paradox(10), up + down).region == 1
  expect after(paradox(10), page_down).region == 2
}

test "m goes round the divisor methods, and v shows one panel or both" {
  expect after(paradox(10), "m").methods() == [:remainders, :huntington_hill]
  expect after(paradox(10), "mmmmm").methods() == [:remainders, :dhondt]
  expect after(paradox(10), "v").methods() == [:remainders]
  expect after(paradox(10), "vv").methods() == [:dhondt]
  expect after(paradox(10), "vvv").methods() == [:remainders, :dhondt]
  expect after(paradox(10), "vm").methods() == [:remainders, :huntington_hill]
}

test "without a size, the chart opens where every region could have its minimum and a seat" {
  expect App.new(census_of([5, 4, 3], [0, 1, 4]), none, :dean).size == 6
  expect App.new(census_of([5, 4], [1_000_000, 1]), none, :dean).size == 1_000_000
}

fn opened_with(present: [Int], size: Int?) -> Int {
  read = with_present(census_of([5, 4, 3], [0, 1, 4]), present)
  App.new(read, size.map(seats => census.ChamberSize(seats)), :dean).size
}

test "with present seats, it opens at their sum, if that's on the axis" {
  expect opened_with([4, 4, 2], none) == 10 and opened_with([4, 4, 2], 7) == 7
  expect opened_with([1, 0, 0], none) == 1 and opened_with([999_999, 1, 0], none) == 1_000_000
  expect opened_with([0, 0, 0], none) == 6 and opened_with([1_000_000, 1, 0], none) == 6
}

test "typing a number goes to that size" {
  expect after(paradox(3), "650\r").size == 650
  expect after(paradox(3), "650\x7f\r" + right).size == 66
  expect after(paradox(3), "650\x1b").size == 3
  refused = after(paradox(3), each("1000001\r", "12q\r", "9".repeat(30) + "\r"))
  expect refused.size == 3 and refused.notice == "A size is a number from 1 to 1000000."
}

test "a slash finds a region by its whole name, its start or any part" {
  text = "region,population\nWest Virginia,9\nVirginia Beach,8\nVirginia,7\nÅland,6"
  app = opened(text, :dean, 1)
  expect after(app, "/virginia\r").region == 2
  expect after(app, "/VIR\r").region == 1
  expect after(app, "/åland\r").region == 3
  expect after(app, "/beach\r").region == 1
  expect after(app, "/Kent\r").notice == "No region is called Kent."
}

test "a slash finds a Turkish name in either case, and a name with two spaces from one" {
  text = "region,population\nAnkara,9\nİzmir,8\nNew  York,7\nQuébec,6\nQuebec,5"
  app = opened(text, :dean, 1)
  (typed, region) = each(("izmir", 1), ("İZMİR", 1), ("new york", 2), ("quebec", 4))
  expect after(app, "/{typed}\r").region == region
}

test "Enter shows the selected region under every method, with its ties" {
  rows = rows_after(paradox(12), down + down + "\r")
  for wanted in [
    "C: 200 people, exact share 1.71 seats, minimum 1",
    "Largest remainders 2 100",
    "D'Hondt 1 or 2 200 or 100",
    "D'Hondt: 3 tie for 1 seat: A, B, C.",
  ] {
    expect rows.any(row => row.contains("│ {wanted} │"))
  }

  expect rows_after(paradox(2), "\r").any(row => row.contains("This size is impossible"))
}

test "a dialog closes without quitting" {
  expect after(paradox(12), each("?", "\r") + each("\x1b", "\r", "q")).mode == :chart
  expect rows_after(paradox(12), "?").any(row => row.contains("1/500"))
}

test "regions on which the methods disagree are marked" {
  rows = rows_after(paradox(10), "+")
  expect rows[4].starts_with("A 4 ≠") and rows[11].starts_with("A 4?≠")
}

test "a long list scrolls to the selected region" {
  rows = rows_after(App.new(census_of(List.filled(26, 5)), none, :dean), page_down.repeat(3))
  expect rows.count(row => row.starts_with("Z 1")) == 2
    and not rows.any(row => row.starts_with("A "))
}

test "the legend and the keys fit in 80 columns" {
  rows = rows_after(paradox(10), each("", "c"))
  expect rows[22].ends_with("▼ loss ? tie x impossible") and rows[23].ends_with("q quit")
}

test "every view can be drawn at the extremes of every range" {
  populations = each([1, 1], [999_999_999_999, 1], [400_000_000_000, 1])
  minimums = each([0, 0], [0, 999_999], [1_000_000, 1_000_000])
  var app =
    App.new(census_of(populations, minimums), each(1, 1_000_000), each(Method.dhondt, Method.dean))
  for keys in ["++", "-", "-c", "------", "\r"] {
    expect press(edit app, keys).text().contains("2 regions")
  }
}

test "any keys can be pressed on a screen of any size" (columns: u8, rows: u8, choices: List<u8>) {
  var app = paradox(4), session = ui.Session.new((Int(columns), Int(rows) / 4))
  _ = render(edit session, edit app)
  for choice in choices.first_items(20) {
    events = session.active_events()
    session.send_event(events[choice % events.size])
    _ = render(edit session, edit app)
    expect app.region < 3
  }
}

const too_short = "window too short"

test "in a short window, each method has California's row, or the screen says that it's short" {
  (keys, wanted) = each(
    ("", "California 52"),
    ("+", "California 52"),
    ("++", "435 Minnesota"),
    ("b", "California 53 52"),
  )

  app = opened(house(), :huntington_hill, 435)
  rows = rows_after(app, keys, (80, each(6..=12)))
  expect rows.count(row => row.starts_with(wanted)) == 2 or rows.has(too_short)
  expect not rows.any(row => row.contains("1-0 of 50"))
}

test "twelve rows are enough for the colors of both methods, and ten for one" {
  (keys, height, panels) = each(("", 12, 2), ("v", 10, 1))
  app = opened(house(), :huntington_hill, 435)
  rows = rows_after(app, keys, (80, height))
  expect rows.count(row => row.starts_with("California 52")) == panels and not rows.has(too_short)
}

test "the keys work in a window that's too short, which says how much room it needs" {
  expect rows_after(paradox(3), "", (80, 10))[1..3] == [too_short, "This view needs 2 more rows."]
  rows = rows_after(paradox(3), "r" + right + up, (80, 6))
  expect rows[0].starts_with("12 seats") and rows[1] == too_short and rows[3].starts_with("B: ")
}

type RegionCount = Int where 1 <= it <= 26

test "at every height, each method has the cursor's row, unless there's no room and it says so" (
  regions: RegionCount,
  choice: u8,
  size: ChamberSize,
  zoom: Zoom,
  panels: Panels,
  is_briefing: Bool,
  is_asking: Bool,
) {
  read = census_of(List.filled_by(regions, i => 100 - i), [3])
  var app = App { ..App.new(read, size, :dean), region: choice % regions, zoom, panels }
  if is_briefing { app.switch_briefing() }
  if is_asking { app.enter(:asking_region) }
  label: Text = if app.zoom is :ledger { "{size}" } else { read.regions[app.region].name }

  // Four rows are outside the panels. Each has a title, headings or an axis of two, and the cursor.
  needed = 4 + app.methods().size * if is_briefing or zoom is :ledger { 3 } else { 4 }
  for height in 6..=20 {
    frame = press(edit app, "", (80, height))
    expect frame.text().contains(too_short) == (height < needed)
    if height < needed { continue }

    // The titles and the cursor's labels, from the top.
    landmarks = frame.runs()[1..].filter_map(row => {
      first = try row.first_where(run => not run.text.is_blank())
      is_title = Method.all.any(method => first.text.starts_with(method.title))
      is_cursor = first.style == selected and first.text.trim() == label
      if is_title or is_cursor { "{first.text.trim()}" } else { none }
    })

    expect landmarks == app.methods().flat_map(method => ["{method.title}", label])
  }
}
