// What the views share: moving about, the lines around the panels, and short windows.
import ./app { Panels, Zoom }
import ./census { ChamberSize }
import ./samples { census_of, house }
import ./screens {
  after, down, end, home, left, opened, page_down, paradox, press, render, right, rows_after,
  shift_right, up,
}

test "an impossible size is marked at every zoom" {
  keys = each("", "+", "++", "---")
  expect rows_after(paradox(2), keys)[1]
    == "Largest remainders impossible: the minimums need 3 seats"
}

test "zoomed out, the cursor keeps its size, and then moves a column at a time" {
  expect after(paradox(13), "--").size == 13
  expect after(paradox(13), "--" + right).size == 20
  expect after(paradox(13), "--" + left).size == 10
  expect after(paradox(13), "-".repeat(20) + shift_right.repeat(6)).size == 1_000_000
}

test "the arrows move along the axis and the regions, and stop at their ends" {
  expect after(paradox(10), right + right + left).size == 11
  expect after(paradox(10), shift_right).size == 20
  expect after(paradox(10), home + left).size == 1
  expect after(paradox(10), end + right).size == 1_000_000
  expect after(paradox(10), up + down).region == 1
  expect after(paradox(10), page_down).region == 2
}

test "m goes round the divisor methods, and v shows one panel or both" {
  expect after(paradox(10), "m").methods() == [:remainders, :huntington_hill]
  expect after(paradox(10), "mmmmm").methods() == [:remainders, :dhondt]
  expect after(paradox(10), "v").methods() == [:remainders]
  expect after(paradox(10), "vv").methods() == [:dhondt]
  expect after(paradox(10), "vvv").methods() == [:remainders, :dhondt]
  expect after(paradox(10), "vm").methods() == [:remainders, :huntington_hill]
}

test "typing a number goes to that size" {
  expect after(paradox(3), "650\r").size == 650
  expect after(paradox(3), "650\x7f\r" + right).size == 66
  expect after(paradox(3), "650\x1b").size == 3
  refused = after(paradox(3), each("1000001\r", "12q\r", "9".repeat(30) + "\r"))
  expect refused.size == 3 and refused.notice == "A size is a number from 1 to 1000000."
}

test "the legend and the keys fit in 80 columns" {
  rows = rows_after(paradox(10), each("", "c"))
  expect rows[22].ends_with("▼ loss ? tie x impossible") and rows[23].ends_with("q quit")
}

test "every view can be drawn at the extremes of every range" {
  populations = each([1, 1], [999_999_999_999, 1], [400_000_000_000, 1])
  minimums = each([0, 0], [0, 999_999], [1_000_000, 1_000_000])
  var app =
    App.new(census_of(populations, minimums), each(1, 1_000_000), each(Method.dhondt, Method.dean))
  for keys in ["++", "-", "-c", "------", "\r"] {
    expect press(edit app, keys).text().contains("2 regions")
  }
}

test "any keys can be pressed on a screen of any size" (columns: u8, rows: u8, choices: List<u8>) {
  var app = paradox(4), session = ui.Session.new((Int(columns), Int(rows) / 4))
  _ = render(edit session, edit app)
  for choice in choices.first_items(20) {
    events = session.active_events()
    session.send_event(events[choice % events.size])
    _ = render(edit session, edit app)
    expect app.region < 3
  }
}

const too_short = "window too short"

test "in a short window, each method has California's row, or the screen says that it's short" {
  (keys, wanted) = each(
    ("", "California 52"),
    ("+", "California 52"),
    ("++", "435 Minnesota"),
    ("b", "California 53 52"),
  )

  app = opened(house(), :huntington_hill, 435)
  rows = rows_after(app, keys, (80, each(6..=12)))
  expect rows.count(row => row.starts_with(wanted)) == 2 or rows.has(too_short)
  expect not rows.any(row => row.contains("1-0 of 50"))
}

test "twelve rows are enough for the colors of both methods, and ten for one" {
  (keys, height, panels) = each(("", 12, 2), ("v", 10, 1))
  app = opened(house(), :huntington_hill, 435)
  rows = rows_after(app, keys, (80, height))
  expect rows.count(row => row.starts_with("California 52")) == panels and not rows.has(too_short)
}

test "eleven rows are enough for the briefing, but not for the colors behind it" {
  app = opened(house(), :sainte_lague, 435)
  expect rows_after(app, each("", "bb"), (80, 11))[1..3]
    == [too_short, "This view needs 1 more row."]

  rows = rows_after(app, "b", (80, 11))
  expect not rows.has(too_short)
  for top in [1, 4] {
    expect rows[top + 1].starts_with("1-1 of 50 ") and rows[top + 2].starts_with("California ")
  }
}

test "the keys work in a window that's too short, which says how much room it needs" {
  expect rows_after(paradox(3), "", (80, 10))[1..3] == [too_short, "This view needs 2 more rows."]
  rows = rows_after(paradox(3), "r" + right + up, (80, 6))
  expect rows[0].starts_with("12 seats") and rows[1] == too_short and rows[3].starts_with("B: ")
}

type RegionCount = Int where 1 <= it <= 26

test "at every height, each method has the cursor's row, unless there's no room and it says so" (
  regions: RegionCount,
  choice: u8,
  size: ChamberSize,
  zoom: Zoom,
  panels: Panels,
  is_briefing: Bool,
  is_asking: Bool,
) {
  read = census_of(List.filled_by(regions, i => 100 - i), [3])
  var app = App {
    ..App.new(read, size, :dean),
    region: choice % regions,
    zoom,
    panels,
    is_briefing,
  }

  if is_asking { app.enter(:asking_region) }
  label: Text = if zoom is :ledger and not is_briefing {
    "{size}"
  } else {
    read.regions[app.region].name
  }

  // Four rows are outside the panels. Each has a title, headings or an axis of two, and the cursor.
  needed = 4 + app.methods().size * if is_briefing or zoom is :ledger { 3 } else { 4 }
  for height in 6..=20 {
    frame = press(edit app, "", (80, height))
    expect frame.text().contains(too_short) == (height < needed)
    if height < needed { continue }

    // The titles and the cursor's labels, from the top.
    landmarks = frame.runs()[1..].filter_map(row => {
      first = try row.first_where(run => not run.text.is_blank())
      is_title = Method.all.any(method => first.text.starts_with(method.title))
      is_cursor = first.style == selected and first.text.trim() == label
      if is_title or is_cursor { "{first.text.trim()}" } else { none }
    })

    expect landmarks == app.methods().flat_map(method => ["{method.title}", label])
  }
}
