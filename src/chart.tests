// Every cell of both charts, against the textbook model and in examples.
import colors { ColorSupport }
import ./app { DivisorMethod, Zoom }
import ./balance { Measure }
import ./census { Census }
import ./main { screen_for }
import ./model
import ./samples { SmallRows, census_of, example, small_census }
import ./screens { page_down, paradox, press, rows_after, style_at }

// On a screen of 100 columns, the cells begin after nine for the name and six for the count.
const screen = (100, 24)
const left = 15

data Cell { seats: Int, is_tied: Bool, mark: Text }

// Returns none if the size is impossible.
fn model_column(read: Census, method: Method, size: Int) -> List<Cell>? {
  outcomes = model.outcomes(read.regions, method, size)
  if outcomes.is_empty() { return none }
  marks = model.change_marks(read.regions, method, size)
  List.filled_by(marks.size, region => {
    (fewest, most) = model.seat_range(outcomes, region)
    Cell { seats: fewest, is_tied: most > fewest, mark: marks[region] }
  })
}

fn model_style(app: App, size: Int, region: Int, cell: Cell) -> Style {
  if cell.is_tied { return shading.tie_cell }
  population = app.census.regions[region].population
  balance = Balance { seats: cell.seats, size, population, total: app.census.population }
  shading.text_style(balance.shade(app.measure), app.palette)
}

fn first_region_row(frame: Frame, method: Method) -> Int {
  title = frame.text().lines().find_where(line => line.starts_with(method.title))
  (title else panic("it has a panel")) + 1 + axis_rows
}

fn text_at(frame: Frame, column: Int, row: Int, width: Int) -> Text {
  characters = frame.text().lines()[row].pad_end(frame.columns).char_list()
  characters[column..column + width].map(character => "{character}").join("").trim()
}

test "each count has the model's seats and marks, on its own shade" (
  regions: SmallRows,
  divisor: DivisorMethod,
  measure: Measure,
  palette: ColorSupport,
) {
  var app = App { ..App.new(small_census(regions), 1, divisor), zoom: :counts, measure, palette }
  frame = press(edit app, "", screen)
  for method in app.methods() {
    top = first_region_row(frame, method)
    for size in 1..=17 {
      x = left + 5 * (size - 1)
      expect text_at(frame, x, top - axis_rows, 5) == "{size}"
      cells = model_column(app.census, method, size) else {
        expect text_at(frame, x, top, 5) == "x"
        continue
      }

      for region, cell in cells {
        expect text_at(frame, x, top + region, 5)
          == "{cell.seats}{if cell.is_tied { "?" } else { "" }}{cell.mark}"
        expect style_at(frame, x, top + region).background
          == model_style(app, size, region, cell).background
      }
    }
  }
}

test "each colored cell has the model's shade, tie or loss, and skipped sizes mark no losses" (
  regions: SmallRows,
  divisor: DivisorMethod,
  measure: Measure,
  palette: ColorSupport,
  skips_sizes: Bool,
) {
  zoom = if skips_sizes { Zoom.every_2 } else { Zoom.every_size }
  var app = App { ..App.new(small_census(regions), zoom.stride, divisor), zoom, measure, palette }
  frame = press(edit app, "", screen)
  for method in app.methods() {
    top = first_region_row(frame, method)
    for place in 0..24 / zoom.stride {
      (x, size) = (left + place, (place + 1) * zoom.stride)
      cells = model_column(app.census, method, size) else {
        expect text_at(frame, x, top, 1) == "x"
        continue
      }

      for region, cell in cells {
        text = text_at(frame, x, top + region, 1)
        is_loss = not skips_sizes and cell.mark is "▼" | "▽"
        expect if is_loss {
          text == cell.mark
        } else {
          text is not "▼" | "▽" and (text == "?") == cell.is_tied
        }

        expect style_at(frame, x, top + region).background
          == model_style(app, size, region, cell).background
      }
    }
  }
}

test "a loss that depends on a tie is marked on the ruler and in its cell" {
  var app = App.new(census_of([5, 5, 2]), 1, :remainders)
  frame = press(edit app, "", screen)
  expect text_at(frame, left + 3, 3, 1) == "▽" and text_at(frame, left + 3, 6, 1) == "▽"
}

test "a view that skips sizes doesn't mark the reversal at a size that it shows" {
  // C loses a seat at 18.
  rows = rows_after(App.new(census_of([600, 600, 200]), 18, :remainders), "-")
  expect not rows[..7].any(row => row.contains("▼"))
}

test "each number on the scale begins over its own size" {
  var app = App {
    ..App.new(census_of([3, 2]), 1, :dhondt),
    zoom: each(Zoom.every_size, Zoom.every_5),
  }

  frame = press(edit app, "", screen)
  for place in [10, 20, 70] {
    expect text_at(frame, left + place - 1, 2, 4) == "{place * app.zoom.stride}"
  }
}

test "the chart has the seats of both methods, with their ties, losses and impossible sizes" {
  rows = rows_after(paradox(4), "+")
  expect rows[1..7] == [
    "Largest remainders 2 tie for 1 seat: A, B",
    "1 2 3 4 5 6 7 8 9 10 11 12 13 14 15 16",
    "─x───x───────?───────?───────?───────────▼───────?───────?──────",
    "A 1? x x 1 1? 2▲ 2? 3▲ 3? 4▲ 4 5▲ 5 5? 6▲ 6? 7▲",
    "B 1? x x 1 1? 2▲ 2? 3▲ 3? 4▲ 4 5▲ 5 5? 6▲ 6? 7▲",
    "C 1 x x 1 1 1 1 1 1 1 2▲ 1▼ 2▲ 2 2 2 2",
  ]
  expect rows[8].starts_with("D'Hondt") and rows[13] == "C 1 x x 1 1 1 1 1 1 1 1 1 1? 1? 2▲ 2 2"
}

test "zoomed out, colors and their glyphs show who is overrepresented" {
  // Size 1 is in column 14. At size 3, A has a third of the seats for three sevenths of the people.
  var app = paradox(14)
  frame = press(edit app, "")
  expect frame.text().lines()[4].starts_with("A          6  xx=?-? ?+-+-?●")
  expect frame.text().lines()[6].starts_with("C          2  xx#### ==#▼#+│")
  expect style_at(frame, 16, 4) == shading.swatch(-3, app.palette).style
  expect style_at(frame, 16, 6) == shading.swatch(4, app.palette).style
  expect style_at(frame, 17, 4) == shading.tie_cell
  expect press(edit app, "c").text().contains("seats under")
}

test "regions on which the methods disagree are marked" {
  rows = rows_after(paradox(10), "+")
  expect rows[4].starts_with("A 4 ≠") and rows[11].starts_with("A 4?≠")
}

test "a method that's alone on the screen is still compared with the hidden one" {
  // Sainte-Laguë has all three regions tied at 10.
  (size, marks) = each((10, 3), (12, 0))
  shown = screen_for(example("paradox.csv"), "--method remainders --size {size}").text()
  expect shown.contains("Largest remainders") and not shown.contains("Sainte-Laguë")
  expect shown.count("≠") == marks
}

test "a long list scrolls to the selected region" {
  rows = rows_after(App.new(census_of(List.filled(26, 5)), 26, :dean), page_down.repeat(3))
  expect rows.count(row => row.starts_with("Z 1")) == 2
    and not rows.any(row => row.starts_with("A "))
}
