// Every cell of both charts, against the textbook model.
import colors { ColorSupport }
import ./app { DivisorMethod, Zoom }
import ./balance { Measure }
import ./census { Census }
import ./model
import ./samples { SmallRows, census_of, small_census }
import ./screens { press, rows_after, style_at }

// On a screen of 100 columns, the cells begin after nine for the name and six for the count.
const screen = (100, 24)
const left = 15

data Cell { seats: Int, is_tied: Bool, mark: Text }

// Returns none if the size is impossible.
fn model_column(read: Census, method: Method, size: Int) -> List<Cell>? {
  outcomes = model.outcomes(read.regions, method, size)
  if outcomes.is_empty() { return none }
  marks = model.change_marks(read.regions, method, size)
  List.filled_by(marks.size, region => {
    (fewest, most) = model.seat_range(outcomes, region)
    Cell { seats: fewest, is_tied: most > fewest, mark: marks[region] }
  })
}

fn model_style(app: App, size: Int, region: Int, cell: Cell) -> Style {
  if cell.is_tied { return shading.tie_cell }
  population = app.census.regions[region].population
  balance = Balance { seats: cell.seats, size, population, total: app.census.population }
  shading.text_style(balance.shade(app.measure), app.palette)
}

fn first_region_row(frame: Frame, method: Method) -> Int {
  title = frame.text().lines().find_where(line => line.starts_with(method.title))
  (title else panic("it has a panel")) + 1 + axis_rows
}

fn text_at(frame: Frame, column: Int, row: Int, width: Int) -> Text {
  characters = frame.text().lines()[row].pad_end(frame.columns).char_list()
  characters[column..column + width].map(character => "{character}").join("").trim()
}

test "each count has the model's seats and marks, on its own shade" (
  regions: SmallRows,
  divisor: DivisorMethod,
  measure: Measure,
  palette: ColorSupport,
) {
  var app = App { ..App.new(small_census(regions), 1, divisor), zoom: :counts, measure, palette }
  frame = press(edit app, "", screen)
  for method in app.methods() {
    top = first_region_row(frame, method)
    for size in 1..=17 {
      x = left + 5 * (size - 1)
      expect text_at(frame, x, top - axis_rows, 5) == "{size}"
      cells = model_column(app.census, method, size) else {
        expect text_at(frame, x, top, 5) == "x"
        continue
      }

      for region, cell in cells {
        expect text_at(frame, x, top + region, 5)
          == "{cell.seats}{if cell.is_tied { "?" } else { "" }}{cell.mark}"
        expect style_at(frame, x, top + region).background
          == model_style(app, size, region, cell).background
      }
    }
  }
}

test "each colored cell has the model's shade, tie or loss, and skipped sizes mark no losses" (
  regions: SmallRows,
  divisor: DivisorMethod,
  measure: Measure,
  palette: ColorSupport,
  skips_sizes: Bool,
) {
  zoom = if skips_sizes { Zoom.every_2 } else { Zoom.every_size }
  var app = App { ..App.new(small_census(regions), zoom.stride, divisor), zoom, measure, palette }
  frame = press(edit app, "", screen)
  for method in app.methods() {
    top = first_region_row(frame, method)
    for place in 0..24 / zoom.stride {
      (x, size) = (left + place, (place + 1) * zoom.stride)
      cells = model_column(app.census, method, size) else {
        expect text_at(frame, x, top, 1) == "x"
        continue
      }

      for region, cell in cells {
        text = text_at(frame, x, top + region, 1)
        is_loss = not skips_sizes and cell.mark is "▼" | "▽"
        expect if is_loss {
          text == cell.mark
        } else {
          text is not "▼" | "▽" and (text == "?") == cell.is_tied
        }

        expect style_at(frame, x, top + region).background
          == model_style(app, size, region, cell).background
      }
    }
  }
}

test "a loss that depends on a tie is marked on the ruler and in its cell" {
  var app = App.new(census_of([5, 5, 2]), 1, :remainders)
  frame = press(edit app, "", screen)
  expect text_at(frame, left + 3, 3, 1) == "▽" and text_at(frame, left + 3, 6, 1) == "▽"
}

test "a view that skips sizes doesn't mark the reversal at a size that it shows" {
  // C loses a seat at 18.
  rows = rows_after(App.new(census_of([600, 600, 200]), 18, :remainders), "-")
  expect not rows[..7].any(row => row.contains("▼"))
}

test "each number on the scale begins over its own size" {
  var app = App {
    ..App.new(census_of([3, 2]), 1, :dhondt),
    zoom: each(Zoom.every_size, Zoom.every_5),
  }

  frame = press(edit app, "", screen)
  for place in [10, 20, 70] {
    expect text_at(frame, left + place - 1, 2, 4) == "{place * app.zoom.stride}"
  }
}
