// One method's chart, with a row for each region and the chamber's size along the top.
import extra/tui { Frame, Style }
import ./allocation { Allocation, Share, allocate }
import ./app { App }
import ./census { ChamberSize, max_seats }
import ./change { Change, changes }
import ./drawing {
  change_mark, impossible_mark, muted, plain, put_right, put_within, reversal_style, selected,
  strong, tie_mark, tie_style, window_start,
}
import ./method { Method }

// The sizes, and then a ruler that marks what happens at each.
pub const axis_rows = 2

// `first_region` to `end_region` are on the screen. The cells begin at column `left`.
data Layout { name_width: Int, left: Int, cell_width: Int, first_region: Int, end_region: Int }

// `made` is none, and `changes` is empty, if the size is impossible.
data Column { size: ChamberSize, made: Allocation?, changes: List<Change> }

pub fn draw(edit frame: Frame, app: App, method: Method) {
  layout = lay_out(frame, app)
  draw_labels(edit frame, app, method, layout)

  shown = (frame.columns - layout.left) / layout.cell_width
  first = window_start(app.size - 1, max_seats, shown)
  for place in 0..min(shown, max_seats - first) {
    column = column_at(app, method, first + place + 1)
    x = layout.left + place * layout.cell_width
    draw_axis(edit frame, app, layout, column, x)
    for region in layout.first_region..layout.end_region {
      (text, style) = count_cell(column, region, layout.cell_width)
      frame.put(x, layout.row_of(region), text, Style { ..style, reverse: column.size == app.size })
    }
  }
}

fn lay_out(frame: Frame, app: App) -> Layout {
  regions = app.census.regions
  longest = regions.map(region => tui.display_width(region.name)).max() else 0
  name_width = min(max(longest, 9), frame.columns / 4)
  rows = max(frame.rows - axis_rows, 0)
  first_region = window_start(app.region, regions.size, rows)

  // No size on the screen is more than the screen's width away from the cursor.
  digits = "{app.size + frame.columns}".size
  Layout {
    name_width,
    left: name_width + digits + 3,
    cell_width: digits + 2,
    first_region,
    end_region: min(first_region + rows, regions.size),
  }
}

fn Layout.row_of(self, region: Int) -> Int { axis_rows + region - @first_region }

fn column_at(app: App, method: Method, size: ChamberSize) -> Column {
  made = allocate(app.census, method, size) else return Column { size, made: none, changes: [] }
  Column { size, changes: changes(app.census, made, size), made }
}

// Each region's name, and its seats at the cursor's size.
fn draw_labels(edit frame: Frame, app: App, method: Method, layout: Layout) {
  regions = app.census.regions
  if layout.end_region - layout.first_region < regions.size {
    range = "{layout.first_region + 1}-{layout.end_region} of {regions.size}"
    put_within(edit frame, 0, 1, layout.left - 1, range, muted)
  }

  made = allocate(app.census, method, app.size)
  for index in layout.first_region..layout.end_region {
    row = layout.row_of(index)
    style = if index == app.region { selected } else { plain }
    put_within(edit frame, 0, row, layout.name_width, regions[index].name, style)
    if made is some(possible) {
      share = possible.shares[index]
      put_right(edit frame, layout.left - 2, row, "{share.seats}", strong)
      if share.is_tied { frame.put(layout.left - 2, row, tie_mark, tie_style) }
    }
  }
}

fn draw_axis(edit frame: Frame, app: App, layout: Layout, column: Column, x: Int) {
  end = x + layout.cell_width - 2
  put_right(
    edit frame,
    end,
    0,
    "{column.size}",
    if column.size == app.size { selected } else { muted },
  )
  frame.put(x, 1, "─".repeat(layout.cell_width), muted)
  if column.mark() is some((mark, style)) { put_right(edit frame, end, 1, mark, style) }
}

// The most notable thing that happens at this size, to any region, whether it's on the screen or
// not.
fn Column.mark(self) -> (Text, Style)? {
  made = @made else return (impossible_mark, muted)
  for loss in [Change.loses, Change.may_lose] {
    if @changes.has(loss) { return (change_mark(loss), reversal_style) }
  }

  if made.open > 0 { (tie_mark, tie_style) } else { none }
}

// The region's seats, with marks for a tie and for a change from the size before.
fn count_cell(column: Column, region: Int, width: Int) -> (Text, Style) {
  made = column.made else return (impossible_mark.pad_start(width - 2).pad_end(width), muted)
  share = made.shares[region]
  change = column.changes[region]
  marks = "{if share.is_tied { tie_mark } else { "" }}{change_mark(change)}"
  style = if change.is_reversal() {
    reversal_style
  } else if share.is_tied {
    tie_style
  } else {
    plain
  }

  ("{share.seats}".pad_start(width - 2) + marks + " ".repeat(2 - marks.char_count()), style)
}
