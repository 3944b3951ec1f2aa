// One method's chart, with a row for each region and the chamber's size along the top.
import extra/tui { Frame, Run, Style }
import ./allocation { Allocation, Share }
import ./app { App }
import ./balance { Balance, Shade }
import ./census { ChamberSize }
import ./change { Change }
import ./drawing {
  change_mark, impossible_mark, muted, put_right, reversal_style, selected, strong, tie_mark,
  tie_style, window_start,
}
import ./method { Method }
import ./region_list { RegionList, longest_name }
import ./results { Results }
import ./shading

// The sizes, and then a ruler that marks what happens at each.
pub const axis_rows = 2

// Even short names leave room for a typical label above them. A longer label runs on above the
// seats at the cursor.
const min_name_width = "1-8 of 50".size

// The cells begin at column `left`.
data Layout { list: RegionList, name_width: Int, left: Int, cell_width: Int }

// `made` is none if the size is impossible. `changes` is empty if there's nothing to compare with,
// and in a view that skips sizes, where marking some reversals would suggest that there are no
// others.
data Column { size: ChamberSize, made: Frozen<Allocation>?, changes: List<Change> }

pub fn draw(edit frame: Frame, app: App, edit results: Results, method: Method) {
  layout = lay_out(frame, app)
  draw_labels(edit frame, app, edit results, method, layout)

  shown = (frame.columns - layout.left) / layout.cell_width
  first = window_start(app.cursor_column(), app.column_count(), shown)
  for place in 0..min(shown, app.column_count() - first) {
    column = column_at(app, edit results, method, app.size_in_column(first + place))
    x = layout.left + place * layout.cell_width
    if app.zoom is :counts {
      draw_counts(edit frame, app, layout, column, x)
    } else {
      draw_shades(edit frame, app, layout, column, x)
    }
  }

  if app.zoom is not :counts { draw_scale(edit frame, app, layout, first, shown) }
}

fn lay_out(frame: Frame, app: App) -> Layout {
  name_width = min(max(longest_name(app), min_name_width), frame.columns / 4)

  // No count on the screen is for a size more than the screen's width past the cursor.
  digits = "{app.size + frame.columns}".size
  Layout {
    list: RegionList.new(app, frame, axis_rows),
    name_width,
    left: name_width + digits + 3,  // A space, the seats at the cursor, and their two marks.
    cell_width: if app.zoom is :counts { digits + 2 } else { 1 },
  }
}

fn column_at(app: App, edit results: Results, method: Method, size: ChamberSize) -> Column {
  made = results.allocation(method, size)
  if app.stride() > 1 { return Column { size, made, changes: [] } }
  Column { size, made, changes: results.changes(method, size) else [] }
}

// Each region's name, and its seats at the cursor's size, marked if the other method disagrees.
fn draw_labels(edit frame: Frame, app: App, edit results: Results, method: Method, layout: Layout) {
  layout.list.draw(edit frame, app, layout.name_width, label_width: layout.left - 1)
  made = results.allocation(method, app.size) else return
  other =
    results.allocation(if method is :remainders { app.divisor } else { :remainders }, app.size)
  for index in layout.list.first..layout.list.end {
    row = layout.list.row_of(index)
    share = made.shares[index]
    put_right(edit frame, layout.left - 2, row, "{share.seats}", strong)
    if share.is_tied { frame.put(layout.left - 2, row, tie_mark, tie_style) }
    if other is some(compared) and compared.shares[index] != share {
      frame.put(layout.left - 1, row, "≠", strong)
    }
  }
}

// A column of seat counts, each with marks for a tie and for a change from the size before.
fn draw_counts(edit frame: Frame, app: App, layout: Layout, column: Column, x: Int) {
  is_cursor = column.size == app.size
  end = x + layout.cell_width - 2
  put_right(edit frame, end, 0, "{column.size}", if is_cursor { selected } else { muted })
  frame.put(x, 1, "─".repeat(layout.cell_width), muted)
  if column.mark() is some((mark, style)) { put_right(edit frame, end, 1, mark, style) }

  for region in layout.list.first..layout.list.end {
    row = layout.list.row_of(region)
    made = column.made else {
      put_right(edit frame, end, row, impossible_mark, muted)
      continue
    }

    share = made.shares[region]
    marks = "{if share.is_tied { tie_mark } else { "" }}{change_mark(column.changes.get(region) else :keeps)}"
    text = "{share.seats}".pad_start(layout.cell_width - 2) + marks
    style = Style {
      ..cell_style(app, column.size, region, share),
      bold: is_cursor,
      underline: is_cursor,
    }

    frame.put(x, row, text.pad_end(layout.cell_width), style)
  }
}

// A column of colors, one cell wide.
fn draw_shades(edit frame: Frame, app: App, layout: Layout, column: Column, x: Int) {
  (mark, mark_style) = column.mark() else ("─", muted)
  frame.put(x, 1, mark, mark_style)

  for region in layout.list.first..layout.list.end {
    cell = shade_cell(app, column, region)
    frame.put(x, layout.list.row_of(region), cell.text, cell.style)
  }
}

fn shade_cell(app: App, column: Column, region: Int) -> Run {
  made = column.made else return Run { text: impossible_mark, style: muted }
  share = made.shares[region]
  style = cell_style(app, column.size, region, share)
  if column.changes.get(region) is some(change) and change.is_reversal() {
    return Run { text: change_mark(change), style }
  }

  if share.is_tied { return Run { text: tie_mark, style } }
  if column.size == app.size {
    return Run { text: if region == app.region { "●" } else { "│" }, style }
  }

  shading.swatch(shade_of(app, column.size, region, share), app.palette)
}

// A tied region has no shade, since that would settle the tie.
fn cell_style(app: App, size: ChamberSize, region: Int, share: Share) -> Style {
  if share.is_tied {
    shading.tie_cell
  } else {
    shading.text_style(shade_of(app, size, region, share), app.palette)
  }
}

fn shade_of(app: App, size: ChamberSize, region: Int, share: Share) -> Shade {
  population = app.census.regions[region].population
  Balance { seats: share.seats, size, population, total: app.census.population }.shade(app.measure)
}

// Numbers the cursor's column, and every tenth one that there's room for. Each number begins over
// its column, but for the cursor's at the right edge.
fn draw_scale(edit frame: Frame, app: App, layout: Layout, first: Int, shown: Int) {
  cursor = "{app.size}"
  cursor_x = min(layout.left + app.cursor_column() - first, frame.columns - cursor.size)
  for column in first..min(first + shown, app.column_count()) {
    if (column + 1) % 10 != 0 { continue }
    label = "{app.size_in_column(column)}"
    x = layout.left + column - first
    is_clear = x + label.size < cursor_x or x > cursor_x + cursor.size
    if is_clear and x + label.size <= frame.columns { frame.put(x, 0, label, muted) }
  }

  frame.put(cursor_x, 0, cursor, selected)
}

// The most notable thing that happens at this size, to any region, whether it's on the screen or
// not.
fn Column.mark(self) -> (Text, Style)? {
  made = @made else return (impossible_mark, muted)
  for loss in [Change.loses, Change.may_lose] {
    if @changes.has(loss) { return (change_mark(loss), reversal_style) }
  }

  if made.open > 0 { (tie_mark, tie_style) } else { none }
}
