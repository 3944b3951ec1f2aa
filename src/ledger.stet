// The closest view of one method: a row for each size, with its last seat's winner and runner-up.
import extra/tui { Frame, Run }
import ./allocation { Allocation }
import ./app { App }
import ./census { Census, max_seats }
import ./change { Change }
import ./drawing {
  change_mark, muted, near_miss_style, plain, put_right, put_text, put_within, reversal_style,
  selected, tie_style, window_start,
}
import ./last_seat { last_seat }
import ./method { Method }
import ./results { Results }
import ./shortfall { Shortfall }
import ./wording

pub const heading_rows = 1

// The longest figure for people short is three columns wider than its heading, and takes those
// from the runner-up's name. This leaves room for an ellipsis.
const min_name_width = 4
const max_name_width = 30

// Where each column begins, or for a number, where it ends.
data Layout {
  size_end: Int,
  winner: Int,
  runner_up: Int,
  name_width: Int,
  short_end: Int,
  changes: Int,
}

pub fn draw(edit frame: Frame, app: App, edit results: Results, method: Method) {
  layout = lay_out(frame, app)
  put_right(edit frame, layout.size_end, 0, "size", muted)
  put_within(edit frame, layout.winner, 0, layout.name_width, "last seat to", muted)
  put_within(edit frame, layout.runner_up, 0, layout.name_width, "runner-up", muted)
  put_right(edit frame, layout.short_end, 0, "people short", muted)
  put_text(edit frame, layout.changes, 0, "change", muted)

  shown = frame.rows - heading_rows
  first = window_start(app.size - 1, max_seats, shown)
  for place in 0..min(shown, max_seats - first) {
    size = first + place + 1
    row = heading_rows + place
    style = if size == app.size { selected } else { plain }
    put_right(edit frame, layout.size_end, row, "{size}", style)
    made = results.allocation(method, size) else {
      put_text(edit frame, layout.winner, row, wording.impossible(app.census), muted)
      continue
    }

    is_near = results.closest_near_miss(method, size) is not none
    draw_last_seat(
      edit frame,
      layout,
      row,
      app.census,
      made,
      results.shortfall(method, size),
      is_near,
    )
    steps = results.changes(method, size) else []
    end = draw_changes(edit frame, layout.changes, row, app.census, steps)
    if results.closer_than_runner_up(method, size) is some(miss) {
      put_text(edit frame, end, row, wording.near_miss(app.census, miss), near_miss_style)
    }
  }
}

pub fn legend() -> List<Run> {
  [
    Run { text: "▲ gains a seat  " },
    Run { text: "▼ loses one  ▽ may lose one, by a tie  ", style: reversal_style },
    Run { text: "near miss", style: near_miss_style },
  ]
}

fn lay_out(frame: Frame, app: App) -> Layout {
  size_end = max("{app.size + frame.rows}".size, 4)
  short_width = "people short".size
  quarter = (frame.columns - size_end - short_width) / 4
  name_width = (quarter - 1).clamp(min_name_width, max_name_width)
  winner = size_end + 2
  runner_up = winner + name_width + 1
  short_end = runner_up + name_width + 1 + short_width
  Layout { size_end, winner, runner_up, name_width, short_end, changes: short_end + 2 }
}

fn draw_last_seat(
  edit frame: Frame,
  layout: Layout,
  row: Int,
  census: Census,
  made: Allocation,
  shortfall: Shortfall?,
  has_near_miss: Bool,
) {
  whole_width = layout.short_end - layout.winner
  match last_seat(census, made) {
    :reserved =>
      put_within(edit frame, layout.winner, row, whole_width, wording.all_reserved, muted)
    :tied(_) =>
      put_within(edit frame, layout.winner, row, whole_width, wording.tie(census, made), tie_style)
    :won(winners, runners_up) => {
      seated = wording.names(census, winners)
      put_within(edit frame, layout.winner, row, layout.name_width, seated, plain)
      next = shortfall else return
      style = if has_near_miss { near_miss_style } else { plain }

      // The number of people is for one runner-up, which is named first.
      rivals = wording.names(census, [next.region] + runners_up.filter(i => i != next.region))
      people = next.people.map(count => count.with_commas()) else wording.out_of_reach
      room = min(layout.name_width, layout.short_end - people.size - 1 - layout.runner_up)
      put_within(edit frame, layout.runner_up, row, room, rivals, style)
      put_right(edit frame, layout.short_end, row, people, style)
    }
  }
}

// Losses come first, so that they aren't what gets cut off. Returns the next free column.
fn draw_changes(edit frame: Frame, column: Int, row: Int, census: Census, steps: [Change]) -> Int {
  var x = column
  for kind in [Change.loses, Change.may_lose, Change.gains] {
    for region, step in steps {
      if step != kind { continue }
      text = "{change_mark(step)}{census.regions[region].name}"
      style = if step.is_reversal() { reversal_style } else { plain }
      put_text(edit frame, x, row, text, style)
      x += tui.display_width(text) + 1
    }
  }

  x
}
