// One method's briefing: a row for each region, with its gain or loss and its margins at one size.
import extra/tui { Frame, Run }
import ./app { App }
import ./drawing {
  impossible_mark, muted, plain, put_right, put_within, reversal_style, selected, strong, tie_mark,
  tie_style, window_start,
}
import ./method { Method }
import ./present { net_gain }
import ./results { Results }
import ./wording

// A column grows to fit its figures, and takes the room from the names. `width` is enough for most,
// so that the columns don't shift from one size to the next.
table Column | heading: Str | width: Int {
  present    | "present"    | 7
  seats      | "seats "     | 6
  change     | "change"     | 6
  short      | "short"      | 12
  spare      | "spare"      | 12
}

pub const heading_rows = 1

const gap = 2
const min_name_width = 4

pub fn draw(edit frame: Frame, app: App, edit results: Results, method: Method) {
  regions = app.census.regions
  shown = (frame.rows - heading_rows).clamp(0, regions.size)
  first = window_start(app.region, regions.size, shown)
  var rows: List<List<Run>> = [Column.all.map(column => Run { text: column.heading, style: muted })]
  for region in first..first + shown { rows.push(figures(app, edit results, method, region)) }

  widths = Column.all.map(column => {
    max(column.width, rows.map(row => row[Int(column)].text.size).max() else 0)
  })

  range: Text = if shown < regions.size {
    "{first + 1}-{first + shown} of {regions.size}"
  } else {
    ""
  }

  longest = regions.map(region => tui.display_width(region.name)).max() else 0
  room = frame.columns - widths.sum(width => gap + width)
  name_width = min(max(longest, "{regions.size}".size * 3 + 5), max(room, min_name_width))
  put_within(edit frame, 0, 0, name_width, range, muted)
  for region in first..first + shown {
    style = if region == app.region { selected } else { plain }
    put_within(edit frame, 0, region - first + 1, name_width, regions[region].name, style)
  }

  for y, row in rows {
    var end = name_width
    for place, cell in row {
      end += gap + widths[place]
      if not cell.text.is_empty() { put_right(edit frame, end, y, cell.text, cell.style) }
    }
  }
}

pub fn legend() -> List<Run> {
  [Run { text: "short: people needed for another seat  spare: people it could lose  ? tie" }]
}

// The region's cells, in the order of the columns. Seats are followed by a tie's mark or a space.
fn figures(app: App, edit results: Results, method: Method, index: Size) -> List<Run> {
  region = app.census.regions[index]
  present = Run { text: region.present.map(seats => "{seats}") else "" }
  made = results.allocation(method, app.size)
    else return [present, Run { text: "{impossible_mark} ", style: muted }]
      + List.filled(3, Run { text: "" })

  share = made.shares[index]
  seats = if share.is_tied {
    Run { text: "{share.seats}{tie_mark}", style: tie_style }
  } else {
    Run { text: "{share.seats} ", style: strong }
  }

  change = match net_gain(region, share) {
    none => Run { text: "" }
    some(gain) if gain > 0 => Run { text: "+{gain}" }
    some(gain) => Run { text: "{gain}", style: if gain < 0 { reversal_style } else { plain } }
  }

  margin = results.margin(method, app.size, index)
  (short, spare) = wording.margin(margin, people => people.with_commas())
  [present, seats, change, Run { text: short }, Run { text: spare }]
}
