// One method's briefing: a row for each region, with its gain or loss and its margins at one size.
import extra/tui { Frame, Run }
import ./app { App }
import ./drawing {
  impossible_mark, muted, plain, put_right, reversal_style, strong, tie_mark, tie_style,
}
import ./method { Method }
import ./present { net_gain }
import ./region_list { RegionList, longest_label, longest_name }
import ./results { Results }
import ./wording

// A column grows to fit its figures, and takes the room from the names. `width` is enough for most,
// so that the columns don't shift from one size to the next.
table Column | heading: Str | width: Int {
  present    | "present"    | 7
  seats      | "seats "     | 6
  change     | "change"     | 6
  short      | "short"      | 12
  spare      | "spare"      | 12
}

pub const heading_rows = 1

const gap = 2
const min_name_width = 4

pub fn draw(edit frame: Frame, app: App, edit results: Results, method: Method) {
  list = RegionList.new(app, frame, heading_rows)
  var rows: List<List<Run>> = [Column.all.map(column => Run { text: column.heading, style: muted })]
  for region in list.first..list.end { rows.push(figures(app, edit results, method, region)) }

  widths = Column.all.map(column => {
    max(column.width, rows.map(row => row[Int(column)].text.size).max() else 0)
  })

  // The label shares the names' column, so that's wide enough for it wherever the list scrolls to.
  room = frame.columns - widths.sum(width => gap + width)
  name_width = min(max(longest_name(app), longest_label(app)), max(room, min_name_width))
  list.draw(edit frame, app, name_width, label_width: name_width)

  for y, row in rows {
    var end = name_width
    for place, cell in row {
      end += gap + widths[place]
      if not cell.text.is_empty() { put_right(edit frame, end, y, cell.text, cell.style) }
    }
  }
}

pub fn legend() -> List<Run> {
  [Run { text: "short: people needed for another seat  spare: people it could lose  ? tie" }]
}

// The region's cells, in the order of the columns. Seats are followed by a tie's mark or a space.
fn figures(app: App, edit results: Results, method: Method, index: Size) -> List<Run> {
  region = app.census.regions[index]
  present = Run { text: region.present.map(seats => "{seats}") else "" }
  made = results.allocation(method, app.size)
    else return [present, Run { text: "{impossible_mark} ", style: muted }]
      + List.filled(3, Run { text: "" })

  share = made.shares[index]
  seats = if share.is_tied {
    Run { text: "{share.seats}{tie_mark}", style: tie_style }
  } else {
    Run { text: "{share.seats} ", style: strong }
  }

  change = match net_gain(region, share) {
    none => Run { text: "" }
    some(gain) if gain > 0 => Run { text: "+{gain}" }
    some(gain) => Run { text: "{gain}", style: if gain < 0 { reversal_style } else { plain } }
  }

  margin = results.margin(method, app.size, index)
  (short, spare) = wording.margin(margin, people => people.with_commas())
  [present, seats, change, Run { text: short }, Run { text: spare }]
}
