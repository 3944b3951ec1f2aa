import ./balance { Balance }
import ./census_file
import ./main { User, screen_for }
import ./samples { allocated, house }
import ./screens { style_at }

table legend_text(measure: Measure) -> Str {
  :percent => "under =25% =10% -3% -1%   +1% +3% #10% #25%  over"
  :seats   => "seats under =1 =½ -¼ -0.1   +0.1 +¼ #½ #1  over"
}

test "the legend has the figures at which the shades are proved to begin" {
  measure = each(Measure.all)
  expect legend(measure, :ansi256).map(run => run.text).join("").starts_with(legend_text(measure))
}

test "the colors run from orange for too few seats to blue for too many" {
  for shade in -4..=4 {
    // These are places in the terminal's cube of six reds, greens and blues.
    :numbered(color) =
      swatch(shade, :ansi256).style.background else panic("it has a numbered color")
    expect text_style(shade, :ansi256).background == :numbered(color)
    if shade != 0 {
      expect ((color - 16) % 6 - Int(color - 16) / 36).sign() == shade.sign()
    }
  }
}

test "with 16 colors, they run from red to blue, and text on the blue is white" {
  styles = List.filled_by(9, i => text_style(i - 4, :ansi16))
  (red, yellow, white, cyan, blue, black) = (u8(9), u8(11), u8(15), u8(14), u8(12), u8(16))
  expect styles.map(style => style.background)
    == [red, red, yellow, yellow, white, cyan, cyan, blue, blue].map(n => tui.Color.numbered(n))
  for i, style in styles {
    expect style.color == :numbered(if i >= 7 { white } else { black })
    expect swatch(i - 4, :ansi16).style.background == style.background
  }
}

// The House under Huntington-Hill alone, on this kind of terminal, with a row for every state.
fn house_on(term: Str, keys: Str) -> tui.Frame {
  screen_for(house(), "--method huntington-hill", User { keys: "vv{keys}", term, rows: 60 })
}

// The cursor's cell is a line or a dot in the colors, and is underlined in the counts.
fn color_at_cursor(frame: tui.Frame, state: Str) -> tui.Color {
  row = frame.text().lines().find_where(line => line.starts_with(state)) else panic("it has a row")
  cell = frame.runs()[row]
    .first_where(run => run.style.underline or run.text.contains("│") or run.text.contains("●"))
  (cell else panic("it has the cursor")).style.background
}

test "with 16 colors, a state that's nearly even doesn't look like one that's far from it" {
  frame = house_on("xterm", "")
  most_under = style_at(frame, "under ".size, 58).background
  expect color_at_cursor(frame, "New York") != most_under
  expect color_at_cursor(frame, "New York") != color_at_cursor(frame, "Delaware")
  expect color_at_cursor(frame, "Colorado") != color_at_cursor(frame, "Wyoming")
}

// Where each shade begins in the legend, from the most under to the most over.
table legend_columns(measure: Measure) -> [Int; 9] {
  :percent => [6, 11, 16, 20, 24, 26, 30, 34, 39]
  :seats   => [12, 15, 18, 21, 26, 28, 33, 36, 39]
}

// Some terminals, such as the Linux console, show a bright background as the plain one.
fn look(color: tui.Color) -> tui.Color {
  plain: [tui.Color; 8] = [:black, :red, :green, :yellow, :blue, :magenta, :cyan, :white]
  if color is :numbered(number) and number < 16 { plain[number % 8] } else { color }
}

test "on any terminal, only neighbors on one side look alike, and the cells match the legend" {
  (term, most_alike) = each(("xterm", 1), ("screen", 1), ("linux", 1), ("xterm-256color", 0))
  (measure, key) = each((Measure.percent, ""), (Measure.seats, "c"))
  frame = house_on(term, key + each("", "+"))
  legend = legend_columns(measure).map(column => style_at(frame, column, 58).background)
  tie = frame.runs()[58].first_where(run => run.text == "?") else panic("the legend has a tie")
  for a in -4..=4 {
    expect look(legend[a + 4]) != look(tie.style.background)
    for b in -4..=4 {
      may_be_alike = a.sign() == b.sign() and (a - b).abs() <= most_alike
      expect may_be_alike or look(legend[a + 4]) != look(legend[b + 4])
    }
  }

  states = census_file.parse(house(), 0)
  made = allocated(states, :huntington_hill, 435)
  for i, state in states.regions {
    balance = Balance {
      seats: made.shares[i].seats,
      size: 435,
      population: state.population,
      total: states.population,
    }

    expect color_at_cursor(frame, state.name) == legend[balance.shade(measure) + 4]
  }
}
