// Draws the view with no terminal, for tests.
import extra/term_ui as ui
import extra/tui { Frame, Style }
import ./app { App }
import ./census { ChamberSize }
import ./census_file
import ./method { Method }
import ./results { Results }
import ./samples { census_of }
import ./view { show }

// What a terminal sends for each key.
pub const up = "\x1b[A"
pub const down = "\x1b[B"
pub const right = "\x1b[C"
pub const left = "\x1b[D"
pub const shift_left = "\x1b[1;2D"
pub const shift_right = "\x1b[1;2C"
pub const home = "\x1b[H"
pub const end = "\x1b[F"
pub const page_up = "\x1b[5~"
pub const page_down = "\x1b[6~"

// A screen with room for the longest titles.
pub const wide = (120, 24)

// Opens the file as `--method` and `--size` would.
pub fn opened(file: Str, method: Method, size: ChamberSize) -> App {
  App.new(census_file.parse(file, 0), size, method)
}

// The same, with only this method on the screen.
pub fn opened_alone(file: Str, method: Method, size: ChamberSize) -> App {
  var app = opened(file, method, size)
  if method is not :remainders { app.panels = :divisor_only }
  app
}

// C has two seats of ten and one of eleven, by largest remainders.
pub fn paradox(size: Int) -> App {
  App.new(census_of([600, 600, 200], [1, 1, 1]), size, :dhondt)
}

pub fn render(edit session: ui.Session, edit app: App) -> Frame {
  var results = Results.new(app.census)
  session.render((edit provider) => with ui.View = edit provider { show(edit app, edit results) })
}

pub fn press(edit app: App, keys: Str, screen: (Int, Int) = (80, 24)) -> Frame {
  var session = ui.Session.new(screen)
  session.send_keys(keys)
  render(edit session, edit app)
}

// Presses the keys. Any jump has to answer at once.
pub fn after(take app: App, keys: Str) -> App {
  _ = press(edit app, keys)
  expect app.search is none
  app
}

// Presses the keys, and then waits for a long jump to end.
pub fn after_search(take app: App, keys: Str) -> App {
  _ = press(edit app, keys)
  while app.search is not none { app.continue_search() }
  app
}

// The size, and the name of the selected region.
pub fn cursor(app: App) -> (Int, Text) { (Int(app.size), app.census.regions[app.region].name) }

// The rows of the screen, with one space between their words.
pub fn rows_after(take app: App, keys: Str, screen: (Int, Int) = (80, 24)) -> List<Text> {
  press(edit app, keys, screen).text().lines().map(line => line.words().list().join(" "))
}

pub fn style_at(frame: Frame, column: Int, row: Int) -> Style {
  frame.runs()[row].flat_map(run => List.filled(run.text.char_count(), run.style))[column]
}

// The rows of the details that list near misses, and their headings. The ledger is behind them,
// since a chart's cursor looks like the edge of their box.
pub fn near_misses_listed(app: App, keys: Str) -> List<Text> {
  rows_after(app, "{keys}++\r", (120, 40))
    .filter_map(
      row => row.replace("┃", "│").split_text("│").get(1).map(inside => "{inside.trim()}")
    )
    .filter(inside => inside.ends_with(" short") or inside.contains(" near miss"))
}
