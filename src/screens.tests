// Draws the view with no terminal, for tests.
import extra/term_ui as ui
import extra/tui { Frame, Style }
import ./app { App }
import ./results { Results }
import ./view { show }

pub fn render(edit session: ui.Session, edit app: App) -> Frame {
  var results = Results.new(app.census)
  session.render((edit provider) => with ui.View = edit provider { show(edit app, edit results) })
}

pub fn press(edit app: App, keys: Str, screen: (Int, Int) = (80, 24)) -> Frame {
  var session = ui.Session.new(screen)
  session.send_keys(keys)
  render(edit session, edit app)
}

// The rows of the screen, with one space between their words.
pub fn rows_after(take app: App, keys: Str, screen: (Int, Int) = (80, 24)) -> List<Text> {
  press(edit app, keys, screen).text().lines().map(line => line.words().list().join(" "))
}

pub fn style_at(frame: Frame, column: Int, row: Int) -> Style {
  frame.runs()[row].flat_map(run => List.filled(run.text.char_count(), run.style))[column]
}
