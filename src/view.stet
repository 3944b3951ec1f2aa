// What the screen shows, and what each key does.
import extra/term_ui as ui
import extra/tui { Frame, Style }
import ./app { App }
import ./census { max_seats }
import ./chart
import ./drawing { muted, selected, strong }
import ./shading

// How far Page Up, Page Down and Shift with an arrow go.
const long_step = 10

// This runs again after every key or timer, so change the state only inside a handler, such as
// `if ui.is_pressed(…)` or `if ui.every(…)`.
pub fn show(edit app: App) {
  heading(app)
  ui.canvas((edit frame) => draw_panels(edit frame, app))
  ui.styled_text(shading.legend(app.measure), wraps: false)
  ui.label("←→ size  ↑↓ region  +- zoom  m method  q quit", style: muted)
  handle_keys(edit app)
}

fn heading(app: App) {
  regions = app.census.regions.size.with_noun("region", "regions")
  people = app.census.population.with_noun("person", "people")
  ui.row(gap: 2, () => {
    ui.label(" {app.size.with_noun("seat", "seats")} ", style: selected)
    ui.label("{regions}, {people}", width: :fill)
    if app.zoom.stride > 1 {
      ui.label("one size in {app.zoom.stride.with_commas()}", style: muted)
    }
  })
}

// The panels are one above the other, so that their axes line up.
fn draw_panels(edit frame: Frame, app: App) {
  methods = app.methods()
  height = min(frame.rows / methods.size, app.census.regions.size + chart.axis_rows + 2)
  for place, method in methods {
    frame.put(0, place * height, method.title, strong)
    var body = Frame.new((frame.columns, height - 1))
    chart.draw(edit body, app, method)
    frame.put_frame(0, place * height + 1, body)
  }
}

fn handle_keys(edit app: App) {
  for (key, step) in [(tui.Key.left, -1), (tui.Key.right, 1)] {
    if ui.is_pressed(key) { app.scroll(step) }
    if ui.is_pressed(key, mods: :shift) { app.scroll(step * long_step) }
  }

  if ui.is_pressed(:home) { app.size = 1 }
  if ui.is_pressed(:end) { app.size = max_seats }
  if ui.is_pressed(:up) { app.move_selection(-1) }
  if ui.is_pressed(:down) { app.move_selection(1) }
  if ui.is_pressed(:page_up) { app.move_selection(-long_step) }
  if ui.is_pressed(:page_down) { app.move_selection(long_step) }
  if ui.is_pressed(:char('+')) or ui.is_pressed(:char('=')) { app.zoom_out(-1) }
  if ui.is_pressed(:char('-')) { app.zoom_out(1) }
  if ui.is_pressed(:char('c')) { app.next_measure() }
  if ui.is_pressed(:char('m')) { app.next_divisor() }
  if ui.is_pressed(:char('v')) { app.next_panels() }
  if ui.is_pressed(:char('q')) { ui.quit() }
}
