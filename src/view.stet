// What the screen shows, and what each key does.
import extra/term_ui as ui
import extra/tui { Frame, Style }
import ./app { App }
import ./briefing
import ./census { max_seats }
import ./chart
import ./dialogs
import ./drawing { muted, plain, put_text, reversal_style, selected, strong, tie_style }
import ./ledger
import ./method { Method }
import ./results { Results }
import ./shading
import ./target { Target }
import ./wording

// How far Page Up, Page Down and Shift with an arrow go.
const long_step = 10

const chart_keys =
  "←→ size  ↑↓ region  +- zoom  m method  r reversal  Enter details  ? help  q quit"

const briefing_keys = "←→ size  ↑↓ region  b back  m method  Enter details  ? help  q quit"

// This runs again after every key or timer, so change the state only inside a handler, such as
// `if ui.is_pressed(…)` or `if ui.every(…)`.
pub fn show(edit app: App, edit results: Results) {
  heading(app)
  ui.canvas((edit frame) => draw_panels(edit frame, app, edit results))
  status_line(edit app)
  ui.styled_text(legend(app), wraps: false)
  ui.intercept_keys(_ => {
    app.begin_key()
    false
  })

  match app.mode {
    :chart => {
      ui.label(if app.is_briefing() { briefing_keys } else { chart_keys }, style: muted)
      handle_keys(edit app)
    }
    :asking_size => if prompt(edit app, "Go to size:") { app.go_to_typed_size() }
    :asking_region => if prompt(edit app, "Find region:") { app.select_typed_region() }
    :details => dialogs.details(edit app, edit results)
    :help => dialogs.help(edit app)
  }
}

// Returns true when an answer has been typed and entered.
fn prompt(edit app: App, question: Str) -> Bool {
  var is_entered = false
  ui.row(gap: 1, () => {
    ui.label(question, style: strong)
    is_entered = ui.text_input("answer", edit app.typed)
  })

  if is_entered or ui.is_pressed(:escape) { app.mode = :chart }
  is_entered and not app.typed.is_blank()
}

fn heading(app: App) {
  gap = 2
  size = " {app.size.with_noun("seat", "seats")} "
  stride: Text? = if app.zoom.stride > 1 {
    "one size in {app.zoom.stride.with_commas()}"
  } else {
    none
  }

  taken = size.size + gap + (stride.map(note => gap + note.size) else 0)
  ui.with_size(height: :fixed(1), (columns, _) => ui.row(gap: gap, () => {
    ui.label(size, style: selected)
    ui.label(wording.census_summary(app.census, columns - taken), width: :fill)
    if stride is some(note) { ui.label(note, style: muted) }
  }))
}

fn status_line(edit app: App) {
  if app.search is not none and ui.every("search", 1ms) { app.continue_search() }
  if app.search is some(search) {
    return ui.label("Searching, at {search.reached.with_noun("seat")}. Any key stops it.")
  }

  if not app.notice.is_empty() { return ui.label(app.notice, style: strong) }
  ui.label(wording.region_summary(app.census, app.region, app.size))
}

fn legend(app: App) -> List<tui.Run> {
  if app.is_briefing() {
    return [
      tui.Run { text: "short: people needed for another seat  spare: people it could lose  ? tie" },
    ]
  }

  if app.zoom is not :ledger { return shading.legend(app.measure, app.palette) }
  [
    tui.Run { text: "▲ gains a seat  " },
    tui.Run { text: "▼ loses one  ▽ may lose one, by a tie  ", style: reversal_style },
    tui.Run { text: "near miss", style: drawing.near_miss_style },
  ]
}

// The panels are one above the other, so that their axes line up. A chart needs a row for its
// title, and has a blank one below it if there's room.
fn draw_panels(edit frame: Frame, app: App, edit results: Results) {
  results.next_frame()
  methods = app.methods()
  missing = methods.size * min_panel_rows(app) - frame.rows
  if missing > 0 {
    put_text(edit frame, 0, 0, "window too short", strong)
    put_text(
      edit frame,
      0,
      1,
      "This view needs {missing.with_noun("more row", "more rows")}.",
      plain,
    )
    return
  }

  room = frame.rows / methods.size
  height = if app.zoom is :ledger {
    room
  } else {
    min(room, app.census.regions.size + chart.axis_rows + 2)
  }

  for place, method in methods {
    draw_title(edit frame, place * height, app, edit results, method)
    var body = Frame.new((frame.columns, height - 1))
    if app.is_briefing() {
      briefing.draw(edit body, app, edit results, method)
    } else if app.zoom is :ledger {
      ledger.draw(edit body, app, edit results, method)
    } else {
      chart.draw(edit body, app, edit results, method)
    }

    frame.put_frame(0, place * height + 1, body)
  }
}

// The title, a row of headings or the chart's axis, and the cursor's row.
fn min_panel_rows(app: App) -> Int {
  if app.is_briefing() or app.zoom is :ledger { 3 } else { chart.axis_rows + 2 }
}

// The method's name, and what became of the last seat at the cursor.
fn draw_title(edit frame: Frame, row: Int, app: App, edit results: Results, method: Method) {
  var (summary, style) = match results.allocation(method, app.size) {
    none => (wording.impossible(app.census), reversal_style)
    some(made) => (
      wording.last_seat_summary(app.census, made, results.shortfall(method, app.size)),
      if made.open > 0 { tie_style } else { plain },
    )
  }

  if app.is_briefing() and results.allocation(method, app.size) is some(made) {
    summary.insert(0, wording.gains_and_losses(app.census, made))
  }

  if results.closer_than_runner_up(method, app.size) is some(miss) {
    summary.add(wording.closer_near_miss(app.census, miss))
  }

  put_text(edit frame, 0, row, method.title, Style { color: :cyan, bold: true })
  put_text(edit frame, tui.display_width(method.title) + 2, row, summary, style)
}

fn handle_keys(edit app: App) {
  for (key, step) in [(tui.Key.left, -1), (tui.Key.right, 1)] {
    if ui.is_pressed(key) { app.scroll(step) }
    if ui.is_pressed(key, mods: :shift) { app.scroll(step * long_step) }
  }

  if ui.is_pressed(:home) { app.size = 1 }
  if ui.is_pressed(:end) { app.size = max_seats }
  if ui.is_pressed(:up) { app.move_down(-1) }
  if ui.is_pressed(:down) { app.move_down(1) }
  if ui.is_pressed(:page_up) { app.move_down(-long_step) }
  if ui.is_pressed(:page_down) { app.move_down(long_step) }
  if not app.is_briefing() {
    if ui.is_pressed(:char('+')) or ui.is_pressed(:char('=')) { app.zoom_out(-1) }
    if ui.is_pressed(:char('-')) { app.zoom_out(1) }
    if ui.is_pressed(:char('c')) { app.next_measure() }
  }

  if ui.is_pressed(:char('b')) { app.switch_briefing() }
  if ui.is_pressed(:char('m')) { app.next_divisor() }
  if ui.is_pressed(:char('v')) { app.next_panels() }
  if ui.is_pressed(:char('q')) { ui.quit() }
  if ui.is_pressed(:enter) { app.enter(:details) }
  if ui.is_pressed(:char('?')) { app.enter(:help) }
  if ui.is_pressed(:char('/')) { app.enter(:asking_region) }
  for digit in "123456789".chars {
    if ui.is_pressed(:char(digit)) {
      app.enter(:asking_size)
      app.typed.push_char(digit)
    }
  }

  handle_jumps(edit app)
}

fn handle_jumps(edit app: App) {
  jumps = [
    ('r', 'R', Target.reversal),
    ('t', 'T', Target.tie),
    ('n', 'N', Target.near_miss),
    ('w', 'W', Target.gain_for(app.region)),
    ('l', 'L', Target.loss_for(app.region)),
    ('k', 'K', Target.turns_safe(app.region)),
  ]

  for (forward, back, target) in jumps {
    if ui.is_pressed(:char(forward)) { app.jump(target, :larger) }
    if ui.is_pressed(:char(back)) { app.jump(target, :smaller) }
  }
}
