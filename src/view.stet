// What the screen shows, and what each key does.
import extra/term_ui as ui
import extra/tui { Frame, Run, Style }
import ./app { App }
import ./briefing
import ./census { max_seats }
import ./chart
import ./dialogs
import ./drawing { muted, plain, put_text, reversal_style, selected, strong, tie_style }
import ./ledger
import ./method { Method }
import ./results { Results }
import ./shading
import ./target { Target }
import ./wording

// How far Page Up, Page Down and Shift with an arrow go.
const long_step = 10

// The ledger has these too.
const chart_keys =
  "←→ size  ↑↓ region  +- zoom  m method  r reversal  Enter details  ? help  q quit"

const briefing_keys = "←→ size  ↑↓ region  b back  m method  Enter details  ? help  q quit"

// All that differs from one view to another. Each method has a panel, and `draw` fills the part of
// it that's below the title. A panel with no `max_rows` takes all the room that there is.
data Look {
  draw: fn(edit Frame, App, edit Results, Method),
  heading_rows: Int,
  max_rows: Int?,
  title_has_gains: Bool = false,
  legend: List<Run>,
  keys: Text,
}

fn look_of(app: App) -> Look {
  // A chart's title, axis and regions, and a blank row below them. The briefing keeps that height,
  // so that its titles are where the chart's were.
  chart_rows = 1 + chart.axis_rows + app.census.regions.size + 1
  match app.view() {
    :chart => Look {
      draw: chart.draw,
      heading_rows: chart.axis_rows,
      max_rows: chart_rows,
      legend: shading.legend(app.measure, app.palette),
      keys: chart_keys,
    }
    :ledger => Look {
      draw: ledger.draw,
      heading_rows: ledger.heading_rows,
      max_rows: none,
      legend: ledger.legend(),
      keys: chart_keys,
    }
    :briefing => Look {
      draw: briefing.draw,
      heading_rows: briefing.heading_rows,
      max_rows: chart_rows,
      title_has_gains: true,
      legend: briefing.legend(),
      keys: briefing_keys,
    }
  }
}

// This runs again after every key or timer, so change the state only inside a handler, such as
// `if ui.is_pressed(…)` or `if ui.every(…)`.
pub fn show(edit app: App, edit results: Results) {
  look = look_of(app)
  heading(app)
  ui.canvas((edit frame) => draw_panels(edit frame, app, edit results, look))
  status_line(edit app)
  ui.styled_text(look.legend, wraps: false)
  ui.intercept_keys(_ => {
    app.begin_key()
    false
  })

  match app.mode {
    :chart => {
      ui.label(look.keys, style: muted)
      handle_keys(edit app)
    }
    :asking_size => if prompt(edit app, "Go to size:") { app.go_to_typed_size() }
    :asking_region => if prompt(edit app, "Find region:") { app.select_typed_region() }
    :details => dialogs.details(edit app, edit results)
    :help => dialogs.help(edit app)
  }
}

// Returns true when an answer has been typed and entered.
fn prompt(edit app: App, question: Str) -> Bool {
  var is_entered = false
  ui.row(gap: 1, () => {
    ui.label(question, style: strong)
    is_entered = ui.text_input("answer", edit app.typed)
  })

  if is_entered or ui.is_pressed(:escape) { app.mode = :chart }
  is_entered and not app.typed.is_blank()
}

fn heading(app: App) {
  gap = 2
  size = " {app.size.with_noun("seat", "seats")} "
  stride: Text? = if app.stride() > 1 { "one size in {app.stride().with_commas()}" } else { none }

  taken = size.size + gap + (stride.map(note => gap + note.size) else 0)
  ui.with_size(height: :fixed(1), (columns, _) => ui.row(gap: gap, () => {
    ui.label(size, style: selected)
    ui.label(wording.census_summary(app.census, columns - taken), width: :fill)
    if stride is some(note) { ui.label(note, style: muted) }
  }))
}

fn status_line(edit app: App) {
  if app.search is not none and ui.every("search", 1ms) { app.continue_search() }
  if app.search is some(search) {
    return ui.label("Searching, at {search.reached.with_noun("seat")}. Any key stops it.")
  }

  if not app.notice.is_empty() { return ui.label(app.notice, style: strong) }
  ui.label(wording.region_summary(app.census, app.region, app.size))
}

// The panels are one above the other, so that their axes line up.
fn draw_panels(edit frame: Frame, app: App, edit results: Results, look: Look) {
  results.next_frame()
  methods = app.methods()

  // Each needs its title, its headings and the cursor's row.
  missing = methods.size * (1 + look.heading_rows + 1) - frame.rows
  if missing > 0 {
    put_text(edit frame, 0, 0, "window too short", strong)
    put_text(
      edit frame,
      0,
      1,
      "This view needs {missing.with_noun("more row", "more rows")}.",
      plain,
    )
    return
  }

  room = frame.rows / methods.size
  height = min(room, look.max_rows else room)
  for place, method in methods {
    summary = title_summary(app, edit results, method, look.title_has_gains)
    draw_title(edit frame, place * height, method, summary)
    var body = Frame.new((frame.columns, height - 1))
    look.draw(edit body, app, edit results, method)
    frame.put_frame(0, place * height + 1, body)
  }
}

fn draw_title(edit frame: Frame, row: Int, method: Method, summary: Run) {
  put_text(edit frame, 0, row, method.title, Style { color: :cyan, bold: true })
  put_text(edit frame, tui.display_width(method.title) + 2, row, summary.text, summary.style)
}

// What follows the method's name in its title: what became of the last seat at the cursor.
fn title_summary(app: App, edit results: Results, method: Method, has_gains: Bool) -> Run {
  census = app.census
  made = results.allocation(method, app.size)
    else return Run { text: wording.impossible(census), style: reversal_style }

  var clauses = List<Text>()
  if has_gains and wording.gains_and_losses(census, made) is some(counts) { clauses.push(counts) }
  clauses.push(wording.last_seat_summary(census, made, results.shortfall(method, app.size)))
  if results.closer_than_runner_up(method, app.size) is some(miss) {
    clauses.push(wording.closer_near_miss(census, miss))
  }

  Run { text: clauses.join("; "), style: if made.open > 0 { tie_style } else { plain } }
}

fn handle_keys(edit app: App) {
  for (key, step) in [(tui.Key.left, -1), (tui.Key.right, 1)] {
    if ui.is_pressed(key) { app.scroll(step) }
    if ui.is_pressed(key, mods: :shift) { app.scroll(step * long_step) }
  }

  if ui.is_pressed(:home) { app.size = 1 }
  if ui.is_pressed(:end) { app.size = max_seats }
  if ui.is_pressed(:up) { app.move_down(-1) }
  if ui.is_pressed(:down) { app.move_down(1) }
  if ui.is_pressed(:page_up) { app.move_down(-long_step) }
  if ui.is_pressed(:page_down) { app.move_down(long_step) }
  if ui.is_pressed(:char('+')) or ui.is_pressed(:char('=')) { app.zoom_out(-1) }
  if ui.is_pressed(:char('-')) { app.zoom_out(1) }
  if ui.is_pressed(:char('c')) { app.next_measure() }
  if ui.is_pressed(:char('b')) { app.is_briefing = not app.is_briefing }
  if ui.is_pressed(:char('m')) { app.next_divisor() }
  if ui.is_pressed(:char('v')) { app.next_panels() }
  if ui.is_pressed(:char('q')) { ui.quit() }
  if ui.is_pressed(:enter) { app.enter(:details) }
  if ui.is_pressed(:char('?')) { app.enter(:help) }
  if ui.is_pressed(:char('/')) { app.enter(:asking_region) }
  for digit in "123456789".chars {
    if ui.is_pressed(:char(digit)) {
      app.enter(:asking_size)
      app.typed.push_char(digit)
    }
  }

  handle_jumps(edit app)
}

fn handle_jumps(edit app: App) {
  jumps = [
    ('r', 'R', Target.reversal),
    ('t', 'T', Target.tie),
    ('n', 'N', Target.near_miss),
    ('w', 'W', Target.gain_for(app.region)),
    ('l', 'L', Target.loss_for(app.region)),
    ('k', 'K', Target.turns_safe(app.region)),
  ]

  for (forward, back, target) in jumps {
    if ui.is_pressed(:char(forward)) { app.jump(target, :larger) }
    if ui.is_pressed(:char(back)) { app.jump(target, :smaller) }
  }
}
