// The boxes that open over the chart.
import extra/term_ui as ui
import extra/tui { Style }
import ./allocation { Share }
import ./app { App }
import ./drawing { muted, near_miss_style, plain, strong }
import ./method { Method }
import ./near_miss { near_miss_ratio }
import ./results { Results }
import ./wording

const keys: List<(Text, Text)> = [
  ("← →", "a smaller or larger chamber; with Shift, ten steps"),
  ("1-9, Home, End", "type a size to go to, or go to either end"),
  ("↑ ↓, PgUp, PgDn", "select a region; in the ledger, a size"),
  ("/", "find a region by name"),
  ("Enter", "that region under every method, ties and near misses"),
  ("+ -", "zoom between colors, seat counts and the ledger"),
  ("b", "the briefing, with gains, losses and margins; and back"),
  ("m", "compare with the next divisor method"),
  ("v", "show both methods, or one"),
  ("c", "color by percent or by seats, over the exact share"),
  ("r R", "next or previous reversal, where a region loses a seat"),
  ("t T", "next or previous tie for the last seat"),
  ("n N", "next or previous near miss, within 1/{near_miss_ratio} of a seat"),
  ("w W, l L", "next or previous seat that the region wins, or loses"),
  ("k K", "next or previous size where nobody is losing any more"),
  ("q", "quit"),
]

pub fn help(edit app: App) {
  ui.dialog("help", "Keys", width: :fixed(76), () => {
    for (key, meaning) in keys {
      ui.row(() => {
        ui.label(key, style: strong, width: :fixed(17))
        ui.label(meaning)
      })
    }

    ui.label("")
    ui.text("▲ gains a seat   ▼ loses one   ▽ may lose one, by a tie   x impossible")
    ui.text("4? is tied for a fifth seat    ≠ the two methods disagree")
    close_on_key(edit app)
  })
}

// The answer to a member's question: what the selected region would get at this size.
pub fn details(edit app: App, edit results: Results) {
  census = app.census
  var title = "{census.regions[app.region].name} in a chamber of {app.size.with_commas()}"

  // A tall dialog covers the top line, and a long title loses its end.
  if census.keeps_present { title.insert(0, "{wording.present_kept}: ") }
  ui.dialog("details", title, width: :fixed(76), () => {
    ui.text(wording.region_summary(census, app.region, app.size))
    ui.label("")
    if app.size < census.reserved {
      ui.text("This size is {wording.impossible(census)}.")
    } else {
      every_method(app, edit results)
      for method in app.methods() { list_near_misses(app, edit results, method) }
    }

    close_on_key(edit app)
  })
}

fn every_method(app: App, edit results: Results) {
  table_row("", "seats", "people per seat", muted)
  population = app.census.regions[app.region].population
  var summaries = List<Text>()
  for method in Method.all {
    made = results.allocation(method, app.size) else panic("the minimums fit")
    share = made.shares[app.region]
    seats = each_outcome(share, count => count.with_commas())
    people = each_outcome(share, count => wording.people_per_seat(population, count))
    is_shown = app.methods().has(method)
    table_row(method.title, seats, people, if is_shown { strong } else { plain })
    if is_shown or made.open > 0 {
      summary = wording.last_seat_summary(app.census, made, results.shortfall(method, app.size))
      summaries.push("{method.title}: {summary}.")
    }
  }

  ui.label("")
  for summary in summaries { ui.text(summary) }
}

// There may be thousands. Page Up and Page Down scroll a dialog that's too tall for the screen.
fn list_near_misses(app: App, edit results: Results, method: Method) {
  misses = results.near_misses(method, app.size)
  if misses.is_empty() { return }
  ui.text(
    "{method.title} has {misses.size.with_noun("near miss", "near misses")}:",
    style: near_miss_style,
  )
  for miss in misses { ui.text("  {wording.near_miss(app.census, miss)}") }
}

fn each_outcome(share: Share, describe: fn(Int) -> Text) -> Text {
  if share.is_tied {
    "{describe(share.seats)} or {describe(share.at_most())}"
  } else {
    describe(share.seats)
  }
}

fn table_row(method: Str, seats: Str, people: Str, style: Style) {
  ui.label("{method.pad_end(18)}{seats.pad_start(19)}  {people.pad_start(18)}", style: style)
}

fn close_on_key(edit app: App) {
  ui.label("")
  ui.label("Esc closes this", style: muted)
  if ui.is_pressed(:escape) or ui.is_pressed(:enter) or ui.is_pressed(:char('q')) {
    app.enter(:chart)
  }
}
