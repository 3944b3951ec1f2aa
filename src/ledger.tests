// The last seat, people short and near misses are proved. These check that they reach the screen.
import ./allocation { allocate }
import ./app { DivisorMethod }
import ./census { ChamberSize }
import ./last_seat { runner_up }
import ./model
import ./samples {
  CloseRows, SmallRows, census_of, close_census, max_close_size, small_census, us_2020,
}
import ./screens { after, down, opened_alone, paradox, press, rows_after, style_at, up, wide }
import ./shortfall { runner_up_shortfall }

test "the ledger has each seat's winner and runner-up" {
  rows = rows_after(paradox(6), "++v")
  expect rows[2..15] == [
    "size last seat to runner-up people short change",
    "1 impossible: the minimums need 3 seats",
    "2 impossible: the minimums need 3 seats",
    "3 the minimums take every seat",
    "4 2 tie for 1 seat: A, B",
    "5 A, B C 401 ▲A ▲B",
    "6 2 tie for 1 seat: A, B",
    "7 A, B C 176 ▲A ▲B",
    "8 2 tie for 1 seat: A, B",
    "9 A, B C 73 ▲A ▲B",
    "10 C A, B 29 ▲C",
    "11 A, B C 15 ▼C ▲A ▲B",
    "12 C A, B 101 ▲C",
  ]
}

test "in the ledger, the rows are sizes" {
  moved = after(paradox(6), "++" + down + down + up)
  expect moved.size == 7 and moved.region == 0
}

fn last_seat_words(read: Census, method: Method, size: ChamberSize) -> Text {
  made = allocate(read, method, size) else return wording.impossible(read)
  match last_seat(read, made) {
    :reserved => wording.all_reserved
    :tied(_) => wording.tie(read, made)
    :won(winners, runners_up) => {
      next = runner_up_shortfall(read, made, size) else return wording.names(read, winners)
      rivals = runners_up.sorted_by(region => region != next.region)
      people = next.people.map(count => count.with_commas()) else "out of reach"
      "{wording.names(read, winners)} {wording.names(read, rivals)} {people}"
    }
  }
}

fn change_words(read: Census, method: Method, size: ChamberSize) -> Text {
  marks = model.change_marks(read.regions, method, size)
  var words = ""
  for wanted in ["▼", "▽", "▲"] {
    for i, mark in marks {
      if mark == wanted { words.add(" {mark}{read.regions[i].name}") }
    }
  }

  words
}

test "each panel has its own method's figures, in its title and in every row" (
  regions: SmallRows,
  divisor: DivisorMethod,
) {
  read = small_census(regions)
  cursor = min(read.reserved + 3, 12)
  rows = rows_after(App.new(read, cursor, divisor), "++", (160, 56))
  for method in [Method.remainders, divisor] {
    top = rows.find_where(row => row.starts_with(method.title)) else panic("it has a panel")
    if allocate(read, method, cursor) is some(made) {
      summary = wording.last_seat_summary(read, made, runner_up_shortfall(read, made, cursor))
      expect rows[top] == "{method.title} {summary}"
    }

    for size in 1..=24 {
      expect rows[top + 1 + size]
        == "{size} {last_seat_words(read, method, size)}{change_words(read, method, size)}"
    }
  }
}

test "of level runners-up, the one that people short is for comes first" {
  // A and B both bid 100 for the third seat.
  expect rows_after(App.new(census_of([200, 100, 110]), 2, :dhondt), "++vv").has("2 C B, A 11 ▲C")
}

test "a loss that depends on a tie has its own mark" {
  expect rows_after(App.new(census_of([5, 5, 2]), 4, :dhondt), "++v")
    .has("4 3 tie for 2 seats: A, B, C ▽C")
}

test "only a near miss is highlighted" {
  // There are just over 10,000 people per seat, so the limit is 20.
  needed = each(20, 21)
  var app = App.new(census_of([5000 + needed - 1, 5000]), 1, :dhondt)
  frame = press(edit app, "++vv")
  column = frame.text().lines()[3].find_bytes(" {needed} ") else panic("it's in the first row")
  expect style_at(frame, column + 1, 3) == if needed == 20 { near_miss_style } else { plain }
}

test "the ledger marks that size, keeps its runner-up and adds Maine" {
  var app = opened_alone(us_2020(), :sainte_lague, 607)
  rows = rows_after(app, "++", wide)
  at = rows.find("607 Illinois Texas 8,904 ▲Illinois Maine 540 short") else panic("it has no row")
  frame = press(edit app, "++", wide)
  before = frame.text().lines()[at].cut_text(each("Texas", "8,904", "Maine")).0
  expect style_at(frame, before.char_count(), at) == near_miss_style
}

test "a runner-up that's the closest of several is named alone" {
  rows = rows_after(opened_alone(us_2020(), :remainders, 1279), "++", wide)
  expect rows[1].ends_with("; Alabama 158 people short")
  expect rows[3..].any(
    row => row.starts_with("1279 ") and row.contains(" Alabama 158 ") and not row.contains("short")
  )
}

test "the ledger and the titles have just the model's near misses" (
  regions: CloseRows,
  divisor: DivisorMethod,
) {
  read = close_census(regions)
  for size in 1..=max_close_size {
    var app = App { ..App.new(read, size, divisor), zoom: :ledger }
    frame = press(edit app, "", (160, 16))
    lines = frame.text().lines()
    for method in app.methods() {
      top = lines.find_where(line => line.starts_with(method.title)) else panic("it has a panel")
      row = top
        + (lines[top..].find_where(line => line.trim().starts_with("{size} "))
          else panic("the cursor is on the screen"))
      misses = model.near_misses(read.regions, method, size)
      expect frame.runs()[row].any(run => run.style == near_miss_style) == not misses.is_empty()

      named = allocate(read, method, size).map(made => runner_up(read, made)) else none
      if misses.first() is some((closest, people)) and named != closest {
        expect lines[top].trim().ends_with("; {read.regions[closest].name} only {people}")
        expect lines[row].trim().ends_with(" {read.regions[closest].name} {people} short")
      } else {
        expect not lines[top].contains("only") and not lines[row].contains("short")
      }
    }
  }
}

// The row for `size`, in the ledger of just this method.
fn row_at(file: Str, method: Method, size: ChamberSize, columns: Int) -> Text {
  app = App { ..opened_alone(file, method, size), zoom: :ledger }
  rows = rows_after(app, "", (columns, 24))
  rows[3..].first_where(row => row.starts_with("{size} ")) else panic("the cursor is on the screen")
}

test "changes that don't fit aren't dropped without a mark" {
  states = us_2020()
  expect row_at(states, :remainders, 107, 120).ends_with("▼South Carolina ▲California ▲Texas")
  expect row_at(states, :remainders, 107, 80).ends_with("▼South Carolina ▲California…")
}

test "a long figure for people short doesn't run into the runner-up's name" {
  file = "region,population,minimum\nMainland,900000000,0\nConstituency 12,1000,100"
  expect row_at(file, :dhondt, 110, 80) == "110 Mainland Constituency … 9,089,999,001 ▲Mainland"
}

test "the seats that the minimums need aren't cut to a smaller number" {
  file = "region,population,minimum\nA,5,650"
  expect row_at(file, :dhondt, 600, 38) == "600 impossible: the minimums need 6…"
}

// Whether `shown` is `whole`, with an ellipsis wherever something has been left out.
fn abridges(shown: Str, whole: Str) -> Bool {
  (kept, some(rest)) = shown.cut_text("…") else return shown == whole
  after = whole.trim().strip_prefix(kept.trim()) else return false
  starts = List.filled_by(after.size + 1, at => at)
  starts.any(at => after.slice(at, after.size) is some(tail) and abridges(rest.trim(), tail))
}

expect abridges("a b… d", "a bc d") and abridges("a …", "a bc d") and abridges("a b", "a b")
expect not abridges("a bc", "a bc d") and not abridges("a… bcd", "a bc d")

// A short name, a long one that ends in a digit, and one whose characters are two columns wide.
const stems = ["R", "Overseas District 1", "東京都"]

type Power = Int where 0 <= it <= 11
type NamedRows = List<(u8, Power, u8)> where 2 <= it.size <= 4

// Populations and minimums that are far apart make for long figures.
fn uneven_census(rows: NamedRows) -> Census {
  regions = List.filled_by(rows.size, i => {
    (pick, power, minimum) = rows[i]
    census.Region {
      name: "{stems[pick % stems.size]}{i}",
      population: Int(10).pow(power) + pick,
      minimum,
    }
  })

  Census.of(regions) else panic("that isn't a census")
}

type Columns = Int where 1 <= it <= 130

test "a near miss that doesn't fit leaves an ellipsis, in the title and in the row" {
  app = opened_alone(us_2020(), :sainte_lague, 607)
  wholes = rows_after(app, "++", (400, 12))
  for columns in 1..=120 {
    for i, shown in rows_after(app, "++", (columns, 12)) { expect abridges(shown, wholes[i]) }
  }
}

test "at any width, whatever is left out of a row leaves an ellipsis" (
  regions: NamedRows,
  divisor: DivisorMethod,
  extra: u8,
  columns: Columns,
) {
  read = uneven_census(regions)
  app = App.new(read, max(read.reserved + extra, 1), divisor)
  wholes = rows_after(app, "++", (400, 24))
  for i, shown in rows_after(app, "++", (columns, 24)) { expect abridges(shown, wholes[i]) }
}
