// Near misses that aren't the runner-up's, as they're found and shown.
import ./allocation { allocate }
import ./app { App, DivisorMethod, Panels }
import ./drawing { near_miss_style }
import ./last_seat { runner_up }
import ./model
import ./samples { CloseRows, close_census, us_2020 }
import ./screens { after, cursor, opened_alone, page_down, press, rows_after, style_at }

const wide = (120, 24)

fn title(app: App, keys: Str) -> Text { rows_after(app, keys, wide)[1] }

// The rows of the details that list near misses, and their headings. The ledger is behind them,
// since a chart's cursor looks like the edge of their box.
fn details(app: App, keys: Str) -> List<Text> {
  rows_after(app, "{keys}++\r", (120, 40))
    .filter_map(
      row => row.replace("┃", "│").split_text("│").get(1).map(inside => "{inside.trim()}")
    )
    .filter(inside => inside.ends_with(" short") or inside.contains(" near miss"))
}

test "Maine misses a seat of 607 by 540 people, though Texas is the runner-up" {
  app = opened_alone(us_2020(), :sainte_lague, 600)
  expect cursor(after(app, "n")) == (607, "Maine")
  expect title(app, "n")
    == "Sainte-Laguë last seat to Illinois; Texas 8,904 people short; Maine only 540"
  expect cursor(after(app, "nn")) == (608, "Maine")
  expect title(app, "nn") == "Sainte-Laguë last seat to Texas; Maine 124 people short"
  expect cursor(after(app, "nnN")) == (607, "Maine")
}

test "the ledger marks that size, keeps its runner-up and adds Maine" {
  var app = opened_alone(us_2020(), :sainte_lague, 607)
  rows = rows_after(app, "++", wide)
  at = rows.find("607 Illinois Texas 8,904 ▲Illinois Maine 540 short") else panic("it has no row")
  frame = press(edit app, "++", wide)
  before = frame.text().lines()[at].cut_text(each("Texas", "8,904", "Maine")).0
  expect style_at(frame, before.char_count(), at) == near_miss_style
}

test "Rhode Island is one person closer than the runner-up" {
  app = opened_alone(us_2020(), :remainders, 1037)
  expect cursor(after(app, "n")) == (1038, "Rhode Island")
  expect title(app, "n").ends_with("; Arizona 528 people short; Rhode Island only 527")
  expect details(app, "n")
    == ["Largest remainders has 2 near misses:", "Rhode Island 527 short", "Arizona 528 short"]
}

test "a runner-up that's the closest of several is named alone" {
  rows = rows_after(opened_alone(us_2020(), :remainders, 1279), "++", wide)
  expect rows[1].ends_with("; Alabama 158 people short")
  expect rows[3..].any(
    row => row.starts_with("1279 ") and row.contains(" Alabama 158 ") and not row.contains("short")
  )
}

test "Enter lists them all" {
  expect details(opened_alone(us_2020(), :remainders, 1279), "") == [
    "Largest remainders has 3 near misses:",
    "Alabama 158 short",
    "Georgia 316 short",
    "South Dakota 343 short",
  ]
}

test "a list that's longer than the screen can be paged to its end" {
  rows = List.filled_by(100, i => "Region {i},{1_000_000 - i}")
  app = opened_alone("region,population\n{rows.join("\n")}", :dhondt, 1)
  expect details(app, "")[..2] == ["D'Hondt has 99 near misses:", "Region 1 2 short"]
  expect rows_after(app, "\r" + page_down.repeat(5), wide)
    .any(row => row.contains("Region 99 100 short"))
}

fn three_regions(north: Int, isles: Int) -> App {
  opened_alone("region,population\nEast,2000000\nNorth,{north}\nIsles,{isles}", :dhondt, 3)
}

test "a miss by exactly the limit is near, and one by a person more isn't" {
  app = three_regions(2_996_000, 997_005)
  expect cursor(after(app, "n")) == (4, "Isles")
  expect title(app, "n").ends_with("; North 4,001 people short; Isles only 2,996")
  expect cursor(after(three_regions(2_996_000, 997_004), "n")).0 == 5
}

test "of two that are equally short, the smaller is the closer, in any order of the rows" {
  var rows: List<Text> = ["East,2000000", "North,2998000", "Isles,998000"]
  rows.swap(2, each(0..3))
  rows.swap(1, each(0..2))
  app = opened_alone("region,population\n{rows.join("\n")}", :dhondt, 3)
  expect cursor(after(app, "n")) == (4, "Isles")
  expect title(app, "n").ends_with("; North 2,001 people short; Isles only 2,001")
  expect details(app, "n")
    == ["D'Hondt has 2 near misses:", "Isles 2,001 short", "North 2,001 short"]
}

const last_size = 16

test "jumps stop at just the model's near misses, and select the closest region" (
  regions: CloseRows,
  divisor: DivisorMethod,
) {
  read = close_census(regions)
  var app = App.new(read, last_size + 1, divisor)
  app.panels = each(Panels.all)
  for size in reverse 1..=last_size {
    // If both methods have one, it goes by the upper.
    misses = app.methods().flat_map(method => model.near_misses(read.regions, method, size))
    (closest, _) = misses.first() else continue
    app.jump(:near_miss, :smaller)
    expect (Int(app.size), Int(app.region)) == (size, closest)
  }

  app.jump(:near_miss, :smaller)
  expect app.notice.starts_with("No near miss")
}

test "the ledger and the titles have just the model's near misses" (
  regions: CloseRows,
  divisor: DivisorMethod,
) {
  read = close_census(regions)
  for size in 1..=last_size {
    var app = App { ..App.new(read, size, divisor), zoom: :ledger }
    frame = press(edit app, "", (160, 16))
    lines = frame.text().lines()
    for method in app.methods() {
      top = lines.find_where(line => line.starts_with(method.title)) else panic("it has a panel")
      row = top
        + (lines[top..].find_where(line => line.trim().starts_with("{size} "))
          else panic("the cursor is on the screen"))
      misses = model.near_misses(read.regions, method, size)
      expect frame.runs()[row].any(run => run.style == near_miss_style) == not misses.is_empty()

      named = allocate(read, method, size).map(made => runner_up(read, made)) else none
      if misses.first() is some((closest, people)) and named != closest {
        expect lines[top].trim().ends_with("; {read.regions[closest].name} only {people}")
        expect lines[row].trim().ends_with(" {read.regions[closest].name} {people} short")
      } else {
        expect not lines[top].contains("only") and not lines[row].contains("short")
      }
    }
  }
}

test "the details list just the model's near misses, for each method on the screen" (
  regions: CloseRows,
  divisor: DivisorMethod,
) {
  read = close_census(regions)
  for size in 1..=last_size {
    app = App.new(read, size, divisor)
    var wanted = List<Text>()
    for method in app.methods() {
      misses = model.near_misses(read.regions, method, size)
      if misses.is_empty() { continue }
      wanted.push("{method.title} has {misses.size.with_noun("near miss", "near misses")}:")
      for (region, people) in misses { wanted.push("{read.regions[region].name} {people} short") }
    }

    expect details(app, "") == wanted
  }
}
