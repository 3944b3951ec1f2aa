// The jump keys: where they stop, what they select and what they say.
import extra/term_ui as ui
import ./app { App, DivisorMethod, Panels }
import ./census { ChamberSize, max_seats }
import ./model
import ./samples {
  CloseRows, Held, SmallRows, allocated, census_of, close_census, house, islands, max_close_size,
  small_census, us_2020, with_present,
}
import ./screens {
  after, after_search, cursor, down, near_misses_listed, opened, opened_alone, paradox, press,
  render, right, rows_after, wide,
}
import ./search { Direction }

test "r jumps to a reversal, selects the region that loses, and zooms in far enough to show it" {
  found = after(paradox(3), "---r")
  expect found.size == 11 and found.region == 2 and found.zoom == :every_size
  expect rows_after(paradox(3), "r").has("Largest remainders, at 11: C loses a seat")
  expect after(paradox(3), "rrR").size == 11
}

test "a jump that finds nothing stays put, and says so until the next key" {
  stayed = after(paradox(9), "R")
  expect stayed.size == 9
    and stayed.notice == "No reversal in any smaller chamber, as far as 1 seat."
  expect after(paradox(9), "R" + right).notice == ""
  expect after(paradox(9), "vvr").notice.starts_with("D'Hondt never takes a seat away.")
}

test "t, n, w and l jump under the methods on the screen" {
  expect after(paradox(9), "t").notice == "D'Hondt, at 10: 2 tie for 1 seat: A, B"
  expect after(paradox(9), "vt").size == 13
  expect after(paradox(9), down + down + "vvw").notice == "D'Hondt, at 14: C rises to 2 seats"
  expect after(paradox(12), down + down + "l").size == 18
  close = App.new(census_of([500_001, 300_000]), 1, :dhondt)
  expect after(close, "vvn").notice == "D'Hondt, at 7: B just misses the last seat"
}

test "each capital goes back for its own target" {
  expect after(paradox(12), "vT").size == 8
  expect after(paradox(12), down + down + "vW").size == 10
  expect after(paradox(20), down + down + "L").size == 18
  expect after(paradox(20), "L").notice.starts_with("No loss for A in any smaller chamber")
  expect after(App.new(census_of([500_001, 300_000]), 9, :dhondt), "vvN").size == 7
}

test "a long search goes on between keys, and a key stops it" {
  is_stopped = each(false, true)
  var app = App.new(census_of([1, 1], [30_000, 30_000]), 1, :dhondt)
  var session = ui.Session.new((80, 24))
  session.send_keys("t")
  expect render(edit session, edit app).text().contains("Searching")
  if is_stopped { session.send_keys("\x1b") }
  for _ in 0..5 {
    _ = render(edit session, edit app)
    session.advance(1ms)
  }

  expect app.search is none and app.size == if is_stopped { 1 } else { 60_001 }
}

// Some are so much larger than others that a region's seats can be the whole axis apart.
type Digit = Int where 1 <= it <= 9
type Zeros = Int where 0 <= it <= 6
type Floor = Int where 0 <= it <= 100_000
type LopsidedRows = List<(Digit, Zeros, Floor)> where 2 <= it.size <= 6

test "under a divisor method alone, w and W answer at once, however far the seat is" (
  rows: LopsidedRows,
  divisor: DivisorMethod,
  from: ChamberSize,
  direction: Direction,
) {
  read = census_of(rows.map(row => row.0 * Int(10).pow(row.1)), rows.map(row => Int(row.2)))
  for region in 0..rows.size {
    var app = App { ..App.new(read, from, divisor), panels: :divisor_only }
    app.jump(:gain_for(region), direction)
    expect app.search is none

    // Its seats never fall, so the two ends show how many gains there are between them.
    end = if app.size != from {
      Int(app.size)
    } else if direction is :larger {
      max_seats
    } else {
      1
    }

    (first, last) = if direction is :larger { (from + 1, end) } else { (end, from - 1) }
    gains = seats_won_by(app, last, region) - seats_won_by(app, first - 1, region)
    expect gains == Int(app.size != from)
    expect gains == 0 or seats_won_by(app, end, region) > seats_won_by(app, end - 1, region)
  }
}

// The region's seats under the divisor method. An impossible size counts as the first possible one.
fn seats_won_by(app: App, size: Int, region: Int) -> Int {
  allocated(app.census, app.divisor, max(size, app.census.reserved)).shares[region].seats
}

// Returns the size that a jump for this region's gain ends at.
fn gain_from(app: App, from: Int, region: Int, direction: Direction) -> Int {
  var moved = App { ..app, size: from }
  moved.jump(:gain_for(region), direction)
  while moved.search is not none { moved.continue_search() }
  moved.size
}

test "w and W visit just the model's gains, through ties and impossible sizes" (
  rows: SmallRows,
  divisor: DivisorMethod,
  panels: Panels,
) {
  app = App { ..App.new(small_census(rows), 1, divisor), panels }
  var gains = List.filled(rows.size, List<Int>())
  for size in 1..=30 {
    marks = app.methods().map(method => model.change_marks(app.census.regions, method, size))
    for region in 0..rows.size {
      if marks.any(mark => mark[region] == "▲") { gains[region].push(size) }
    }
  }

  for region, sizes in gains {
    for from in 1..=31 {
      expect gain_from(app, from, region, :smaller)
        == (sizes.last_where(size => size < from) else from)
      if sizes.first_where(size => size > from) is some(next) {
        expect gain_from(app, from, region, :larger) == next
      }
    }
  }
}

test "the House turns safe at 454 by Huntington-Hill, and at 467 by largest remainders" {
  app = after_search(opened(house(), :huntington_hill, 435), each("", "++", "---", "b"))
  expect cursor(after_search(app, "k")) == (454, "West Virginia")
  expect after_search(app, "k").notice == "Huntington-Hill, at 454: nobody loses a present seat"
  expect after_search(app, "kk").notice == "Largest remainders, at 467: nobody loses a present seat"
  expect cursor(after_search(app, "kkK")) == (454, "West Virginia")
}

test "the islands turn safe twice by largest remainders" {
  app = opened(islands, :remainders, 1)
  expect cursor(after_search(app, "k")) == (10, "Isles")
  expect cursor(after_search(app, "kk")) == (12, "Isles")
  stayed = after_search(app, "kkk")
  expect stayed.size == 12
  expect stayed.notice
    == "No size that turns safe in any larger chamber, as far as 1,000,000 seats."
}

test "a region that's only tied for a present seat is losing" {
  expect cursor(after_search(opened(islands, :sainte_lague, 1), "vvk")) == (12, "Isles")
}

test "without present seats, they stay put and say why" {
  app = App.new(census_of([5000, 3100, 400], [0, 0, 1]), 4, :dean)
  key = each("k", "K")
  expect cursor(after_search(app, key)) == (4, "A")
  expect rows_after(app, key).any(row => row.starts_with("There are no present seats"))
}

test "the selection stays if nobody was losing" {
  file = "region,population,minimum,present\nA,9,2,1\nB,5,2,1"
  expect cursor(after_search(opened(file, :dean, 1), "/B\rk")) == (4, "B")
  expect cursor(after_search(opened("region,population,present\nA,9,0\nB,5,0", :dean, 5), "/B\rK"))
    == (1, "B")
}

test "a search of the rest of the axis takes only a few batches" {
  (from, key, reached) = each((467, "k", 467), (1_000_000, "K", 467), (454, "K", 454))
  var app = opened(house(), :huntington_hill, from)
  _ = press(edit app, key)
  for _ in 0..20 { app.continue_search() }
  expect app.search is none and app.size == reached
}

test "k and K stop just where the model turns safe, and select its first loser" (
  rows: SmallRows,
  held: Held,
  divisor: DivisorMethod,
  panels: Panels,
) {
  read = with_present(small_census(rows), held.map(seats => Int(seats)))
  last = rows.size - 1
  app = App { ..App.new(read, 31, divisor), panels, region: last }
  var turns = List<(Int, Int)>()
  for size in 1..=30 {
    method = app.methods().first_where(shown => {
      model.is_safe(read.regions, shown, size) and not model.is_safe(read.regions, shown, size - 1)
    }) else continue

    turns.push((size, model.losers(read.regions, method, size - 1).first() else last))
  }

  var from = 31
  for turn in turns.reversed() {
    back = after_search(App { ..app, size: from }, "K")
    expect (Int(back.size), Int(back.region)) == turn
    from = turn.0
  }

  expect after_search(App { ..app, size: from }, "K").size == from

  from = 1
  for turn in turns.filter(((size, _)) => size > 1) {
    forth = after_search(App { ..app, size: from }, "k")
    expect (Int(forth.size), Int(forth.region)) == turn
    from = turn.0
  }
}

fn title(app: App, keys: Str) -> Text { rows_after(app, keys, wide)[1] }

test "Maine misses a seat of 607 by 540 people, though Texas is the runner-up" {
  app = opened_alone(us_2020(), :sainte_lague, 600)
  expect cursor(after(app, "n")) == (607, "Maine")
  expect title(app, "n")
    == "Sainte-Laguë last seat to Illinois; Texas 8,904 people short; Maine only 540"
  expect cursor(after(app, "nn")) == (608, "Maine")
  expect title(app, "nn") == "Sainte-Laguë last seat to Texas; Maine 124 people short"
  expect cursor(after(app, "nnN")) == (607, "Maine")
}

test "Rhode Island is one person closer than the runner-up" {
  app = opened_alone(us_2020(), :remainders, 1037)
  expect cursor(after(app, "n")) == (1038, "Rhode Island")
  expect title(app, "n").ends_with("; Arizona 528 people short; Rhode Island only 527")
  expect near_misses_listed(app, "n")
    == ["Largest remainders has 2 near misses:", "Rhode Island 527 short", "Arizona 528 short"]
}

fn three_regions(north: Int, isles: Int) -> App {
  opened_alone("region,population\nEast,2000000\nNorth,{north}\nIsles,{isles}", :dhondt, 3)
}

test "a miss by exactly the limit is near, and one by a person more isn't" {
  app = three_regions(2_996_000, 997_005)
  expect cursor(after(app, "n")) == (4, "Isles")
  expect title(app, "n").ends_with("; North 4,001 people short; Isles only 2,996")
  expect cursor(after(three_regions(2_996_000, 997_004), "n")).0 == 5
}

test "of two that are equally short, the smaller is the closer, in any order of the rows" {
  var rows: List<Text> = ["East,2000000", "North,2998000", "Isles,998000"]
  rows.swap(2, each(0..3))
  rows.swap(1, each(0..2))
  app = opened_alone("region,population\n{rows.join("\n")}", :dhondt, 3)
  expect cursor(after(app, "n")) == (4, "Isles")
  expect title(app, "n").ends_with("; North 2,001 people short; Isles only 2,001")
  expect near_misses_listed(app, "n")
    == ["D'Hondt has 2 near misses:", "Isles 2,001 short", "North 2,001 short"]
}

test "jumps stop at just the model's near misses, and select the closest region" (
  regions: CloseRows,
  divisor: DivisorMethod,
) {
  read = close_census(regions)
  var app = App.new(read, max_close_size + 1, divisor)
  app.panels = each(Panels.all)
  for size in reverse 1..=max_close_size {
    // If both methods have one, it goes by the upper.
    misses = app.methods().flat_map(method => model.near_misses(read.regions, method, size))
    (closest, _) = misses.first() else continue
    app.jump(:near_miss, :smaller)
    expect (Int(app.size), Int(app.region)) == (size, closest)
  }

  app.jump(:near_miss, :smaller)
  expect app.notice.starts_with("No near miss")
}
