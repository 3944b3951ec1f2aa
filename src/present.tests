import ./app { App, DivisorMethod, Panels }
import ./census_file
import ./method { Method }
import ./model
import ./samples {
  FewExtraSeats, SmallRows, census_of, house, islands, kept, small_census, with_present,
}
import ./screens { after_search, cursor, opened, press, rows_after }

test "the House turns safe at 454 by Huntington-Hill, and at 467 by largest remainders" {
  app = after_search(opened(house(), :huntington_hill, 435), each("", "++", "---", "b"))
  expect cursor(after_search(app, "k")) == (454, "West Virginia")
  expect after_search(app, "k").notice == "Huntington-Hill, at 454: nobody loses a present seat"
  expect after_search(app, "kk").notice == "Largest remainders, at 467: nobody loses a present seat"
  expect cursor(after_search(app, "kkK")) == (454, "West Virginia")
}

test "the islands turn safe twice by largest remainders" {
  app = opened(islands, :remainders, 1)
  expect cursor(after_search(app, "k")) == (10, "Isles")
  expect cursor(after_search(app, "kk")) == (12, "Isles")
  stayed = after_search(app, "kkk")
  expect stayed.size == 12
  expect stayed.notice
    == "No size that turns safe in any larger chamber, as far as 1,000,000 seats."
}

test "a region that's only tied for a present seat is losing" {
  expect cursor(after_search(opened(islands, :sainte_lague, 1), "vvk")) == (12, "Isles")
}

test "without present seats, they stay put and say why" {
  app = App.new(census_of([5000, 3100, 400], [0, 0, 1]), 4, :dean)
  key = each("k", "K")
  expect cursor(after_search(app, key)) == (4, "A")
  expect rows_after(app, key).any(row => row.starts_with("There are no present seats"))
}

test "the selection stays if nobody was losing" {
  file = "region,population,minimum,present\nA,9,2,1\nB,5,2,1"
  expect cursor(after_search(opened(file, :dean, 1), "/B\rk")) == (4, "B")
  expect cursor(after_search(opened("region,population,present\nA,9,0\nB,5,0", :dean, 5), "/B\rK"))
    == (1, "B")
}

test "a search of the rest of the axis takes only a few batches" {
  (from, key, reached) = each((467, "k", 467), (1_000_000, "K", 467), (454, "K", 454))
  var app = opened(house(), :huntington_hill, from)
  _ = press(edit app, key)
  for _ in 0..20 { app.continue_search() }
  expect app.search is none and app.size == reached
}

test "the help lists b and k, and still fits on the screen" {
  rows = rows_after(opened(islands, :dean, 10), "?")
  for wanted in ["│ b the briefing", "│ k K next or previous", "│ Esc closes this"] {
    expect rows.any(row => row.contains(wanted))
  }
}

// The regions that would have fewer seats than today, by some way of settling a tie.
fn model_losers(regions: [Region], method: Method, size: Int) -> List<Int> {
  found = model.outcomes(regions, method, size)
  List.filled_by(regions.size, i => i).filter(i => {
    found.any(seats => seats[i] < (regions[i].present else panic("they all have some")))
  })
}

fn model_is_safe(regions: [Region], method: Method, size: Int) -> Bool {
  size > 0
    and size >= regions.sum(region => Int(region.minimum))
    and model_losers(regions, method, size).is_empty()
}

type Held = Int where 0 <= it <= 3

test "k and K stop just where the model turns safe, and select its first loser" (
  rows: SmallRows,
  held: [Held; 6],
  divisor: DivisorMethod,
  panels: Panels,
) {
  read = with_present(small_census(rows), held.map(seats => Int(seats)))
  last = rows.size - 1
  app = App { ..App.new(read, 31, divisor), panels, region: last }
  var turns = List<(Int, Int)>()
  for size in 1..=30 {
    method = app.methods().first_where(shown => {
      model_is_safe(read.regions, shown, size) and not model_is_safe(read.regions, shown, size - 1)
    }) else continue

    turns.push((size, model_losers(read.regions, method, size - 1).first() else last))
  }

  var from = 31
  for turn in turns.reversed() {
    back = after_search(App { ..app, size: from }, "K")
    expect (Int(back.size), Int(back.region)) == turn
    from = turn.0
  }

  expect after_search(App { ..app, size: from }, "K").size == from

  from = 1
  for turn in turns.filter(((size, _)) => size > 1) {
    forth = after_search(App { ..app, size: from }, "k")
    expect (Int(forth.size), Int(forth.region)) == turn
    from = turn.0
  }
}

type NearbySize = Int where 0 <= it <= 30

test "no size that's leapt over turns safe in the model" (
  rows: SmallRows,
  held: [Held; 6],
  method: Method,
  smaller: NearbySize,
  larger: NearbySize,
) {
  read = with_present(small_census(rows), held.map(seats => Int(seats)))
  if not cannot_turn_safe(read, method, smaller, larger) { return }
  for before in smaller..larger {
    expect model_is_safe(read.regions, method, before)
      or not model_is_safe(read.regions, method, before + 1)
  }
}

test "with present seats kept, the House is impossible at 434, and k goes to 435" {
  app = App.new(kept(census_file.parse(house(), 0)), 434, :huntington_hill)
  expect rows_after(app, "").has("Huntington-Hill impossible: the minimums need 435 seats")
  expect cursor(after_search(app, "k")) == (435, "California")
  expect cursor(after_search(app, "kk")) == (435, "California")
}

test "with present seats kept, the seats are the model's, and nobody is below either floor" (
  rows: SmallRows,
  held: [Held; 6],
  method: Method,
  extra: FewExtraSeats,
) {
  read = with_present(small_census(rows), held.map(seats => Int(seats)))
  floors = List.filled_by(rows.size, i => max(Int(rows[i].1), held[i]))
  by_hand = census_of(rows.map(row => Int(row.0)), floors)
  size = max(floors.sum() + extra, 1)
  found = model.outcomes(by_hand.regions, method, size)
  made = allocate(kept(read), method, size)
  expect (made is none) == found.is_empty()
  for i, share in (made else return).shares {
    expect (Int(share.seats), share.at_most()) == model.seat_range(found, i)
    expect share.seats >= held[i] and share.seats >= rows[i].1
  }
}
