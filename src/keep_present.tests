// --keep-present, from the option to the seats, the table and the screen.
import ./allocation { allocate }
import ./app { App }
import ./census_file
import ./main { error_for, output_for, screen_for }
import ./method { Method }
import ./model
import ./printout { table_header }
import ./samples {
  FewExtraSeats, Held, SmallRows, census_of, house, islands, kept, small_census, with_present,
}
import ./screens { after, after_search, cursor, opened, rows_after }

test "--keep-present reaches the screen" {
  is_kept = each(false, true)
  screen = screen_for(islands, if is_kept { "--keep-present" } else { "" })
  rows = screen.text().lines().map(line => "{line.trim()}")
  expect rows[0].ends_with(if is_kept { "people, present seats kept" } else { "people" })
  expect rows[21].ends_with(if is_kept { "4.29 seats, minimum 4" } else { "4.29 seats" })
}

test "--keep-present gives the House's new seats to those that are next in line" {
  printed = output_for(house(), "--keep-present --method huntington-hill --size 440 --table")
  expect printed.starts_with(table_header)
  for row in [
    "California,39576757,53,53,no,0,1851214,all",
    "Texas,29183290,36,38,no,2,628150,210549",
    "Oregon,4241500,5,6,no,1,780415,9384",
    "Montana,1085407,1,1,no,0,9744,all",
  ] {
    expect printed.lines().has(row)
  }
}

test "--keep-present makes a smaller chamber impossible" {
  expect error_for(house(), "--keep-present --table --size 434")
    == "seats: that size is impossible: the minimums need 435 seats"
}

test "--keep-present leaves no seat to tie for at today's size" {
  expect output_for(islands, "--keep-present --table") == table_header + """
    Highlands,600000,4,4,no,0,out of reach,all
    Lowlands,600000,4,4,no,0,out of reach,all
    Isles,200000,2,2,no,0,out of reach,all

    """
}

test "--keep-present saves the Isles' seat at 11, and the others tie" {
  expect output_for(islands, "--keep-present --table --method remainders --size 11")
    == table_header + """
      Highlands,600000,4,4,yes,0,,
      Lowlands,600000,4,4,yes,0,,
      Isles,200000,2,2,no,0,,

      """
}

test "--keep-present is refused without present seats, with or without --table" {
  file = "region,population\nHighlands,600000\nLowlands,600000\nIsles,200000\n"
  expect error_for(file, "--keep-present {each("", "--table")}")
    == `seats: census.csv: --keep-present needs a column named present`
}

test "--keep-present lowers no minimum, from the file or from --minimum" {
  (minimum, option) = each(("3", ""), ("", "--minimum 3"))
  file = "region,population,present,minimum\nNorth,900,4,0\nIsles,1,1,{minimum}"
  printed = output_for(file, "--keep-present --table --size 8 {option}")
  expect printed.contains("\nNorth,900,4,5,") and printed.contains("\nIsles,1,1,3,")
}

test "--keep-present opens at today's size, even if a higher minimum makes that impossible" {
  file = "region,population,present,minimum\nNorth,900,4,\nIsles,1,1,3"
  expect error_for(file, "--keep-present --table")
    == "seats: that size is impossible: the minimums need 7 seats"
}

test "--keep-present doesn't move the opening size when today's is off the axis" {
  screen = screen_for("region,population,present\nA,5,1000000\nB,4,1", "--keep-present").text()
  expect screen.contains(" 2 seats ")
  expect screen.contains("impossible: the minimums need 1,000,001 seats")
}

fn kept_house(size: Int) -> App {
  App.new(kept(census_file.parse(house(), 0)), size, :huntington_hill)
}

test "with present seats kept, the House is impossible at 434, and k goes to 435" {
  app = kept_house(434)
  expect rows_after(app, "").has("Huntington-Hill impossible: the minimums need 435 seats")
  expect cursor(after_search(app, "k")) == (435, "California")
  expect cursor(after_search(app, "kk")) == (435, "California")
}

test "with present seats kept, w crosses the impossible sizes, and W finds no gain among them" {
  gained = after(kept_house(1), "vv/montana\rw")
  expect cursor(gained) == (442, "Montana")
  expect gained.notice == "Huntington-Hill, at 442: Montana rises to 2 seats"

  stayed = after(gained, "W")
  expect cursor(stayed) == (442, "Montana")
  expect stayed.notice == "No gain for Montana in any smaller chamber, as far as 1 seat."
}

test "with present seats kept, the seats are the model's, and nobody is below either floor" (
  rows: SmallRows,
  held: Held,
  method: Method,
  extra: FewExtraSeats,
) {
  read = with_present(small_census(rows), held.map(seats => Int(seats)))
  floors = List.filled_by(rows.size, i => max(Int(rows[i].1), held[i]))
  by_hand = census_of(rows.map(row => Int(row.0)), floors)
  size = max(floors.sum() + extra, 1)
  found = model.outcomes(by_hand.regions, method, size)
  made = allocate(kept(read), method, size)
  expect (made is none) == found.is_empty()
  for i, share in (made else return).shares {
    expect (Int(share.seats), share.at_most()) == model.seat_range(found, i)
    expect share.seats >= held[i] and share.seats >= rows[i].1
  }
}

test "with present seats kept, four states share the House's five new seats, and none loses" {
  usual = opened(house(), :huntington_hill, 440)
  expect rows_after(usual, "bvv")[1].starts_with("Huntington-Hill gaining 7, losing 5; ")

  rows = rows_after(App.new(kept(usual.census), 440, :huntington_hill), "bvv", (80, 60))
  expect rows[1].starts_with("Huntington-Hill gaining 4, losing 0; last seat to Oregon")
  expect rows.filter(row => row.contains(" +")).map(row => "{row.cut('+').0}")
    == ["Texas 36 38 ", "Florida 27 28 ", "North Carolina 13 14 ", "Oregon 5 6 "]
  expect rows.has("Texas 36 38 +2 628,150 210,549") and rows.count(row => row.contains(" +1 ")) == 3
}

test "the top line of every view says if the present seats are kept" {
  keys = each("", "+", "++", "b")
  rows = rows_after(kept_house(440), keys)
  expect rows[0] == "440 seats 50 regions, 331,108,434 people, present seats kept"
  expect rows[21].starts_with("California: ") and rows[21].ends_with(", minimum 53")

  usual = rows_after(opened(house(), :huntington_hill, 440), keys)
  expect usual[0] == "440 seats 50 regions, 331,108,434 people"
  expect usual[21].ends_with(", minimum 1")
}

test "a crowded top line gives up the regions and then the people, and keeps those words" {
  expect rows_after(kept_house(440), "----")[0]
    == "440 seats 50 regions, 331,108,434 people, present seats kept one size in 100"
  expect rows_after(kept_house(1_000_000), "------")[0]
    == "1,000,000 seats 331,108,434 people, present seats kept one size in 20,000"

  largest = App.new(kept(with_present(census_of([999_999_999_999, 1]), [])), 1_000_000, :dean)
  expect rows_after(largest, "------")[0]
    == "1,000,000 seats 1,000,000,000,000 pe…, present seats kept one size in 20,000"
  expect rows_after(largest, "------", (each(57..=120), 24))[0].contains("present seats kept")
}

test "details that cover the top line still say that the present seats are kept" {
  crowd = with_present(census_of(List.filled_by(26, i => 100_000_000 - i)), [1])
  top = rows_after(App.new(kept(crowd), 3, :dean), "\r")[0]
  expect top.contains("╭ present seats kept: A in a chamber of 3 ─")
}
