// --keep-present, from the option to the seats, the table and the screen.
import ./main { error_for, output_for, screen_for }
import ./printout { table_header }
import ./samples { house, islands }

test "--keep-present reaches the screen" {
  is_kept = each(false, true)
  screen = screen_for(islands, if is_kept { "--keep-present" } else { "" })
  rows = screen.text().lines().map(line => "{line.trim()}")
  expect rows[0].ends_with(if is_kept { "people, present seats kept" } else { "people" })
  expect rows[21].ends_with(if is_kept { "4.29 seats, minimum 4" } else { "4.29 seats" })
}

test "--keep-present gives the House's new seats to those that are next in line" {
  printed = output_for(house(), "--keep-present --method huntington-hill --size 440 --table")
  expect printed.starts_with(table_header)
  for row in [
    "California,39576757,53,53,no,0,1851214,all",
    "Texas,29183290,36,38,no,2,628150,210549",
    "Oregon,4241500,5,6,no,1,780415,9384",
    "Montana,1085407,1,1,no,0,9744,all",
  ] {
    expect printed.lines().has(row)
  }
}

test "--keep-present makes a smaller chamber impossible" {
  expect error_for(house(), "--keep-present --table --size 434")
    == "seats: that size is impossible: the minimums need 435 seats"
}

test "--keep-present leaves no seat to tie for at today's size" {
  expect output_for(islands, "--keep-present --table") == table_header + """
    Highlands,600000,4,4,no,0,out of reach,all
    Lowlands,600000,4,4,no,0,out of reach,all
    Isles,200000,2,2,no,0,out of reach,all

    """
}

test "--keep-present saves the Isles' seat at 11, and the others tie" {
  expect output_for(islands, "--keep-present --table --method remainders --size 11")
    == table_header + """
      Highlands,600000,4,4,yes,0,,
      Lowlands,600000,4,4,yes,0,,
      Isles,200000,2,2,no,0,,

      """
}

test "--keep-present is refused without present seats, with or without --table" {
  file = "region,population\nHighlands,600000\nLowlands,600000\nIsles,200000\n"
  expect error_for(file, "--keep-present {each("", "--table")}")
    == `seats: census.csv: --keep-present needs a column named present`
}

test "--keep-present lowers no minimum, from the file or from --minimum" {
  (minimum, option) = each(("3", ""), ("", "--minimum 3"))
  file = "region,population,present,minimum\nNorth,900,4,0\nIsles,1,1,{minimum}"
  printed = output_for(file, "--keep-present --table --size 8 {option}")
  expect printed.contains("\nNorth,900,4,5,") and printed.contains("\nIsles,1,1,3,")
}

test "--keep-present opens at today's size, even if a higher minimum makes that impossible" {
  file = "region,population,present,minimum\nNorth,900,4,\nIsles,1,1,3"
  expect error_for(file, "--keep-present --table")
    == "seats: that size is impossible: the minimums need 7 seats"
}

test "--keep-present doesn't move the opening size when today's is off the axis" {
  screen = screen_for("region,population,present\nA,5,1000000\nB,4,1", "--keep-present").text()
  expect screen.contains(" 2 seats ")
  expect screen.contains("impossible: the minimums need 1,000,001 seats")
}
