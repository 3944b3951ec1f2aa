import ./census_file
import ./main { error_for, output_for }
import ./samples { house, islands }

fn names_printed(cells: Str) -> List<Text> {
  read = census_file.parse("region,population\n{cells}", 0)
  (briefing_csv(read, :dhondt, 1) else panic("there are no minimums")).lines()[1..]
    .map(line => "{line.cut_text(",7,,").0}")
}

test "a name is quoted only where CSV needs it" {
  name = each("New York", "Åland; islands", "=1+1", "# 7", "O'Neill", "A\tB")
  expect names_printed("\"{name}\",7") == [name]
  quoted = each(`"A, B"`, `"The ""Isles"""`)
  expect names_printed("{quoted},7") == [quoted]
}

test "a name with a line break is still one cell" {
  read = census_file.parse("region,population\n\"A\nB\",7", 0)
  printed = briefing_csv(read, :dhondt, 1) else panic("there are no minimums")
  expect csv.rows(printed, ',')[1..] == [["A\nB", "7", "", "1", "no", "", "out of reach", "all"]]
}

pub const table_header = "region,population,present,seats,tied,change,short,spare\n"

test "--table is for today's size under Sainte-Laguë, whatever the order of the rows" {
  var rows = islands.lines()
  rows.swap(1, each(1..=3))
  rows.swap(2, each(2..=3))
  expect output_for(rows.join("\n"), "--table") == table_header + """
    Highlands,600000,4,4,yes,0,,
    Lowlands,600000,4,4,yes,0,,
    Isles,200000,2,1,yes,-1,,

    """
}

test "--table has each region's change and margins" {
  file = "region,population,present,minimum\nNorth,5000,4,\n\"South, Upper\",3100,4,\nIsles,400,0,1"
  expect output_for(file, "--table --method dhondt") == table_header + """
    North,5000,4,4,no,0,167,1899
    "South, Upper",3100,4,3,no,-1,1901,99
    Isles,400,0,1,no,1,1667,all

    """
}

test "--table needs no present seats" {
  file = "region,population,minimum\nNorth,5000,\n\"South, Upper\",3100,\nIsles,400,1"
  expect output_for(file, "--table --method adams --size 2") == table_header + """
    North,5000,,1,no,,out of reach,1899
    "South, Upper",3100,,0,no,,1901,all
    Isles,400,,1,no,,out of reach,all

    """
}

test "--table can be for largest remainders" {
  printed = output_for(islands, "--table --method remainders --size 11")
  expect printed.ends_with("\nIsles,200000,2,1,no,-1,14286,162499\n")
}

test "--table doesn't call joint winners a tie" {
  file = "region,population\nA,200\nB,100\nC,10"
  expect output_for(file, "--table --method dhondt --size 3") == table_header + """
    A,200,,2,no,,101,99
    B,100,,1,no,,101,33
    C,10,,0,no,,91,all

    """
}

test "without present seats, --table is for the first size with a seat and a minimum for all" {
  file = "region,population,minimum\nNorth,5000,\nSouth,3100,\nIsles,400,3"
  expect output_for(file, "--table --method remainders") == table_header + """
    North,5000,,1,no,,4301,3966
    South,3100,,1,no,,11901,1433
    Isles,400,,3,no,,19501,all

    """
}

test "--table prints nothing for an impossible size, and gives the smallest possible one" {
  expect error_for(house(), "--table --size 49")
    == "seats: that size is impossible: the minimums need 50 seats"
}
