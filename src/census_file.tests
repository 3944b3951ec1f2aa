import random
import ./main { error_for, output_for }
import ./samples { allocated, islands, us_2020 }

fn problem(text: Str) -> Text {
  _ = parse(text, 0) catch BadFile(bad) { return bad.message }
  "accepted"
}

test "regions come largest first and then by name, and a blank minimum is the usual one" {
  read = parse("region,population,minimum\nC,5,\nB,70,0\nA,5,3\n", 2)
  expect read.regions == [
    Region { name: "B", population: 70, minimum: 0 },
    Region { name: "A", population: 5, minimum: 3 },
    Region { name: "C", population: 5, minimum: 2 },
  ]
  expect read.population == 80 and read.reserved == 5
}

test "a spreadsheet's export is read" {
  text = "\u{feff} Population ;REGION\r\n 12 ;\"Åland; islands\"\r\n;\r\n\r\n"
  expect parse(text, 1).regions == [Region { name: "Åland; islands", population: 12, minimum: 1 }]
}

test "a population has to be plain digits, and in range" {
  cell = each("", "0", "-3", "1.500", "1,500", "1e6", "many", "1000000000001", "9".repeat(30))
  expect problem("region,population\nA,1\nB,\"{cell}\"")
    == "line 3: the population \"{cell}\" isn't a number from 1 to 1000000000000 in plain digits"
}

test "a minimum has to be plain digits, and in range" {
  cell = each("-1", "0.5", "1000001")
  expect problem("region,population,minimum\nA,1,{cell}")
    == "line 2: the minimum \"{cell}\" isn't a number from 0 to 1000000 in plain digits"
}

test "present seats are read, and aren't minimums" {
  read = parse("Present,region,population,minimum\n0,A,5,3\n 1000000 ,B,70,\n", 0)
  expect read.regions == [
    Region { name: "B", population: 70, minimum: 0, present: 1_000_000 },
    Region { name: "A", population: 5, minimum: 3, present: 0 },
  ]
  expect read.reserved == 3 and read.has_present_seats()
  expect not parse("region,population\nA,5", 0).has_present_seats()
}

test "present seats have to be there, in plain digits, and in range" {
  cell = each("", "4.0", "-1", "+4", "1000001")
  expect problem("region,population,present\nA,1,4\nB,1,{cell}")
    == "line 3: the present \"{cell}\" isn't a number from 0 to 1000000 in plain digits"
}

test "a bad figure for present seats is refused with its line, with or without --table" {
  file = islands.replace("Lowlands,600000,4", "Lowlands,600000,{each("", "4.0", "-1", "1000001")}")
  error = error_for(file, each("", "--table"))
  expect error.contains("line 3: the present")
}

test "a number that its comma splits in two is refused, with its line" {
  (file, line) = each(
    ("region,population,minimum\nA,600,000\nB,400000,1", 2),
    ("region,population,present\nA,600000,6\nB,40,050", 3),
  )

  error = error_for(file, "--table --size 110")
  expect error.contains("line {line}: ") and error.contains("separators")
}

test "a minimum can have three digits, or begin with 0" {
  file = "region,population,minimum\nA,600000,100\nB,400000,01"
  printed = output_for(file, "--table --size 110")
  expect printed.contains("\nA,600000,,100,") and printed.contains("\nB,400000,,10,")
}

type Thousands = Int where 1 <= it <= 999
type Group = Int where 0 <= it <= 999
type Groups = List<Group> where 1 <= it.size <= 2

test "a population that spills into the next columns is refused if a group begins with 0" (
  first: Thousands,
  rest: Groups,
  is_present_first: Bool,
) {
  headings = if is_present_first { ["present", "minimum"] } else { ["minimum", "present"] }
  population = rest.map(group => ",{group.zero_pad(3)}").join("")
  said = problem("region,population,{headings[..rest.size].join(",")}\nA,{first}{population}")
  if rest.all(group => group >= 100) {
    expect said == "accepted"
  } else {
    expect said.starts_with("line 2: ") and said.ends_with("write numbers without separators")
  }
}

test "any other count of seats can have leading zeros" {
  (cell, seats) = each(("0", 0), ("00", 0), ("07", 7), ("0000", 0), ("0050", 50), ("0100", 100))
  expect parse("region,population,minimum,present\nA,050,{cell},{cell}", 0).regions
    == [Region { name: "A", population: 50, minimum: seats, present: Seats(seats) }]
}

expect problem("region,population,minimum\nA,1000000000000,1000000") == "accepted"

expect problem("region,population\nA,1000000000000\nB,1")
  == "there are more than 1,000,000,000,000 people in all"

expect problem("") == "the first row has to name the columns region and population"
expect problem("A,1\nB,2") == "the first row has to name the columns region and population"

expect problem("region,population,min\nA,1,2")
  == `the column "min" isn't region, population, minimum or present`

expect problem("region,population\n") == "there are no regions"
expect problem("region,population\n ,4") == "line 2: the region has no name"
expect problem("region,population\nKent,4\nkent ,5") == "line 3: kent is listed twice"
expect problem("region,population\nA,1,500").starts_with("line 2: ")
expect problem("region,population,minimum\nA,1,2\nB,1").starts_with("line 3: ")
expect problem("region,population,Population\nA,1,2").starts_with("line 1: ")
expect problem("region,population\nA,1\n,\n\n,7") == "line 5: the region has no name"
expect problem("region,population\n\"A,1").starts_with("line 2: ")

test "of several faults, the header's comes first, then broken CSV, and then the first bad row" {
  (file, fault) = each(
    ("region,population,seats\nA,many,1\nB,5,1\n\"C,3,1", `the column "seats"`),
    ("region,population\nA,many\nB,5\n\"C,3", "line 4: a quote isn't closed"),
    ("region,population\nA,many\nB,5\nC,0", "line 2: the population"),
  )

  expect error_for(file, "").contains(fault)
}

fn with_third_row(name: Str) -> Text { "region,population\nNorth,600\nSouth,300\n{name},50" }

fn total_refusal(line: Int, name: Str) -> Text {
  "line {line}: \"{name}\" is named like a total; leave out rows of totals"
}

test "a row of totals is refused by its name" {
  name = each("GRAND TOTAL", "totals", "Total:", "Sub-total (north)")
  expect problem(with_third_row(name)) == total_refusal(4, name)
}

test "the states with their total are refused" {
  expect error_for("{us_2020()}Total,331108434,\n", "").contains(`line 52: "Total"`)
}

test "a total is refused as one, even if its population would be refused too" {
  population = each("", "0", "\"1,000\"", "1000000000000")
  expect problem("region,population\nA,1\nTotal,{population}") == total_refusal(3, "Total")
}

test "a name with total inside a longer word is a region" {
  expect parse(with_third_row(each("Totalán", "Subtotal")), 0).regions.size == 3
}

// Pieces of a name, each with its outline, in which another letter is x and a non-letter is a
// space.
table Piece  | text: Str  | outline: Str {
  total      | "total"    | "total"
  capitals   | "TOTAL"    | "total"
  mixed      | "ToTalS"   | "totals"
  plural     | "s"        | "s"
  start      | "Tot"      | "tot"
  end        | "al"       | "al"
  accented   | "é"        | "x"
  decomposed | "e\u{301}" | "x"
  ideograph  | "東"       | "x"
  space      | " "        | " "
  hard_space | "\u{a0}"   | " "
  dash       | "–"        | " "
  digit      | "2"        | " "
  underscore | "_"        | " "
}

type Pieces = List<Piece> where 1 <= it.size <= 5
type Place = Int where 0 <= it <= 2

test "a row is refused just if its name has the word total, whatever its place and population" (
  pieces: Pieces,
  place: Place,
  population: Billions,
) {
  name = unicode.trim(pieces.map(piece => piece.text).join(""))
  if name.is_empty() { return }
  var rows: List<Text> = ["North,600", "South,300"]
  rows.insert(place, "{name},{population}")

  outline = " {pieces.map(piece => piece.outline).join("")} "
  is_total = outline.contains(" total ") or outline.contains(" totals ")
  expect problem("region,population\n{rows.join("\n")}")
    == if is_total { total_refusal(place + 2, name) } else { "accepted" }
}

test "a region can have as many people as all the others" {
  read = parse("region,population\nNorth,500\nSouth,300\nIsles,200", 0)
  made = allocated(read, :remainders, 10)
  expect made.shares.map(share => Int(share.seats)) == [5, 3, 2]
}

test "any rows are read or refused without a panic" (rows: Text) {
  _ = problem("region,population,minimum\n{rows}")
}

// Each has something that could be taken for a separator, a number or the end of a row.
const awkward_names = ["A", "B, C", "D;E;F", "G\tH", "I|J", `"K"`, "L\nM", "Åland", "12", "# N"]

type Billions = Int where 1 <= it <= 100_000_000_000
type Written = List<(Billions, Seats?, Seats)> where 1 <= it.size <= 10

test "what's written is what's read, whatever the separator and the order of rows and columns" (
  written: Written,
  usual_minimum: Seats,
  has_present: Bool,
  seed: u64,
) {
  var rng = random.new(seed), order = List.filled_by(3 + Int(has_present), column => column)
  rng.shuffle(edit order)
  var rows = List<List<Text>>(), wanted = List<Region>()
  for i, (population, minimum, held) in written {
    rows.push([
      awkward_names[i],
      " {population}",
      minimum.map(seats => "{seats} ") else "",
      "{held}",
    ])
    if rng.below(4) == 0 { rows.push(["", " ", "", ""]) }
    wanted.push(Region {
      name: awkward_names[i],
      population,
      minimum: minimum else usual_minimum,
      present: if has_present { held } else { none },
    })
  }

  rng.shuffle(edit rows)
  rows.insert(0, ["Region", "Population", "Minimum", "Present"])
  separators: [csv.Separator; 3] = [',', ';', '\t']
  var file = csv.Writer.for_programs(separators[rng.below(3)])
  for row in rows { file.write_row(order.map(column => row[column])) }

  expect parse(file.take_text(), usual_minimum).regions
    == wanted.sorted_by(region => (-region.population, region.name[..]))
}
