// Reads a census from CSV, with the columns region, population and, if wanted, minimum and present.
import csv
import unicode
import ./census { Census, Population, Region, Seats, max_population, max_seats }
import ./region_name

part proofs/census_file

const columns = ["region", "population", "minimum", "present"]

pub data BadFile { message: Text }

// A file that has been split into cells. Its columns are known ones, and no name is repeated.
pub data Sheet { columns: List<Text>, rows: List<Row> }

pub data Row { line: Size, cells: List<Text> }

// A region whose minimum is missing or blank gets `usual_minimum`. The regions come largest first
// and then by name, so the order of the file can't show anywhere.
pub fn parse(text: Str, usual_minimum: Seats) -> Census {
  // The census has just the regions of the rows, unless there are none or they're too large.
  claim if split(text) returns sheet and read_regions(sheet, usual_minimum) returns listed {
    succeeds == (1 <= listed.sum(region => region.population) <= max_population)
      and if succeeds { is_permutation(result.regions, listed) }
  } else {
    fails
  }

  claim if succeeds { result.regions.strictly_sorted(is_listed_before) }

  var regions = read_regions(split(text), usual_minimum)
  if regions.is_empty() { fail BadFile { message: "there are no regions" } }
  regions.sort_by(region => (-region.population, region.name[..]))
  Census.of(regions) else fail BadFile {
    message: "there are more than {max_population.with_commas()} people in all",
  }
}

pub spec fn is_listed_before(a: Region, b: Region) -> Bool {
  a.population > b.population or (a.population == b.population and a.name < b.name)
}

// Two files with the same rows give the very same census, which is all that the rest of the program
// sees of them.
pub proof fn row_order_changes_nothing(text: Str, shuffled: Str, usual_minimum: Seats) {
  claim if split(text) returns a
      and split(shuffled) returns b
      and a.has_same_rows(b)
      and parse(text, usual_minimum) returns first
      and parse(shuffled, usual_minimum) returns second {
    first == second
  }

  if split(text) returns a
      and split(shuffled) returns b
      and a.has_same_rows(b)
      and parse(text, usual_minimum) returns first
      and parse(shuffled, usual_minimum) returns second
      and read_regions(a, usual_minimum) returns listed
      and read_regions(b, usual_minimum) returns relisted {
    same_rows_same_regions(a, listed, b, relisted, usual_minimum)
    same_rows_same_regions(b, relisted, a, listed, usual_minimum)
    one_listing(first.regions, listed, second.regions, relisted)
  }
}

pub spec fn Sheet.has_same_rows(self, other: Sheet) -> Bool {
  @columns == other.columns
    and is_permutation(@rows.map(row => row.cells), other.rows.map(row => row.cells))
}

fn split(text: Str) -> Sheet {
  read_csv(text) catch csv.ParseError(problem) {
    fail BadFile { message: "line {problem.line}: {problem.kind.message()}" }
  }
}

fn read_csv(text: Str) -> Sheet {
  var reader = csv.named_reader(text, csv.guess_separator(text))
  reader.rename_columns(name => name.trim().lower_ascii())
  check_header(reader.names)

  var rows = List<Row>()
  while reader.next() {
    // A spreadsheet saves an empty row as a line of separators.
    if reader.row.all(cell => cell.is_blank()) { continue }
    rows.push(Row { line: reader.line, cells: reader.row })
  }

  Sheet { columns: reader.names, rows }
}

// An unknown column is refused, because it may be the minimums under another name.
fn check_header(names: [Text]) {
  if not names.has("region") or not names.has("population") {
    fail BadFile { message: "the first row has to name the columns region and population" }
  }

  if names.first_where(name => not columns.has(name)) is some(unknown) {
    fail BadFile {
      message: "the column \"{unknown}\" isn't region, population, minimum or present",
    }
  }
}

pub fn read_regions(sheet: Sheet, usual_minimum: Seats) -> List<Region> {
  // Each row becomes one region, just as it's written.
  claim if succeeds {
    result.size == sheet.rows.size
      and (every i, region in result { sheet.says(sheet.rows[i].cells, usual_minimum, region) })
      and result.all_distinct(region => region_name.key(region.name))
  }

  // Only a bad row or a repeated name is refused.
  claim succeeds
    == (sheet.rows.all(row => sheet.is_valid(row.cells))
      and sheet.rows.all_distinct(row => region_name.key(sheet.cell(row.cells, "region"))))

  var regions = List<Region>(), names = Set<Text>()
  for done, row in sheet.rows {
    invariant regions.size == done
    invariant every i, region in regions { sheet.says(sheet.rows[i].cells, usual_minimum, region) }
    invariant every i in 0..done { sheet.is_valid(sheet.rows[i].cells) }
    invariant every region in regions { names.has(region_name.key(region.name)) }
    invariant every key in names {
      any region in regions { key == region_name.key(region.name) }
    }

    invariant regions.all_distinct(region => region_name.key(region.name))

    region = read_region(sheet, row, usual_minimum)
    if not names.add(region_name.key(region.name)) {
      fail bad_row(row, "{region.name} is listed twice")
    }

    regions.push(region)
  }

  regions
}

pub spec fn Sheet.says(self, cells: [Text], usual_minimum: Seats, region: Region) -> Bool {
  minimum = @cell(cells, "minimum")
  region.name == @cell(cells, "region")
    and @cell(cells, "population").parse_digits(10) == region.population
    and if minimum == "" {
      region.minimum == usual_minimum
    } else {
      minimum.parse_digits(10) == region.minimum
    }
    and match region.present {
      some(seats) => @columns.has("present") and @cell(cells, "present").parse_digits(10) == seats
      none => not @columns.has("present")
    }
}

pub spec fn Sheet.is_valid(self, cells: [Text]) -> Bool {
  minimum = @cell(cells, "minimum")
  @cell(cells, "region") != ""
    and not is_named_like_a_total(@cell(cells, "region"))
    and @cell(cells, "population").parse_digits(10) is some(1..=1_000_000_000_000)
    and (minimum == "" or is_count_of_seats(minimum))
    and (not @columns.has("present") or is_count_of_seats(@cell(cells, "present")))
}

// Three digits that begin with 0 are taken for the end of a larger number, as in 600,050.
pub spec fn is_count_of_seats(cell: Str) -> Bool {
  cell.parse_digits(10) is some(0..=1_000_000) and not (cell.size == 3 and cell[0] == '0')
}

fn read_region(sheet: Sheet, row: Row, usual_minimum: Seats) -> Region {
  claim succeeds == sheet.is_valid(row.cells)
  claim if succeeds { sheet.says(row.cells, usual_minimum, result) }

  name = sheet.cell(row.cells, "region")
  if name.is_empty() { fail bad_row(row, "the region has no name") }
  if is_named_like_a_total(name) {
    fail bad_row(row, "\"{name}\" is named like a total; leave out rows of totals")
  }

  population = read_number(sheet, row, "population", 1, max_population)
  var region = Region { name, population, minimum: usual_minimum }
  if not sheet.cell(row.cells, "minimum").is_empty() {
    region.minimum = read_seats(sheet, row, "minimum")
  }

  if sheet.columns.has("present") { region.present = read_seats(sheet, row, "present") }

  region
}

// The numbers can't tell a total from a large region. An accent that's typed as a character of its
// own isn't a letter, so it's joined to its letter first.
pub fn is_named_like_a_total(name: Str) -> Bool {
  unicode
    .split_where(unicode.nfc(name), c => not unicode.is_letter(c))
    .any(word => word.equals_no_case_ascii("total") or word.equals_no_case_ascii("totals"))
}

// In the row A,600,000 the population's comma splits it, and its end lands in the next column.
fn read_seats(sheet: Sheet, row: Row, column: Str) -> Seats {
  seats = read_number(sheet, row, column, 0, max_seats)
  digits = sheet.cell(row.cells, column)
  if digits.size == 3 and digits.starts_with("0") {
    fail bad_row(
      row,
      "the {column} \"{digits}\" looks like the end of a larger number; write numbers without separators",
    )
  }

  seats
}

// Only digits are accepted, since 1,500 and 1.500 mean different things in different countries.
fn read_number(sheet: Sheet, row: Row, column: Str, low: Int, high: Int) -> Int {
  claim if succeeds { low <= result <= high }

  digits = sheet.cell(row.cells, column)
  if digits.parse_digits(10) is some(number) and low <= number <= high { return number }
  fail bad_row(row, "the {column} \"{digits}\" isn't a number from {low} to {high} in plain digits")
}

// The cell under that heading, without the space around it, or nothing if there's no such column.
pub fn Sheet.cell(self, cells: [Text], column: Str) -> Text {
  claim never panics
  claim if not @columns.has(column) { result == "" }
  claim every i, text in cells {
    if @columns.find(column) == i { result == unicode.trim(text) }
  }

  at = @columns.find(column) else return ""
  unicode.trim(cells.get(at) else "")
}

fn bad_row(row: Row, problem: Str) -> BadFile { BadFile { message: "line {row.line}: {problem}" } }
