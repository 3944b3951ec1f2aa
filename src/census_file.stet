// Reads a census from CSV, with the columns region, population and, if wanted, minimum.
import csv
import unicode
import ./census { Census, Population, Region, Seats, max_population, max_seats }

const columns = ["region", "population", "minimum"]

pub data BadFile { message: Text }

// A region whose minimum is missing or blank gets `usual_minimum`. The regions come largest first
// and then by name, so the order of the file can't show anywhere.
pub fn parse(text: Str, usual_minimum: Seats) -> Census {
  var regions = read_regions(text, usual_minimum) catch csv.ParseError(problem) {
    fail BadFile { message: "line {problem.line}: {problem.kind.message()}" }
  }

  if regions.is_empty() { fail BadFile { message: "there are no regions" } }
  regions.sort_by(region => (-region.population, region.name[..]))
  Census.of(regions) else fail BadFile {
    message: "there are more than {max_population.with_commas()} people in all",
  }
}

fn read_regions(text: Str, usual_minimum: Seats) -> List<Region> {
  var reader = csv.named_reader(text, csv.guess_separator(text))
  reader.rename_columns(name => name.trim().lower_ascii())
  check_header(reader.names)

  var regions = List<Region>(), names = Set<Text>()
  while reader.next() {
    // A spreadsheet saves an empty row as a line of separators.
    if reader.row.all(cell => cell.is_blank()) { continue }
    region = read_region(reader, usual_minimum)
    if not names.add(unicode.name_key(region.name)) {
      fail bad_row(reader, "{region.name} is listed twice")
    }

    regions.push(region)
  }

  regions
}

// An unknown column is refused, because it may be the minimums under another name.
fn check_header(names: [Text]) {
  if not names.has("region") or not names.has("population") {
    fail BadFile { message: "the first row has to name the columns region and population" }
  }

  if names.first_where(name => not columns.has(name)) is some(unknown) {
    fail BadFile { message: "the column \"{unknown}\" isn't region, population or minimum" }
  }
}

fn read_region(reader: csv.Reader, usual_minimum: Seats) -> Region {
  name = cell(reader, "region")
  if name.is_empty() { fail bad_row(reader, "the region has no name") }

  population = read_number(reader, "population", 1, max_population)
  if cell(reader, "minimum").is_empty() {
    return Region { name, population, minimum: usual_minimum }
  }

  Region { name, population, minimum: read_number(reader, "minimum", 0, max_seats) }
}

// Only digits are accepted, since 1,500 and 1.500 mean different things in different countries.
fn read_number(reader: csv.Reader, column: Str, low: Int, high: Int) -> Int {
  claim if succeeds { low <= result <= high }

  digits = cell(reader, column)
  if digits.parse_digits(10) is some(number) and low <= number <= high { return number }
  fail bad_row(
    reader,
    "the {column} \"{digits}\" isn't a number from {low} to {high} in plain digits",
  )
}

fn cell(reader: csv.Reader, column: Str) -> Text { unicode.trim(reader.get(column) else "") }

fn bad_row(reader: csv.Reader, problem: Str) -> BadFile {
  BadFile { message: "line {reader.line}: {problem}" }
}
