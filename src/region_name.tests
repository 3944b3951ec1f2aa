// Which names are the same, both in a file and to the / key.
import sim
import ./app { App }
import ./census_file { BadFile }
import ./main { error_for, output_for }
import ./samples { us_2020 }
import ./screens { after, opened }

fn file_of(first: Str, second: Str) -> Text { "region,population\n\"{first}\",2\n\"{second}\",1" }

fn is_listed_twice(first: Str, second: Str) -> Bool {
  _ = census_file.parse(file_of(first, second), 0) catch BadFile(bad) {
    expect bad.message.ends_with(" is listed twice")
    return true
  }

  false
}

// Whether typing this selects the name, from the region above it.
fn finds(typed: Str, name: Str) -> Bool {
  var app = App { ..opened(file_of("0", name), :dean, 1), typed }
  app.select_typed_region()
  app.region == 1
}

// Each row has the ways to write one thing, and no two rows are the same thing.
table Piece | spellings: Str {
  i         | "i|I|İ|ı|I\u{307}|i\u{307}"
  i_acute   | "í|Í|i\u{301}|ı\u{301}|İ\u{301}"
  i_below   | "ị|Ị|ı\u{323}|İ\u{323}"
  e         | "e|E"
  e_acute   | "é|É|e\u{301}|E\u{ad}\u{301}"
  e_dot     | "ė|Ė|e\u{307}"
  sharp_s   | "ß|ẞ|ss|SS"
  sigma     | "σ|ς|Σ"
  hyphen    | "-"
  spaced    | "x y|X  Y|x\u{a0}y|x\t\ny|x \u{200b} y|x\u{3000}\u{2009}y"
  joined    | "xy|XY|x\u{200b}y"
}

const invisibles = ["", "", "\u{200b}", "\u{ad}", "\u{feff}\u{200e}", "\u{fe0f}", "\x7f"]
const margins = ["", " ", "\u{a0}", "\u{200b} ", " \u{2060}\t\u{2060}"]

type Pieces = List<Piece> where 1 <= it.size <= 3

fn spell(pieces: [Piece]) -> Text {
  var name = "{margins[Sim.below(margins.size)]}"
  for piece in pieces {
    spellings = piece.spellings.split('|').list()
    name.add(spellings[Sim.below(spellings.size)])
    name.add(invisibles[Sim.below(invisibles.size)])
  }

  name + margins[Sim.below(margins.size)]
}

test "a name is the same however it's cased, spaced or padded with the invisible" (pieces: Pieces) {
  (name, again) = (spell(pieces), spell(pieces))
  expect is_listed_twice(name, again)
  expect finds(again, name)
}

test "any other difference tells two names apart" (start: Pieces, a: Piece, b: Piece) {
  expect is_listed_twice(spell(start + [a]), spell(start + [b])) == (a == b)
}

test "no letter differs from its own capital" {
  for code in 0..0x20000 {
    letter = Char.of(u32(code)) else continue
    if not unicode.is_lower(letter) { continue }
    expect is_listed_twice("{letter}", unicode.upper("{letter}"))
  }
}

test "all white space is a space, and all that Unicode calls invisible is nothing" {
  for code in 0..0xe1000 {
    c = Char.of(u32(code)) else continue
    if c.is_space() { expect is_listed_twice("a b", "a{c}{c}b") }
    if unicode.is_default_ignorable(c) { expect is_listed_twice("ab", "a{c}b") }
  }
}

test "typing only what counts for nothing leaves the selection alone" {
  app = opened(file_of("A", "B"), :dean, 1)
  var asked = App { ..app, region: 1, typed: each("\u{200b}", "\u{a0}") }
  asked.select_typed_region()
  expect asked.region == 1
}

test "a slash finds a region by its whole name, its start or any part" {
  text = "region,population\nWest Virginia,9\nVirginia Beach,8\nVirginia,7\nÅland,6"
  app = opened(text, :dean, 1)
  expect after(app, "/virginia\r").region == 2
  expect after(app, "/VIR\r").region == 1
  expect after(app, "/åland\r").region == 3
  expect after(app, "/beach\r").region == 1
  expect after(app, "/Kent\r").notice == "No region is called Kent."
}

test "a slash finds a Turkish name in either case, and a name with two spaces from one" {
  text = "region,population\nAnkara,9\nİzmir,8\nNew  York,7\nQuébec,6\nQuebec,5"
  app = opened(text, :dean, 1)
  (typed, region) = each(("izmir", 1), ("İZMİR", 1), ("new york", 2), ("quebec", 4))
  expect after(app, "/{typed}\r").region == region
}

test "a Turkish name that's repeated in capitals is refused" {
  (name, again) = each(("İzmir", "İZMİR"), ("Aydın", "AYDIN"), ("Işık", "IŞIK"))
  file = "region,population\nAnkara,5700000\n{name},4400000\n"
  expect error_for("{file}{again},4400000\n", "--table --size 100")
    == "seats: census.csv: line 4: {again} is listed twice"

  printed = output_for(file, "--table --size 100")
  expect printed.contains("\nAnkara,5700000,,56,") and printed.contains("\n{name},4400000,,44,")
}

test "a second New York is refused, whatever its spaces and invisible characters" {
  name = each("New  York", "New\u{a0}York", "New York\u{200b}", "New Yo\u{ad}rk")
  error = error_for("{us_2020()}{name},20215751,1\n", "--table")
  expect error.contains("line 52: ") and error.ends_with(" is listed twice")
}

test "an accent tells two names apart, and a name is printed as it was read" {
  file = "region,population\nQuébec,600\nQuebec,400\nNew  York,1000\n"
  printed = output_for(file, "--table --size 10")
  for row in ["\nNew  York,1000,,5,", "\nQuébec,600,,3,", "\nQuebec,400,,2,"] {
    expect printed.contains(row)
  }
}
