// These tests run the real main on a fake terminal. Time is simulated, so waiting takes no time.
import sockets { FakeSignals }
import system { FakeDisk, FakeEnv, FakeLog, FakeStdin, FakeStdout }
import unix { FakeTerminal }
import extra/tui
import ./balance { Balance, Measure }
import ./samples { allocated, house, islands, us_2020 }
import ./screens { style_at }

fn disk_with(census: Str) -> FakeDisk {
  var disk = FakeDisk.new()
  disk.files["census.csv"] = copy census.bytes
  disk
}

fn env_with(options: Str) -> FakeEnv {
  FakeEnv { vars: Map(), arguments: "census.csv {options}".words().map(word => "{word}") }
}

with Env = env_with(""),
  Fs, Disk = disk_with("region,population\nNorth,600\nSouth,600\nIsles,200\n"),
  Log = FakeLog.new(),
  Signals = FakeSignals.new(),
  Stdin = FakeStdin { input: [], stays_open: true },
  Stdout, Console = FakeStdout.new(),
  Terminal = FakeTerminal.new()

// Someone who types these keys and then q, on a terminal of 80 columns. `term` is its kind.
pub data User { keys: Text = "", term: Text? = none, rows: Int = 24 }

// Runs main on this file, with no terminal unless there's a user. Returns its exit code, what it
// printed and its errors. This brings its own fakes, so that any module's tests can run main.
fn run_on(file: Str, options: Str, user: User? = none) -> (u8, Text, List<Text>) {
  run_as_written()
  with Env = env_with(options),
      Fs, Disk = disk_with(file),
      Log = FakeLog.new(),
      Signals = FakeSignals.new(),
      Stdin = FakeStdin { input: [], stays_open: true },
      Stdout, Console = FakeStdout.new(),
      Terminal = FakeTerminal.new() {
    Terminal.attached = user is not none
    if user is some(typing) {
      if typing.term is some(kind) { Env.vars["TERM"] = kind }
      Terminal.rows = typing.rows
      if not typing.keys.is_empty() { Stdin.after(1s, typing.keys) }
      Stdin.after(2s, "q")
    }

    code = main()
    (code, Stdout.out.utf8_lossy(), Log.lines.map(line => "{line}"))
  }
}

// What main prints for this file. It has to succeed.
pub fn output_for(file: Str, options: Str) -> Text {
  (code, printed, _) = run_on(file, options)
  expect code == 0
  printed
}

// The one error that main gives for this file. It has to exit with 1, and print nothing else.
pub fn error_for(file: Str, options: Str) -> Text {
  (code, printed, errors) = run_on(file, options)
  expect code == 1 and printed == "" and errors.size == 1
  errors[0]
}

// The last screen that main shows for this file.
pub fn screen_for(file: Str, options: Str, user: User = User {}) -> tui.Frame {
  (code, printed, _) = run_on(file, options, user)
  expect code == 0

  // The chart is gone once the terminal has been put back, so this plays what came before.
  var screen = tui.Pane.new(80, user.rows, 0)
  _ = screen.push(printed.cut_text("\x1b[?1049l").0)
  screen.frame(0)
}

test "q quits, and the terminal is put back" {
  // If the q were lost, the program would rightly keep running.
  run_as_written()
  Stdin.after(2s, "q")
  expect main() == 0 and Terminal.mode is :normal
  expect Stdout.out.contains("Isles")
}

test "Ctrl-C isn't a success" {
  run_as_written()
  Stdin.after(1s, "\x03")
  expect main() == 130
}

test "the terminal is put back after SIGTERM" {
  run_as_written()  // If the signal were lost, the program would rightly keep running.
  Signals.after(1s, :term)
  _ = main()
  expect Terminal.mode is :normal and Signals.exit_signal == :term
}

test "it says so if there's no terminal" {
  Terminal.attached = false
  expect main() == 1 and Log.lines.any(line => line.contains("can't use the terminal"))
}

test "a bad file is refused, with its line" {
  run_as_written()
  Fs.files["census.csv"] = copy "region,population\nA,1\nA,2".bytes
  expect main() == 1 and Log.lines.any(line => line.ends_with("line 3: A is listed twice"))
}

test "the states with their total are refused" {
  run_as_written()
  Fs.files["census.csv"] = concat([us_2020(), "Total,331108434,\n"])
  Stdin.after(1s, "q")
  expect main() == 1 and Log.lines.any(line => line.contains(`line 52: "Total"`))
}

test "a missing file is reported" {
  run_as_written()
  Env.arguments = ["other.csv"]
  expect main() == 1 and Log.lines.any(line => line.contains("no such file"))
}

test "the options choose the size, the method and the usual minimum" {
  run_as_written()
  Env.arguments = ["census.csv", "--size", "5", "--method", "adams", "--minimum", "2"]
  Stdin.after(1s, "q")
  expect main() == 0 and Stdout.out.contains("Adams")
  expect Stdout.out.contains("impossible: the minimums need 6 seats")
}

test "--method remainders shows that method alone" {
  run_as_written()
  Env.arguments = ["census.csv", "--method", "remainders"]
  Stdin.after(1s, "q")
  expect main() == 0 and Stdout.out.contains("Largest remainders")
  expect not Stdout.out.contains("Sainte")
}

test "a size that's off the axis is refused" {
  run_as_written()
  Env.arguments = ["census.csv", "--size", each("0", "1000001")]
  expect main() == 2
}

const table_header = "region,population,present,seats,tied,change,short,spare\n"

test "--table is for today's size under Sainte-Laguë, whatever the order of the rows" {
  var rows = islands.lines()
  rows.swap(1, each(1..=3))
  rows.swap(2, each(2..=3))
  expect output_for(rows.join("\n"), "--table") == table_header + """
    Highlands,600000,4,4,yes,0,,
    Lowlands,600000,4,4,yes,0,,
    Isles,200000,2,1,yes,-1,,

    """
}

test "--table has each region's change and margins" {
  file = "region,population,present,minimum\nNorth,5000,4,\n\"South, Upper\",3100,4,\nIsles,400,0,1"
  expect output_for(file, "--table --method dhondt") == table_header + """
    North,5000,4,4,no,0,167,1899
    "South, Upper",3100,4,3,no,-1,1901,99
    Isles,400,0,1,no,1,1667,all

    """
}

test "--table needs no present seats" {
  file = "region,population,minimum\nNorth,5000,\n\"South, Upper\",3100,\nIsles,400,1"
  expect output_for(file, "--table --method adams --size 2") == table_header + """
    North,5000,,1,no,,out of reach,1899
    "South, Upper",3100,,0,no,,1901,all
    Isles,400,,1,no,,out of reach,all

    """
}

test "--table can be for largest remainders" {
  printed = output_for(islands, "--table --method remainders --size 11")
  expect printed.ends_with("\nIsles,200000,2,1,no,-1,14286,162499\n")
}

test "--table prints nothing for an impossible size, and gives the smallest possible one" {
  expect error_for(house(), "--table --size 49")
    == "seats: that size is impossible: the minimums need 50 seats"
}

test "a bad figure for present seats is refused with its line, with or without --table" {
  file = islands.replace("Lowlands,600000,4", "Lowlands,600000,{each("", "4.0", "-1", "1000001")}")
  error = error_for(file, each("", "--table"))
  expect error.contains("line 3: the present")
}

test "--keep-present reaches the screen" {
  is_kept = each(false, true)
  screen = screen_for(islands, if is_kept { "--keep-present" } else { "" })
  rows = screen.text().lines().map(line => "{line.trim()}")
  expect rows[0].ends_with(if is_kept { "people, present seats kept" } else { "people" })
  expect rows[21].ends_with(if is_kept { "4.29 seats, minimum 4" } else { "4.29 seats" })
}

test "--keep-present gives the House's new seats to those that are next in line" {
  printed = output_for(house(), "--keep-present --method huntington-hill --size 440 --table")
  expect printed.starts_with(table_header)
  for row in [
    "California,39576757,53,53,no,0,1851214,all",
    "Texas,29183290,36,38,no,2,628150,210549",
    "Oregon,4241500,5,6,no,1,780415,9384",
    "Montana,1085407,1,1,no,0,9744,all",
  ] {
    expect printed.lines().has(row)
  }
}

test "--keep-present makes a smaller chamber impossible" {
  expect error_for(house(), "--keep-present --table --size 434")
    == "seats: that size is impossible: the minimums need 435 seats"
}

test "--keep-present leaves no seat to tie for at today's size" {
  expect output_for(islands, "--keep-present --table") == table_header + """
    Highlands,600000,4,4,no,0,out of reach,all
    Lowlands,600000,4,4,no,0,out of reach,all
    Isles,200000,2,2,no,0,out of reach,all

    """
}

test "--keep-present saves the Isles' seat at 11, and the others tie" {
  expect output_for(islands, "--keep-present --table --method remainders --size 11")
    == table_header + """
      Highlands,600000,4,4,yes,0,,
      Lowlands,600000,4,4,yes,0,,
      Isles,200000,2,2,no,0,,

      """
}

test "--keep-present is refused without present seats, with or without --table" {
  file = "region,population\nHighlands,600000\nLowlands,600000\nIsles,200000\n"
  expect error_for(file, "--keep-present {each("", "--table")}")
    == `seats: census.csv: --keep-present needs a column named present`
}

test "--keep-present lowers no minimum, from the file or from --minimum" {
  (minimum, option) = each(("3", ""), ("", "--minimum 3"))
  file = "region,population,present,minimum\nNorth,900,4,0\nIsles,1,1,{minimum}"
  printed = output_for(file, "--keep-present --table --size 8 {option}")
  expect printed.contains("\nNorth,900,4,5,") and printed.contains("\nIsles,1,1,3,")
}

test "--keep-present opens at today's size, even if a higher minimum makes that impossible" {
  file = "region,population,present,minimum\nNorth,900,4,\nIsles,1,1,3"
  expect error_for(file, "--keep-present --table")
    == "seats: that size is impossible: the minimums need 7 seats"
}

test "--keep-present doesn't move the opening size when today's is off the axis" {
  screen = screen_for("region,population,present\nA,5,1000000\nB,4,1", "--keep-present").text()
  expect screen.contains(" 2 seats ")
  expect screen.contains("impossible: the minimums need 1,000,001 seats")
}

test "a Turkish name that's repeated in capitals is refused" {
  (name, again) = each(("İzmir", "İZMİR"), ("Aydın", "AYDIN"), ("Işık", "IŞIK"))
  file = "region,population\nAnkara,5700000\n{name},4400000\n"
  expect error_for("{file}{again},4400000\n", "--table --size 100")
    == "seats: census.csv: line 4: {again} is listed twice"

  printed = output_for(file, "--table --size 100")
  expect printed.contains("\nAnkara,5700000,,56,") and printed.contains("\n{name},4400000,,44,")
}

test "a second New York is refused, whatever its spaces and invisible characters" {
  name = each("New  York", "New\u{a0}York", "New York\u{200b}", "New Yo\u{ad}rk")
  error = error_for("{us_2020()}{name},20215751,1\n", "--table")
  expect error.contains("line 52: ") and error.ends_with(" is listed twice")
}

test "an accent tells two names apart, and a name is printed as it was read" {
  file = "region,population\nQuébec,600\nQuebec,400\nNew  York,1000\n"
  printed = output_for(file, "--table --size 10")
  for row in ["\nNew  York,1000,,5,", "\nQuébec,600,,3,", "\nQuebec,400,,2,"] {
    expect printed.contains(row)
  }
}

test "a number that its comma splits in two is refused, with its line" {
  (file, line) = each(
    ("region,population,minimum\nA,600,000\nB,400000,1", 2),
    ("region,population,present\nA,600000,6\nB,40,050", 3),
  )

  error = error_for(file, "--table --size 110")
  expect error.contains("line {line}: ") and error.contains("separators")
}

test "a minimum can have three digits, or begin with 0" {
  file = "region,population,minimum\nA,600000,100\nB,400000,01"
  printed = output_for(file, "--table --size 110")
  expect printed.contains("\nA,600000,,100,") and printed.contains("\nB,400000,,10,")
}

// The House under Huntington-Hill alone, on this kind of terminal, with a row for every state.
fn house_on(term: Str, keys: Str) -> tui.Frame {
  screen_for(house(), "--method huntington-hill", User { keys: "vv{keys}", term, rows: 60 })
}

// The cursor's cell is a line or a dot in the colors, and is underlined in the counts.
fn color_at_cursor(frame: tui.Frame, state: Str) -> tui.Color {
  row = frame.text().lines().find_where(line => line.starts_with(state)) else panic("it has a row")
  cell = frame.runs()[row]
    .first_where(run => run.style.underline or run.text.contains("│") or run.text.contains("●"))
  (cell else panic("it has the cursor")).style.background
}

test "with 16 colors, a state that's nearly even doesn't look like one that's far from it" {
  frame = house_on("xterm", "")
  most_under = style_at(frame, "under ".size, 58).background
  expect color_at_cursor(frame, "New York") != most_under
  expect color_at_cursor(frame, "New York") != color_at_cursor(frame, "Delaware")
  expect color_at_cursor(frame, "Colorado") != color_at_cursor(frame, "Wyoming")
}

// Where each shade begins in the legend, from the most under to the most over.
table legend_columns(measure: Measure) -> [Int; 9] {
  :percent => [6, 11, 16, 20, 24, 26, 30, 34, 39]
  :seats   => [12, 15, 18, 21, 26, 28, 33, 36, 39]
}

// Some terminals, such as the Linux console, show a bright background as the plain one.
fn look(color: tui.Color) -> tui.Color {
  plain: [tui.Color; 8] = [:black, :red, :green, :yellow, :blue, :magenta, :cyan, :white]
  if color is :numbered(number) and number < 16 { plain[number % 8] } else { color }
}

test "on any terminal, only neighbors on one side look alike, and the cells match the legend" {
  (term, most_alike) = each(("xterm", 1), ("screen", 1), ("linux", 1), ("xterm-256color", 0))
  (measure, key) = each((Measure.percent, ""), (Measure.seats, "c"))
  frame = house_on(term, key + each("", "+"))
  legend = legend_columns(measure).map(column => style_at(frame, column, 58).background)
  tie = frame.runs()[58].first_where(run => run.text == "?") else panic("the legend has a tie")
  for a in -4..=4 {
    expect look(legend[a + 4]) != look(tie.style.background)
    for b in -4..=4 {
      may_be_alike = a.sign() == b.sign() and (a - b).abs() <= most_alike
      expect may_be_alike or look(legend[a + 4]) != look(legend[b + 4])
    }
  }

  states = census_file.parse(house(), 0)
  made = allocated(states, :huntington_hill, 435)
  for i, state in states.regions {
    balance = Balance {
      seats: made.shares[i].seats,
      size: 435,
      population: state.population,
      total: states.population,
    }

    expect color_at_cursor(frame, state.name) == legend[balance.shade(measure) + 4]
  }
}
