// These tests run the real main on a fake terminal. Time is simulated, so waiting takes no time.
import sockets { FakeSignals }
import system { FakeDisk, FakeEnv, FakeLog, FakeStdin, FakeStdout }
import unix { FakeTerminal }
import extra/tui
import ./balance { Balance, Measure }
import ./samples { allocated, house, islands, us_2020 }
import ./screens { style_at }

fn disk_with_census() -> FakeDisk {
  var disk = FakeDisk.new()
  disk.files["census.csv"] = copy "region,population\nNorth,600\nSouth,600\nIsles,200\n".bytes
  disk
}

with Env = FakeEnv { vars: Map(), arguments: ["census.csv"] },
  Fs, Disk = disk_with_census(),
  Log = FakeLog.new(),
  Signals = FakeSignals.new(),
  Stdin = FakeStdin { input: [], stays_open: true },
  Stdout, Console = FakeStdout.new(),
  Terminal = FakeTerminal.new()

test "q quits, and the terminal is put back" {
  // If the q were lost, the program would rightly keep running.
  run_as_written()
  Stdin.after(2s, "q")
  expect main() == 0 and Terminal.mode is :normal
  expect Stdout.out.contains("Isles")
}

test "Ctrl-C isn't a success" {
  run_as_written()
  Stdin.after(1s, "\x03")
  expect main() == 130
}

test "the terminal is put back after SIGTERM" {
  run_as_written()  // If the signal were lost, the program would rightly keep running.
  Signals.after(1s, :term)
  _ = main()
  expect Terminal.mode is :normal and Signals.exit_signal == :term
}

test "it says so if there's no terminal" {
  Terminal.attached = false
  expect main() == 1 and Log.lines.any(line => line.contains("can't use the terminal"))
}

test "a bad file is refused, with its line" {
  run_as_written()
  Fs.files["census.csv"] = copy "region,population\nA,1\nA,2".bytes
  expect main() == 1 and Log.lines.any(line => line.ends_with("line 3: A is listed twice"))
}

test "the states with their total are refused" {
  run_as_written()
  Fs.files["census.csv"] = concat([us_2020(), "Total,331108434,\n"])
  Stdin.after(1s, "q")
  expect main() == 1 and Log.lines.any(line => line.contains(`line 52: "Total"`))
}

test "a missing file is reported" {
  run_as_written()
  Env.arguments = ["other.csv"]
  expect main() == 1 and Log.lines.any(line => line.contains("no such file"))
}

test "the options choose the size, the method and the usual minimum" {
  run_as_written()
  Env.arguments = ["census.csv", "--size", "5", "--method", "adams", "--minimum", "2"]
  Stdin.after(1s, "q")
  expect main() == 0 and Stdout.out.contains("Adams")
  expect Stdout.out.contains("impossible: the minimums need 6 seats")
}

test "--method remainders shows that method alone" {
  run_as_written()
  Env.arguments = ["census.csv", "--method", "remainders"]
  Stdin.after(1s, "q")
  expect main() == 0 and Stdout.out.contains("Largest remainders")
  expect not Stdout.out.contains("Sainte")
}

test "a size that's off the axis is refused" {
  run_as_written()
  Env.arguments = ["census.csv", "--size", each("0", "1000001")]
  expect main() == 2
}

const table_header = "region,population,present,seats,tied,change,short,spare\n"

// Runs main on this file with no terminal, and returns its exit code and what it printed.
fn run_on(file: Str, options: Str) -> (u8, Text) {
  run_as_written()
  Terminal.attached = false
  Fs.files["census.csv"] = copy file.bytes
  Env.arguments = "census.csv {options}".words().map(word => "{word}")
  code = main()
  (code, Stdout.out.utf8_lossy())
}

test "--table is for today's size under Sainte-Laguë, whatever the order of the rows" {
  var rows = islands.lines()
  rows.swap(1, each(1..=3))
  rows.swap(2, each(2..=3))
  expect run_on(rows.join("\n"), "--table")
    == (
      0,
      table_header + """
        Highlands,600000,4,4,yes,0,,
        Lowlands,600000,4,4,yes,0,,
        Isles,200000,2,1,yes,-1,,

        """,
    )
}

test "--table has each region's change and margins" {
  file = "region,population,present,minimum\nNorth,5000,4,\n\"South, Upper\",3100,4,\nIsles,400,0,1"
  expect run_on(file, "--table --method dhondt")
    == (
      0,
      table_header + """
        North,5000,4,4,no,0,167,1899
        "South, Upper",3100,4,3,no,-1,1901,99
        Isles,400,0,1,no,1,1667,all

        """,
    )
}

test "--table needs no present seats" {
  file = "region,population,minimum\nNorth,5000,\n\"South, Upper\",3100,\nIsles,400,1"
  expect run_on(file, "--table --method adams --size 2")
    == (
      0,
      table_header + """
        North,5000,,1,no,,out of reach,1899
        "South, Upper",3100,,0,no,,1901,all
        Isles,400,,1,no,,out of reach,all

        """,
    )
}

test "--table can be for largest remainders" {
  (code, printed) = run_on(islands, "--table --method remainders --size 11")
  expect code == 0 and printed.ends_with("\nIsles,200000,2,1,no,-1,14286,162499\n")
}

test "--table prints nothing for an impossible size, and gives the smallest possible one" {
  expect run_on(house(), "--table --size 49") == (1, "")
  expect Log.lines == ["seats: that size is impossible: the minimums need 50 seats"]
}

test "a bad figure for present seats is refused with its line, with or without --table" {
  file = islands.replace("Lowlands,600000,4", "Lowlands,600000,{each("", "4.0", "-1", "1000001")}")
  expect run_on(file, each("", "--table")) == (1, "")
  expect Log.lines.any(line => line.contains("line 3: the present"))
}

// The chart is gone once the terminal has been put back, so this plays what came before.
fn last_screen() -> tui.Frame {
  var screen = tui.Pane.new(Terminal.columns, Terminal.rows, 0)
  _ = screen.push(Stdout.out.cut_bytes("\x1b[?1049l").0)
  screen.frame(0)
}

test "--keep-present reaches the screen" {
  run_as_written()
  Fs.files["census.csv"] = copy islands.bytes
  is_kept = each(false, true)
  if is_kept { Env.arguments.push("--keep-present") }
  Stdin.after(1s, "q")
  expect main() == 0

  rows = last_screen().text().lines().map(line => "{line.trim()}")
  expect rows[0].ends_with(if is_kept { "people, present seats kept" } else { "people" })
  expect rows[21].ends_with(if is_kept { "4.29 seats, minimum 4" } else { "4.29 seats" })
}

test "--keep-present gives the House's new seats to those that are next in line" {
  (code, printed) = run_on(house(), "--keep-present --method huntington-hill --size 440 --table")
  expect code == 0 and printed.starts_with(table_header)
  for row in [
    "California,39576757,53,53,no,0,1851214,all",
    "Texas,29183290,36,38,no,2,628150,210549",
    "Oregon,4241500,5,6,no,1,780415,9384",
    "Montana,1085407,1,1,no,0,9744,all",
  ] {
    expect printed.lines().has(row)
  }
}

test "--keep-present makes a smaller chamber impossible" {
  expect run_on(house(), "--keep-present --table --size 434") == (1, "")
  expect Log.lines == ["seats: that size is impossible: the minimums need 435 seats"]
}

test "--keep-present leaves no seat to tie for at today's size" {
  expect run_on(islands, "--keep-present --table")
    == (
      0,
      table_header + """
        Highlands,600000,4,4,no,0,out of reach,all
        Lowlands,600000,4,4,no,0,out of reach,all
        Isles,200000,2,2,no,0,out of reach,all

        """,
    )
}

test "--keep-present saves the Isles' seat at 11, and the others tie" {
  expect run_on(islands, "--keep-present --table --method remainders --size 11")
    == (
      0,
      table_header + """
        Highlands,600000,4,4,yes,0,,
        Lowlands,600000,4,4,yes,0,,
        Isles,200000,2,2,no,0,,

        """,
    )
}

test "--keep-present is refused without present seats, with or without --table" {
  file = "region,population\nHighlands,600000\nLowlands,600000\nIsles,200000\n"
  expect run_on(file, "--keep-present {each("", "--table")}") == (1, "")
  expect Log.lines == [`seats: census.csv: --keep-present needs a column named present`]
}

test "--keep-present lowers no minimum, from the file or from --minimum" {
  (minimum, option) = each(("3", ""), ("", "--minimum 3"))
  file = "region,population,present,minimum\nNorth,900,4,0\nIsles,1,1,{minimum}"
  (code, printed) = run_on(file, "--keep-present --table --size 8 {option}")
  expect code == 0 and printed.contains("\nNorth,900,4,5,") and printed.contains("\nIsles,1,1,3,")
}

test "--keep-present opens at today's size, even if a higher minimum makes that impossible" {
  file = "region,population,present,minimum\nNorth,900,4,\nIsles,1,1,3"
  expect run_on(file, "--keep-present --table") == (1, "")
  expect Log.lines == ["seats: that size is impossible: the minimums need 7 seats"]
}

test "--keep-present doesn't move the opening size when today's is off the axis" {
  run_as_written()
  Fs.files["census.csv"] = copy "region,population,present\nA,5,1000000\nB,4,1".bytes
  Env.arguments = ["census.csv", "--keep-present"]
  Stdin.after(1s, "q")
  expect main() == 0 and Stdout.out.contains(" 2 seats ")
  expect Stdout.out.contains("impossible: the minimums need 1,000,001 seats")
}

test "a Turkish name that's repeated in capitals is refused" {
  (name, again) = each(("İzmir", "İZMİR"), ("Aydın", "AYDIN"), ("Işık", "IŞIK"))
  file = "region,population\nAnkara,5700000\n{name},4400000\n"
  expect run_on("{file}{again},4400000\n", "--table --size 100") == (1, "")
  expect Log.lines == ["seats: census.csv: line 4: {again} is listed twice"]

  (code, printed) = run_on(file, "--table --size 100")
  expect code == 0
  expect printed.contains("\nAnkara,5700000,,56,") and printed.contains("\n{name},4400000,,44,")
}

test "a second New York is refused, whatever its spaces and invisible characters" {
  name = each("New  York", "New\u{a0}York", "New York\u{200b}", "New Yo\u{ad}rk")
  expect run_on("{us_2020()}{name},20215751,1\n", "--table") == (1, "")
  expect Log.lines.any(line => line.contains("line 52: ") and line.ends_with(" is listed twice"))
}

test "an accent tells two names apart, and a name is printed as it was read" {
  file = "region,population\nQuébec,600\nQuebec,400\nNew  York,1000\n"
  (code, printed) = run_on(file, "--table --size 10")
  expect code == 0
  for row in ["\nNew  York,1000,,5,", "\nQuébec,600,,3,", "\nQuebec,400,,2,"] {
    expect printed.contains(row)
  }
}

test "a number that its comma splits in two is refused, with its line" {
  (file, line) = each(
    ("region,population,minimum\nA,600,000\nB,400000,1", 2),
    ("region,population,present\nA,600000,6\nB,40,050", 3),
  )

  expect run_on(file, "--table --size 110") == (1, "")
  expect Log.lines.any(text => text.contains("line {line}: ") and text.contains("separators"))
}

test "a minimum can have three digits, or begin with 0" {
  file = "region,population,minimum\nA,600000,100\nB,400000,01"
  (code, printed) = run_on(file, "--table --size 110")
  expect code == 0
  expect printed.contains("\nA,600000,,100,") and printed.contains("\nB,400000,,10,")
}

// The House under Huntington-Hill alone, on this kind of terminal, with a row for every state.
fn house_on(term: Str, keys: Str) -> tui.Frame {
  run_as_written()
  Env.vars["TERM"] = "{term}"
  Env.arguments = ["census.csv", "--method", "huntington-hill"]
  Fs.files["census.csv"] = copy house().bytes
  Terminal.rows = 60
  Stdin.after(1s, "vv{keys}")
  Stdin.after(2s, "q")
  expect main() == 0
  last_screen()
}

// The cursor's cell is a line or a dot in the colors, and is underlined in the counts.
fn color_at_cursor(frame: tui.Frame, state: Str) -> tui.Color {
  row = frame.text().lines().find_where(line => line.starts_with(state)) else panic("it has a row")
  cell = frame.runs()[row]
    .first_where(run => run.style.underline or run.text.contains("│") or run.text.contains("●"))
  (cell else panic("it has the cursor")).style.background
}

test "with 16 colors, a state that's nearly even doesn't look like one that's far from it" {
  frame = house_on("xterm", "")
  most_under = style_at(frame, "under ".size, 58).background
  expect color_at_cursor(frame, "New York") != most_under
  expect color_at_cursor(frame, "New York") != color_at_cursor(frame, "Delaware")
  expect color_at_cursor(frame, "Colorado") != color_at_cursor(frame, "Wyoming")
}

// Where each shade begins in the legend, from the most under to the most over.
table legend_columns(measure: Measure) -> [Int; 9] {
  :percent => [6, 11, 16, 20, 24, 26, 30, 34, 39]
  :seats   => [12, 15, 18, 21, 26, 28, 33, 36, 39]
}

// Some terminals, such as the Linux console, show a bright background as the plain one.
fn look(color: tui.Color) -> tui.Color {
  plain: [tui.Color; 8] = [:black, :red, :green, :yellow, :blue, :magenta, :cyan, :white]
  if color is :numbered(number) and number < 16 { plain[number % 8] } else { color }
}

test "on any terminal, only neighbors on one side look alike, and the cells match the legend" {
  (term, most_alike) = each(("xterm", 1), ("screen", 1), ("linux", 1), ("xterm-256color", 0))
  (measure, key) = each((Measure.percent, ""), (Measure.seats, "c"))
  frame = house_on(term, key + each("", "+"))
  legend = legend_columns(measure).map(column => style_at(frame, column, 58).background)
  tie = frame.runs()[58].first_where(run => run.text == "?") else panic("the legend has a tie")
  for a in -4..=4 {
    expect look(legend[a + 4]) != look(tie.style.background)
    for b in -4..=4 {
      may_be_alike = a.sign() == b.sign() and (a - b).abs() <= most_alike
      expect may_be_alike or look(legend[a + 4]) != look(legend[b + 4])
    }
  }

  states = census_file.parse(house(), 0)
  made = allocated(states, :huntington_hill, 435)
  for i, state in states.regions {
    balance = Balance {
      seats: made.shares[i].seats,
      size: 435,
      population: state.population,
      total: states.population,
    }

    expect color_at_cursor(frame, state.name) == legend[balance.shade(measure) + 4]
  }
}
