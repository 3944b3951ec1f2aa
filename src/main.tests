// These tests run the real main on a fake terminal. Time is simulated, so waiting takes no time.
import sockets { FakeSignals }
import system { FakeDisk, FakeEnv, FakeLog, FakeStdin, FakeStdout }
import unix { FakeTerminal }
import extra/tui
import ./samples { house }

fn disk_with(census: Str) -> FakeDisk {
  var disk = FakeDisk.new()
  disk.files["census.csv"] = copy census.bytes
  disk
}

fn env_with(options: Str) -> FakeEnv {
  FakeEnv { vars: Map(), arguments: "census.csv {options}".words().map(word => "{word}") }
}

with Env = env_with(""),
  Fs, Disk = disk_with("region,population\nNorth,600\nSouth,600\nIsles,200\n"),
  Log = FakeLog.new(),
  Signals = FakeSignals.new(),
  Stdin = FakeStdin { input: [], stays_open: true },
  Stdout, Console = FakeStdout.new(),
  Terminal = FakeTerminal.new()

// Someone who types these keys and then q, on a terminal of 80 columns. `term` is its kind.
pub data User { keys: Text = "", term: Text? = none, rows: Int = 24 }

// Runs main on this file, with no terminal unless there's a user. Returns its exit code, what it
// printed and its errors. This brings its own fakes, so that any module's tests can run main.
fn run_on(file: Str, options: Str, user: User? = none) -> (u8, Text, List<Text>) {
  run_as_written()
  with Env = env_with(options),
      Fs, Disk = disk_with(file),
      Log = FakeLog.new(),
      Signals = FakeSignals.new(),
      Stdin = FakeStdin { input: [], stays_open: true },
      Stdout, Console = FakeStdout.new(),
      Terminal = FakeTerminal.new() {
    Terminal.attached = user is not none
    if user is some(typing) {
      if typing.term is some(kind) { Env.vars["TERM"] = kind }
      Terminal.rows = typing.rows
      if not typing.keys.is_empty() { Stdin.after(1s, typing.keys) }
      Stdin.after(2s, "q")
    }

    code = main()
    (code, Stdout.out.utf8_lossy(), Log.lines.map(line => "{line}"))
  }
}

// What main prints for this file. It has to succeed.
pub fn output_for(file: Str, options: Str) -> Text {
  (code, printed, _) = run_on(file, options)
  expect code == 0
  printed
}

// The one error that main gives for this file. It has to exit with 1, and print nothing else.
pub fn error_for(file: Str, options: Str) -> Text {
  (code, printed, errors) = run_on(file, options)
  expect code == 1 and printed == "" and errors.size == 1
  errors[0]
}

// The last screen that main shows for this file.
pub fn screen_for(file: Str, options: Str, user: User = User {}) -> tui.Frame {
  (code, printed, _) = run_on(file, options, user)
  expect code == 0

  // The chart is gone once the terminal has been put back, so this plays what came before.
  var screen = tui.Pane.new(80, user.rows, 0)
  _ = screen.push(printed.cut_text("\x1b[?1049l").0)
  screen.frame(0)
}

test "q quits, and the terminal is put back" {
  // If the q were lost, the program would rightly keep running.
  run_as_written()
  Stdin.after(2s, "q")
  expect main() == 0 and Terminal.mode is :normal
  expect Stdout.out.contains("Isles")
}

test "Ctrl-C isn't a success" {
  run_as_written()
  Stdin.after(1s, "\x03")
  expect main() == 130
}

test "the terminal is put back after SIGTERM" {
  run_as_written()  // If the signal were lost, the program would rightly keep running.
  Signals.after(1s, :term)
  _ = main()
  expect Terminal.mode is :normal and Signals.exit_signal == :term
}

test "it says so if there's no terminal" {
  Terminal.attached = false
  expect main() == 1 and Log.lines.any(line => line.contains("can't use the terminal"))
}

test "a bad file is refused, with its line" {
  run_as_written()
  Fs.files["census.csv"] = copy "region,population\nA,1\nA,2".bytes
  expect main() == 1 and Log.lines.any(line => line.ends_with("line 3: A is listed twice"))
}

test "a missing file is reported" {
  run_as_written()
  Env.arguments = ["other.csv"]
  expect main() == 1 and Log.lines.any(line => line.contains("no such file"))
}

test "the options choose the size, the method and the usual minimum" {
  run_as_written()
  Env.arguments = ["census.csv", "--size", "5", "--method", "adams", "--minimum", "2"]
  Stdin.after(1s, "q")
  expect main() == 0 and Stdout.out.contains("Adams")
  expect Stdout.out.contains("impossible: the minimums need 6 seats")
}

test "--method remainders shows that method alone" {
  run_as_written()
  Env.arguments = ["census.csv", "--method", "remainders"]
  Stdin.after(1s, "q")
  expect main() == 0 and Stdout.out.contains("Largest remainders")
  expect not Stdout.out.contains("Sainte")
}

// The size on the top line when main opens this file.
fn size_at_start(file: Str, options: Str = "") -> Text {
  screen_for(file, options).text().trim().cut(' ').0
}

test "without a size, the chart opens where every region could have its minimum and a seat" {
  expect size_at_start("region,population,minimum\nA,5,0\nB,4,1\nC,3,4") == "6"
  expect size_at_start("region,population,minimum\nA,5,1000000\nB,4,1") == "1,000,000"
}

fn file_with_present(a: Int, b: Int, c: Int) -> Text {
  "region,population,minimum,present\nA,5,0,{a}\nB,4,1,{b}\nC,3,4,{c}"
}

test "with present seats, it opens at their sum, if that's on the axis" {
  expect size_at_start(house()) == "435"
  expect size_at_start(file_with_present(4, 4, 2)) == "10"
  expect size_at_start(file_with_present(4, 4, 2), "--size 7") == "7"
  expect size_at_start(file_with_present(1, 0, 0)) == "1"
  expect size_at_start(file_with_present(999_999, 1, 0)) == "1,000,000"
  expect size_at_start(file_with_present(0, 0, 0)) == "6"
  expect size_at_start(file_with_present(1_000_000, 1, 0)) == "6"
}

test "a size that's off the axis is refused" {
  run_as_written()
  Env.arguments = ["census.csv", "--size", each("0", "1000001")]
  expect main() == 2
}
