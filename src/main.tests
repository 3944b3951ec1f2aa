// These tests run the real main on a fake terminal. Time is simulated, so waiting takes no time.
import sockets { FakeSignals }
import system { FakeDisk, FakeEnv, FakeLog, FakeStdin, FakeStdout }
import unix { FakeTerminal }

fn disk_with_census() -> FakeDisk {
  var disk = FakeDisk.new()
  disk.files["census.csv"] = copy "region,population\nNorth,600\nSouth,600\nIsles,200\n".bytes
  disk
}

with Env = FakeEnv { vars: Map(), arguments: ["census.csv"] },
  Fs, Disk = disk_with_census(),
  Log = FakeLog.new(),
  Signals = FakeSignals.new(),
  Stdin = FakeStdin { input: [], stays_open: true },
  Stdout, Console = FakeStdout.new(),
  Terminal = FakeTerminal.new()

test "q quits, and the terminal is put back" {
  // If the q were lost, the program would rightly keep running.
  run_as_written()
  Stdin.after(2s, "q")
  expect main() == 0 and Terminal.mode is :normal
  expect Stdout.out.contains("Isles")
}

test "Ctrl-C isn't a success" {
  run_as_written()
  Stdin.after(1s, "\x03")
  expect main() == 130
}

test "the terminal is put back after SIGTERM" {
  run_as_written()  // If the signal were lost, the program would rightly keep running.
  Signals.after(1s, :term)
  _ = main()
  expect Terminal.mode is :normal and Signals.exit_signal == :term
}

test "it says so if there's no terminal" {
  Terminal.attached = false
  expect main() == 1 and Log.lines.any(line => line.contains("can't use the terminal"))
}

test "a bad file is refused, with its line" {
  run_as_written()
  Fs.files["census.csv"] = copy "region,population\nA,1\nA,2".bytes
  expect main() == 1 and Log.lines.any(line => line.ends_with("line 3: A is listed twice"))
}

const us_2020: [u8] = embed "../examples/us-2020.csv"

test "the states with their total are refused" {
  run_as_written()
  Fs.files["census.csv"] = concat([us_2020, "Total,331108434,\n"])
  Stdin.after(1s, "q")
  expect main() == 1 and Log.lines.any(line => line.contains(`line 52: "Total"`))
}

test "a missing file is reported" {
  run_as_written()
  Env.arguments = ["other.csv"]
  expect main() == 1 and Log.lines.any(line => line.contains("no such file"))
}

test "the options choose the size, the method and the usual minimum" {
  run_as_written()
  Env.arguments = ["census.csv", "--size", "5", "--method", "adams", "--minimum", "2"]
  Stdin.after(1s, "q")
  expect main() == 0 and Stdout.out.contains("Adams")
  expect Stdout.out.contains("impossible: the minimums need 6 seats")
}

test "--method remainders shows that method alone" {
  run_as_written()
  Env.arguments = ["census.csv", "--method", "remainders"]
  Stdin.after(1s, "q")
  expect main() == 0 and Stdout.out.contains("Largest remainders")
  expect not Stdout.out.contains("Sainte")
}

test "a size that's off the axis is refused" {
  run_as_written()
  Env.arguments = ["census.csv", "--size", each("0", "1000001")]
  expect main() == 2
}
