// Types into the built program, PROGRAM, on a terminal of its own, and checks what it draws.
//
// Whole screens are tested in src/view.tests. This is for the real terminal and the largest inputs.
import exec
import io
import net
import settings
import tasks
import extra/tui

const patience = 60s

// Plays the program's output on `screen`, which is a terminal emulator, until that shows `text`.
fn wait_for(terminal: net.Conn, edit screen: tui.Pane, text: Str) {
  // A search keeps drawing its progress, so the limit is on the whole wait.
  deadline = Clock.monotonic() + patience
  while not screen.frame(0).text().contains(text) {
    if Clock.monotonic() > deadline { panic("it took over {patience} to show {text}") }
    output = tasks.limit_waits(patience, () => terminal.next()) catch _ { none }
    _ = screen.push(output else panic("it didn't show {text}, but {screen.frame(0).text()}"))
  }
}

// Starts the program on census.csv. At each step, waits for the text and then types the keys.
// Returns the longest that it took to answer them.
fn play(steps: [(Str, Str)]) -> Duration {
  program = settings.program("PROGRAM") else panic("PROGRAM isn't set")
  options = exec.Start {
    input: :terminal,
    output: :terminal,
    rows: 24,
    columns: 80,
    input_permit: exec.any_input(),
  }

  :started(child) = exec.start("{program} census.csv", options) else panic("it didn't start")
  terminal = Exec.stream(child, :input) else panic("it has no terminal")
  var screen = tui.Pane.new(80, 24, 0)
  var slowest = 0s
  for i, (text, keys) in steps {
    asked = Clock.monotonic()
    wait_for(terminal, edit screen, text)
    if i > 0 { slowest = max(slowest, Clock.monotonic() - asked) }
    terminal.add(keys.bytes)
  }

  // Read to the end, since it can't end while the terminal's buffer is full.
  while tasks.limit_waits(patience, () => terminal.next()) is not none {}
  if not exec.wait_for_end(child) is :exited(0) { panic("it didn't end cleanly") }
  slowest
}

// Among 3,000 regions that are nearly equal, each one without a seat has a near miss.
fn play_crowd() {
  var rows = "region,population\n"
  for i in 0..3000 { rows.add("Region {i},{100_000_000 - i}\n") }
  io.save("census.csv", rows)
  slowest = play([
    ("3,000 regions", "1500\r"),
    (" 1,500 seats ", "++"),
    ("runner-up", "\x1b[6~"),
    (" 1,510 seats ", "\x1b[B"),
    (" 1,511 seats ", "n"),
    ("Region 1512 just misses", "q"),
  ])

  if slowest > 1s { panic("the ledger took {slowest} to answer") }
  _ = play([("3,000 regions", "1\r\r"), ("has 2,999 near misses", "qq")])
}

// 3,000 regions of all sizes, some of which are held up by their minimums.
fn play_briefing() {
  var rows = "region,population,minimum,present\n"
  for i in 0..3000 {
    rows.add("Region {i},{1 + i * i * 7919 % 600_000_007},{i % 4},10\n")
  }

  io.save("census.csv", rows)
  slowest = play([
    (" 30,000 seats ", "b"),
    ("1-8 of 3000", "\x1b[C"),
    (" 30,001 seats ", "\x1b[6~"),
    ("7-14 of 3000", "\x1b[F"),
    (" 1,000,000 seats ", "m"),
    ("D'Hondt  gaining", "q"),
  ])

  if slowest > 1s { panic("the briefing took {slowest} to answer") }
}

// Among 3,000 counties, the smallest waits for its first seat until the chamber is very large.
fn play_counties() {
  var rows = "region,population\nTiny,300\n"
  for i in 1..=3000 { rows.add("R{i},{30_000_000 / i}\n") }
  io.save("census.csv", rows)
  slowest = play([
    ("3,001 regions", "vv3000\r/tiny\r"),
    ("Tiny: 300 people", "w"),
    ("Sainte-Laguë, at 429,190: Tiny rises to 1 seat", "w"),
    ("No gain for Tiny in any larger chamber", "W"),
    ("No gain for Tiny in any smaller chamber", "\x1b[F"),
    (" 1,000,000 seats ", "W"),
    (" 429,190 seats ", "m3000\r"),
    (" 3,000 seats ", "w"),
    ("D'Hondt, at 856,883: Tiny rises to 1 seat", "q"),
  ])

  if slowest > 2s { panic("a jump to a county's seat took {slowest}") }
}

fn main() {
  io.save("census.csv", "region,population\nNorth,600\nSouth,600\nIsles,200\n")
  _ = play([("Isles", "5\rr"), ("at 11: Isles loses a seat", "++"), ("runner-up", "q")])

  // A search of the whole axis, for something that two regions can never have.
  io.save("census.csv", "region,population\nNorth,601\nSouth,398\n")
  _ = play([("South", "r"), ("No reversal in any larger chamber", "q")])

  // The largest population in the largest chamber, among 5,000 regions.
  var rows = "region,population,minimum\n"
  for i in 0..5000 {
    rows.add("Region {i},{199_997_501 + i - Int(i >= 2500)},{i % 3}\n")
  }

  io.save("census.csv", rows)
  _ = play([
    ("1,000,000,000,000 people", "1000000\r------"),
    ("one size in 20,000", "++++++++"),
    ("runner-up", "\r"),
    ("in a chamber of 1,000,000", "qq"),
  ])

  play_crowd()
  play_briefing()
  play_counties()
}
