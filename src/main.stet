// seats FILE
//
// Charts how a chamber's seats would be shared among the regions in FILE, at every size.
import cli
import io
import screen_io { ScreenIo }
import system
import terminal
import extra/term_ui as ui
import ./app { App, opening_size }
import ./census { Census, ChamberSize, Seats }
import ./census_file { BadFile }
import ./method { Method }
import ./printout { briefing_csv }
import ./results { Results }
import ./view
import ./wording

// Charts how a chamber's seats would be shared among regions, at every size. FILE is a CSV file
// with the columns region, population and, if you like, minimum and present.
data Options {
  file: cli.File,
  size: ChamberSize?,              // the size of chamber to start at
  method: Method = :sainte_lague,  // the method to compare with largest remainders
  minimum: Seats = 0,              // the minimum for each region that has none in FILE
  keeps_present: Bool,             // raise each region's minimum to its present seats in FILE
  prints_table: Bool,              // print the briefing for that size and method as CSV, and exit
}

Options is cli.Cli {
  file as "FILE",
  size as "--size SEATS",
  method as "--method",
  minimum as "--minimum SEATS",
  keeps_present as "--keep-present",
  prints_table as "--table"
}

// How long the program has to finish after a signal such as SIGTERM.
const time_to_stop = 5s

// Takes over the terminal, runs the view until it ends, and then puts the terminal back.
fn run_on_screen(edit app: App) -> ui.Ending {
  // Without the mouse, figures can be selected and copied as usual.
  options = ui.Options { uses_mouse: false, uses_alt: false }
  var results = Results.new(app.census)
  (ending, received) = terminal.full_screen(time_to_stop, screen => with ScreenIo = screen.io() {
    app.palette = ScreenIo.palette()
    ui.run_without_undo(options, (edit provider) => with ui.View = edit provider {
      view.show(edit app, edit results)
    })
  })

  // If a signal stopped the program, it exits by that signal once main has returned.
  if received is some(signal) { Signals.exit_with_signal(signal) }
  ending
}

fn print_table(census: Census, method: Method, size: ChamberSize) -> u8 {
  text = briefing_csv(census, method, size) else return io.report(
    1,
    "seats: that size is {system.unquoted_line(wording.impossible(census))}",
  )

  Stdout.write(text)
  0
}

fn main() -> u8 {
  options = cli.read<Options>("seats") catch e { return cli.report(e) }
  path = options.file.path()
  text = io.read_text(path) catch e { return io.report(1, "seats: {e}") }
  var census = census_file.parse(text, options.minimum) catch BadFile(bad) {
    return io.report(1, "seats: {path}: {system.unquoted_line(bad.message)}")
  }

  // This comes first, so that keeping the present seats doesn't move it.
  size = options.size else opening_size(census)
  if options.keeps_present {
    census = census.keeping_present()
      else return io.report(1, "seats: {path}: --keep-present needs a column named present")
  }

  if options.prints_table { return print_table(census, options.method, size) }

  var app = App.new(census, size, options.method)
  ending = run_on_screen(edit app) catch e {
    return io.report(1, "seats: can't use the terminal: {e}")
  }

  match ending {
    :quit => 0
    :interrupted => 130  // as a shell reports Ctrl-C
  }
}
