// portclock [FILE] [--statement]
//
// Steps through a ship's stay in port under the owner's and the charterer's readings of their
// contract.
import cli
import io
import screen_io { ScreenIo }
import system
import terminal
import extra/term_ui as ui
import ./app { App }
import ./report
import ./statement
import ./view
import ./voyage { Voyage }

// Compares the owner's and the charterer's clocks for a ship's stay in port.
data Options {
  file: cli.File?,  // the voyage to work on; without one, a worked example opens
  statement: Bool,  // print the statement, and exit
}

Options is cli.Cli { file as "FILE" }

// How long the program has to finish after a signal such as SIGTERM.
const time_to_stop = 5s

type Failure { message: LogLine }

fn load(path: Path) -> Voyage {
  contents = io.read(path) catch e { fail Failure { message: "can't read the voyage: {e}" } }
  Voyage.from_file(contents) catch e {
    fail Failure { message: "that file doesn't hold a voyage: {e}" }
  }
}

fn print_statement(voyage: Voyage) {
  result = statement.for_voyage(voyage) catch problem {
    fail Failure { message: "{system.unquoted_line(problem.message())}" }
  }

  io.write_stdout(report.full_text(voyage, result)) catch e {
    fail Failure { message: "can't print the statement: {e}" }
  }
}

// Takes over the terminal, runs the view until it ends, and then puts the terminal back.
fn run_on_screen(edit app: App) -> ui.Ending {
  (ending, received) = terminal.full_screen(time_to_stop, screen => with ScreenIo = screen.io() {
    ui.run(edit app, (edit draft, edit provider) => with ui.View = edit provider {
      view.show(edit draft)
    })
  }) catch e {
    fail Failure { message: "can't use the terminal: {e}" }
  }

  // If a signal stopped the program, it exits by that signal once main has returned.
  if received is some(signal) { Signals.exit_with_signal(signal) }
  ending
}

fn run(options: Options) -> u8 {
  voyage = if options.file is some(file) { load(file.path()) } else { Voyage.example() }
  if options.statement {
    print_statement(voyage)
    return 0
  }

  var app = App(voyage)
  match run_on_screen(edit app) {
    :quit => 0
    :interrupted => 130  // as a shell reports Ctrl-C
  }
}

fn main() -> u8 {
  options = cli.read<Options>("portclock") catch e { return cli.report(e) }
  run(options) catch failure { io.report(1, "portclock: {failure.message}") }
}
