// portclock [FILE] [--statement [--short]]
//
// Steps through a ship's stay in port under the owner's and the charterer's readings of their
// contract.
import cli
import io
import screen_io { ScreenIo }
import system
import terminal
import extra/term_ui as ui
import ./app { App }
import ./report
import ./screens
import ./statement
import ./voyage { Voyage }
import ./voyage_file { ChangedElsewhere, VoyageFile }

// Nothing but a save changes a file. That takes a VoyageFile, which only `voyage_file.open` makes.
claim never uses files except [files.read, VoyageFile.save]

// Compares the owner's and the charterer's clocks for a ship's stay in port.
data Options {
  file: cli.File?,  // the voyage to open or create; without one, a worked example opens
  statement: Bool,  // print the statement, and exit
  short: Bool,      // with --statement, leave out the rows of the price that are worth nothing
}

Options is cli.Cli { file as "FILE" }

// How long the program has to finish after a signal such as SIGTERM.
const time_to_stop = 5s
const save_delay = 10ms
const retry_delay = 2s

type Failure { message: LogLine }

// The example has no file.
type State { app: App, file: VoyageFile?, save_failure: Text? = none }

fn print_statement(path: Path?, is_short: Bool) {
  claim never uses files except [files.read]

  voyage = if path is some(given) {
    Voyage.from_file(io.read(given)) catch e {
      fail Failure { message: "can't read the voyage: {e}" }
    }
  } else {
    Voyage.example()
  }

  result = statement.for_voyage(voyage) catch problem {
    fail Failure { message: "{system.unquoted_line(problem.message())}" }
  }

  io.write_stdout(report.full_text(voyage, result, is_short)) catch e {
    fail Failure { message: "can't print the statement: {e}" }
  }
}

fn open(path: Path?) -> State {
  given = path else return State { app: App(Voyage.example()), file: none }
  (file, voyage) = voyage_file.open(given) catch e {
    fail Failure { message: "can't read the voyage: {e}" }
  }

  State { app: App(voyage), file }
}

fn save(edit state: State) {
  edit file = state.file else return
  file.save(state.app.voyage()) catch e {
    fail Failure {
      message: match e {
        ChangedElsewhere(_) => "another program has changed the file"
        io.Error(reason) => "{reason}"
      },
    }
  }
}

// Saves each change. After a failure the analyst can work on, and the save is tried again.
fn autosave(edit state: State) {
  file = state.file else {
    if state.app.book.has_changes() {
      screens.show_warning("Changes to the example aren't saved. To keep your work, open a FILE.")
    }

    return
  }

  if file.holds(state.app.voyage()) { return }
  if state.save_failure is some(reason) { screens.show_warning("Not saved: {reason}") }
  if ui.every("save", if state.save_failure is none { save_delay } else { retry_delay }) {
    state.save_failure = none
    save(edit state) catch failure { state.save_failure = "{failure.message}" }
  }
}

// Takes over the terminal, runs the screens until they end, and then puts the terminal back.
// Returns the exit code.
fn run_on_screen(edit state: State) -> u8 {
  (ending, received) = terminal.full_screen(time_to_stop, screen => with ScreenIo = screen.io() {
    ui.run(edit state, (edit draft, edit provider) => with ui.View = edit provider {
      screens.show(edit draft.app)
      autosave(edit draft)
    })
  }) catch e {
    fail Failure { message: "can't use the terminal: {e}" }
  }

  // If a signal stopped the program, it exits by that signal once main has returned.
  if received is some(signal) { Signals.exit_with_signal(signal) }
  match ending {
    :quit => 0
    :interrupted => 130  // as a shell reports Ctrl-C
  }
}

fn work_on(path: Path?) -> u8 {
  // However the screen ends, even if the terminal is lost, the work is then saved or printed.
  claim after run_on_screen(_) returned _ { save returned _ or Console.print called }
  claim after run_on_screen(_) failed _ { save returned _ or Console.print called }

  var state = open(path)
  exit_code = run_on_screen(edit state) catch failure { report_failure(failure) }

  save(edit state) catch failure {
    Console.print(state.app.voyage().to_file().trim_end())
    fail Failure { message: "can't save the voyage, so it's printed above: {failure.message}" }
  }

  exit_code
}

fn report_failure(failure: Failure) -> u8 { io.report(1, "portclock: {failure.message}") }

fn main() -> u8 {
  options = cli.read<Options>("portclock") catch e { return cli.report(e) }
  if options.short and not options.statement {
    return cli.report(cli.invalid("portclock", "--short needs --statement"))
  }

  path = options.file?.path()
  if not options.statement {
    return work_on(path) catch failure { report_failure(failure) }
  }

  print_statement(path, options.short) catch failure { return report_failure(failure) }
  0
}
