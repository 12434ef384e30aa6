// roomoptions FILE
//
// Presents the scheme in FILE on the terminal, and ends by printing the selection sheet.
import cli
import io
import screen_io { ScreenIo }
import terminal
import extra/term_ui as ui
import ./app { App }
import ./scheme { Scheme }
import ./scheme_file
import ./sheet
import ./view

// Shows a client which furnishing options are still within reach of the budget.
data Options {
  file: cli.File,  // the room's scheme
  sheet: Bool,     // just print the selection sheet and the open questions
}

Options is cli.Cli { file as "FILE" }

// How long the program has to finish after a signal such as SIGTERM.
const time_to_stop = 5s

// Returns none if the file doesn't exist yet.
fn load(path: Path) -> Scheme? {
  bytes = io.read(path) catch io.Error { reason: :missing, .. } { return none }
  scheme_file.decode(bytes)
}

fn print_sheet(ended: Scheme) -> u8 {
  io.write_stdout(sheet.written(ended)) catch e {
    return io.report(1, "roomoptions: can't print the sheet: {e}")
  }

  0
}

// Takes over the terminal, runs the view until it ends, and then puts the terminal back.
fn run_on_screen(edit app: App) -> ui.Ending {
  (ending, received) = terminal.full_screen(time_to_stop, screen => with ScreenIo = screen.io() {
    ui.run(edit app, (edit draft, edit provider) => with ui.View = edit provider {
      view.show(edit draft)
    })
  })

  // If a signal stopped the program, it exits by that signal once main has returned.
  if received is some(signal) { Signals.exit_with_signal(signal) }
  ending
}

fn main() -> u8 {
  options = cli.read<Options>("roomoptions") catch e { return cli.report(e) }
  saved = load(options.file.path()) catch e {
    return io.report(1, "roomoptions: can't open the scheme: {e}")
  }

  if options.sheet {
    return print_sheet(saved else return io.report(1, "roomoptions: there's no such file"))
  }

  var app = App.new(saved else Scheme.empty())
  ending = run_on_screen(edit app) catch e {
    return io.report(1, "roomoptions: can't use the terminal: {e}")
  }

  match ending {
    :quit => print_sheet(app.scheme())
    :interrupted => 130  // as a shell reports Ctrl-C
  }
}
