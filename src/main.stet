// roomoptions FILE
//
// Presents the scheme in FILE on the terminal, and ends by printing the selection sheet. Changes
// are saved in FILE as they're made.
import cli
import io
import screen_io { ScreenIo }
import system
import terminal
import extra/term_ui as ui
import ./app { App }
import ./dialogs
import ./history { History }
import ./scheme { Scheme }
import ./scheme_file
import ./sheet
import ./storage { Storage }
import ./view
import ./well_formed { is_well_formed }

// Only a Storage writes, and the only way to get one is to open a file that is understood or
// missing.
claim never uses files except [files.read, Storage.save]

// Only the warning can let a held change through, so ending the session never does.
claim never uses History.confirm except [dialogs.warning]

// Shows a client which furnishing options are still within reach of the budget.
data Options {
  file: cli.File,  // the room's scheme, which is created at the first change
  sheet: Bool,     // just print the selection sheet and the open questions
}

Options is cli.Cli { file as "FILE" }

// How long the program has to finish after a signal such as SIGTERM.
const time_to_stop = 5s
const save_interval = 250ms

type State { app: App, opened: Frozen<Scheme>, file: Storage }

// A save that failed may have changed the file, so it's repeated even if its change was undone.
fn State.needs_saving(self) -> Bool {
  @app.history.current != @file.saved or @app.save_problem is not none
}

fn State.try_saving(edit self, path: Path) {
  @app.save_problem = none
  @file.save(path, @app.history.current) catch e { @app.save_problem = "{e}" }
}

// The conversation goes on after a failure, and the save is tried again.
fn autosave(edit state: State, path: Path) {
  if state.needs_saving() and ui.every("save", save_interval) { state.try_saving(path) }
}

// Takes over the terminal, runs the view until it ends, and then puts the terminal back.
fn run_on_screen(edit state: State, path: Path) -> ui.Ending {
  (ending, received) = terminal.full_screen(time_to_stop, screen => with ScreenIo = screen.io() {
    ui.run(edit state, (edit draft, edit provider) => with ui.View = edit provider {
      view.show(edit draft.app)
      autosave(edit draft, path)
    })
  })

  // If a signal stopped the program, it exits by that signal once main has returned.
  if received is some(signal) { Signals.exit_with_signal(signal) }
  ending
}

// Returns the exit code.
fn present(take file: Storage, path: Path) -> u8 {
  proved require is_well_formed(file.saved.root)

  var state = State { app: App.new(file.saved.value), opened: file.saved, file }
  ending = run_on_screen(edit state, path) catch e {
    save_at_end(edit state, path)
    print_if_unsaved(state.app)
    return io.report(1, "roomoptions: can't use the terminal: {e}")
  }

  save_at_end(edit state, path)
  exit_code: u8 = match ending {
    :quit => print_sheet(state.app.scheme())
    :interrupted => 130  // as a shell reports Ctrl-C
  }

  // This comes last, so that a long sheet can't push it out of sight.
  print_if_unsaved(state.app)
  if state.app.save_problem is none { exit_code } else { 1 }
}

fn save_at_end(edit state: State, path: Path) {
  // Another program may have overwritten or removed the session's work since it was saved.
  is_work_missing = state.file.saved != state.opened and not state.file.is_intact(path)
  if state.needs_saving() or is_work_missing { state.try_saving(path) }
}

fn print_if_unsaved(app: App) {
  problem = app.save_problem else return
  Console.print(scheme_file.encode(app.scheme()))
  reason = system.unquoted_line(problem)
  Log.line("roomoptions: not saved, so copy the scheme above into a new file: {reason}")
}

fn print_sheet(ended: Scheme) -> u8 {
  proved require is_well_formed(ended.root)

  io.write_stdout(sheet.written(ended)) catch e {
    return io.report(1, "roomoptions: can't print the sheet: {e}")
  }

  0
}

fn main() -> u8 {
  options = cli.read<Options>("roomoptions") catch e { return cli.report(e) }
  path = options.file.path()
  file = storage.open(path) catch e {
    return io.report(1, "roomoptions: can't open the scheme: {e}")
  }

  if not options.sheet { return present(file, path) }
  if not file.did_exist { return io.report(1, "roomoptions: there's no such file") }
  print_sheet(file.saved.value)
}
