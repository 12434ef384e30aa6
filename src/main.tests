// These tests run the real main on a fake terminal. Time is simulated, so waiting takes no time.
import sockets { FakeSignals }
import system { FakeDisk, FakeEnv, FakeLog, FakeStdin, FakeStdout }
import unix { FakeTerminal }
import ./samples { example_file }

with Env = FakeEnv { vars: Map(), arguments: ["room.json"] },
  Fs, Disk = FakeDisk.new(),
  Log = FakeLog.new(),
  Signals = FakeSignals.new(),
  Stdin = FakeStdin { input: [], stays_open: true },
  Stdout, Console = FakeStdout.new(),
  Terminal = FakeTerminal.new()

test "q puts the terminal back, and prints the sheet" {
  // If the q were lost, the program would rightly keep running.
  run_as_written()
  Stdin.after(2s, "q")
  expect main() == 0 and Terminal.mode is :normal
  expect Stdout.out.contains("No budget yet")
    and Stdout.out.ends_with("None. Everything is settled.\n")
}

test "Ctrl-C isn't a success" {
  run_as_written()
  Stdin.after(1s, "\x03")
  expect main() == 130
}

test "the terminal is put back after SIGTERM" {
  run_as_written()  // If the signal were lost, the program would rightly keep running.
  Signals.after(1s, :term)
  _ = main()
  expect Terminal.mode is :normal and Signals.exit_signal == :term
}

test "it says so if there's no terminal" {
  Terminal.attached = false
  expect main() == 1 and Log.lines.any(line => line.contains("can't use the terminal"))
}

test "a file that isn't a scheme is refused" {
  run_as_written()
  Fs.files["room.json"] = copy "shopping list".bytes
  expect main() == 1 and Log.lines.any(line => line.contains("can't open the scheme"))
  expect Fs.files["room.json"] == "shopping list"
}

test "a misspelt field is named, with its place" {
  run_as_written()
  Env.arguments = ["room.json", "--sheet"]
  misspelt = example_file.replace(`"Paint and labour",`, `"Paint and labour", "extar": true,`)
  Fs.files["room.json"] = misspelt
  expect main() == 1 and Fs.files["room.json"] == misspelt
  expect Log.lines.any(line => line.contains("contents[0].extar"))
}

test "--sheet needs a file, but no terminal" {
  run_as_written()
  Terminal.attached = false
  Env.arguments = ["room.json", "--sheet"]
  expect main() == 1 and Stdout.out.is_empty()
  Fs.files["room.json"] = copy `{"name":"Den","contents":[]}`.bytes
  expect main() == 0 and Stdout.out.starts_with("SELECTION SHEET: Den")
}
