// These tests run the real main on a fake terminal. Time is simulated, so waiting takes no time.
import sockets { FakeSignals }
import system { FakeDisk, FakeEnv, FakeLog, FakeStdin, FakeStdout }
import unix { FakeTerminal }
import ./driver { clear_field, ctrl_c, down, up }
import ./samples { example_file }

with Env = FakeEnv { vars: Map(), arguments: ["room.json"] },
  Fs, Disk = FakeDisk.new(),
  Log = FakeLog.new(),
  Signals = FakeSignals.new(),
  Stdin = FakeStdin { input: [], stays_open: true },
  Stdout, Console = FakeStdout.new(),
  Terminal = FakeTerminal.new()

test "q puts the terminal back, and prints the sheet" {
  // If the q were lost, the program would rightly keep running.
  run_as_written()
  Stdin.after(2s, "q")
  expect main() == 0 and Terminal.mode is :normal
  expect Stdout.out.contains("No budget yet")
    and Stdout.out.ends_with("None. Everything is settled.\n")
}

test "Ctrl-C isn't a success" {
  run_as_written()
  Stdin.after(1s, ctrl_c)
  expect main() == 130
}

test "Ctrl-C exits after a refused form, and what was typed for it isn't saved" {
  run_as_written()
  Fs.files["room.json"] = copy example_file
  Stdin.after(1s, down.repeat(11) + "eAntique runner\r300\r")
  Stdin.after(5s, ctrl_c)
  expect main() == 130 and Fs.files["room.json"] == example_file
}

test "the terminal is put back after SIGTERM" {
  run_as_written()  // If the signal were lost, the program would rightly keep running.
  Signals.after(1s, :term)
  _ = main()
  expect Terminal.mode is :normal and Signals.exit_signal == :term
}

test "it says so if there's no terminal" {
  Terminal.attached = false
  expect main() == 1 and Log.lines.any(line => line.contains("can't use the terminal"))
}

test "a file that isn't a scheme is refused" {
  run_as_written()
  Fs.files["room.json"] = copy "shopping list".bytes
  expect main() == 1 and Log.lines.any(line => line.contains("can't open the scheme"))
  expect Fs.files["room.json"] == "shopping list"
}

test "a misspelt field is named, with its place" {
  run_as_written()
  Env.arguments = ["room.json", "--sheet"]
  misspelt = example_file.replace(`"Paint and labour",`, `"Paint and labour", "extar": true,`)
  Fs.files["room.json"] = misspelt
  expect main() == 1 and Fs.files["room.json"] == misspelt
  expect Log.lines.any(line => line.contains("contents[0].extar"))
}

test "an unknown field of the room is named, even if it's long or ends in dots" {
  run_as_written()
  field = each("todo...", "x".repeat(120))
  file = (`{"name":"Room","` + field + `":"ask","contents":[]}`).into_bytes()
  Fs.files["room.json"] = file
  expect main() == 1 and Fs.files["room.json"] == file
  expect Log.lines.any(line => line.contains("\"{field}\": "))
}

test "--sheet needs a file, but no terminal" {
  run_as_written()
  Terminal.attached = false
  Env.arguments = ["room.json", "--sheet"]
  expect main() == 1 and Stdout.out.is_empty()
  Fs.files["room.json"] = copy `{"name":"Den","contents":[]}`.bytes
  expect main() == 0 and Stdout.out.starts_with("SELECTION SHEET: Den")
}

test "a quantity, discount, fee or tax that breaks the rules is refused, with its place" {
  run_as_written()
  Env.arguments = ["room.json", "--sheet"]
  (beside, field, place) = each(
    (`"Seating",`, `"quantity": 2,`, "contents[1].quantity"),
    (`"Jute",`, `"discount": 101,`, "contents[2].contents[0].discount"),
    (`"budget": 6500,`, `"tax": -1,`, "tax"),
    (`"budget": 6500,`, `"fee": 8.125,`, "fee"),
    (`"budget": 6500,`, `"discount": 100.01,`, "discount"),
    (`"budget": 6500,`, `"quantity": 1,`, "quantity"),
  )
  broken = example_file.replace(beside, "{beside} {field}")
  Fs.files["room.json"] = broken
  expect main() == 1 and Fs.files["room.json"] == broken
  expect Log.lines.any(line => line.contains("\"{place}\": "))
}

test "the sheet gives the working and the bill, and is the same when printed from the saved file" {
  run_as_written()
  Fs.files["room.json"] = copy example_file
  Stdin.after(1s, down.repeat(18) + "\r\r61.35\r" + "x14.5\r" + up + "%25\r" + "y")
  Stdin.after(2s, "f12\r8.25\r" + up.repeat(14) + "y" + "q")
  page = """
    SELECTION SHEET: Living room

      Paint and labour                           850.00
      Seating
        Linen three-seater                     1,900.00
      Windows
        Curtains
          Lined linen (14.5 × 61.35, less 25%)   667.18
          Brass pole (1 × 160.00, less 25%)      120.00

      Subtotal                                 3,537.18
      Fee                                        424.46
      Tax                                        326.84
      Total agreed                             4,288.48
      Cheapest finish                          4,676.44
      Dearest finish                           9,162.32
      Budget                                   6,500.00

      Totals include 12% fee and 8.25% tax, as do amounts over budget.
      The figures beside items and open questions are before fee and tax.

    OPEN QUESTIONS

      1. Which one for Rug?
           Jute                                  320.00
           Wool kilim                            940.00
           Hand-knotted silk                   2,400.00 (over budget by 698.24)
      2. Include Reading corner?                 970.00
      3. Include Antique mirror?                 650.00

    """
  expect main() == 0 and Stdout.out.ends_with(page)
  Stdout.out.clear()
  Env.arguments = ["room.json", "--sheet"]
  expect main() == 0 and Stdout.out == page
}

test "a copy is saved, and is on the sheet like any other row" {
  run_as_written()
  Fs.files["room.json"] = copy example_file
  Stdin.after(1s, down.repeat(23) + "yvq")
  selection = """
    SELECTION SHEET: Living room

      Paint and labour                          850.00
      Antique mirror                            650.00
      Antique mirror (copy)                     650.00

      Total agreed                            2,150.00
    """
  expect main() == 0
  session = copy Stdout.out
  Stdout.out.clear()
  Env.arguments = ["room.json", "--sheet"]
  expect main() == 0 and session.ends_with(Stdout.out)
  expect Stdout.out.starts_with(selection)
}

test "q finishes while the sheet is showing, and the room's new name is printed and saved" {
  run_as_written()
  Fs.files["room.json"] = copy example_file
  Stdin.after(1s, "\r{clear_field}Den\r" + "s")
  Stdin.after(2s, "q")
  expect main() == 0
  saved = scheme_file.decode(Fs.files["room.json"])
  page = sheet.written(saved)
  expect saved.root.name == "Den"
  expect Stdout.out.ends_with(page) and page.starts_with("SELECTION SHEET: Den\n")
}

test "a file with two picks in a group is refused, and no sheet is printed" {
  run_as_written()
  Env.arguments = ["room.json", "--sheet"]
  Fs.files["room.json"] = example_file
    .replace(`"Jute",`, `"Jute", "answer": "yes",`)
    .replace(`"Wool kilim",`, `"Wool kilim", "answer": "yes",`)
  expect main() == 1 and Stdout.out.is_empty()
  expect Log.lines.any(line => line.ends_with(`"Rug" has more than one pick`))
}
