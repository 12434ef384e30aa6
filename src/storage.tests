// These tests run the real main on a simulated machine, where it can be killed or run twice.
import extra/tui
import server/scenarios {
  HostProcess, becomes_true, read_file, remove_file, set_disk_fault, start_command, wait,
  write_file,
}
import ./driver { ctrl_c }
import ./main

with scenarios

fn screen(app: HostProcess) -> Text {
  var pane = tui.Pane.new(80, 24, 0)
  _ = pane.push(app.terminal_output().bytes)
  pane.frame(0).text()
}

fn shows(app: HostProcess, text: Str) -> Bool { becomes_true(3s, () => screen(app).contains(text)) }

fn start() -> HostProcess { start_command("room.json", has_terminal: true) }

fn saved_names() -> Text {
  saved = scheme_file.decode(read_file("room.json") else return "")
  saved.root.children.map(child => Text(child.name)).join(", ")
}

test "a session that's killed carries on where it was" {
  scenarios.run(main.main, autostart: false, () => {
    first = start()
    first.type_text("eLamp\r150\ry")
    wait(1s)
    first.signal(:kill)
    expect shows(start(), "[✓] Lamp")
  })
}

test "the last change is saved however the session ends" {
  scenarios.run(main.main, autostart: false, () => {
    app = start()
    app.type_text("aLamp\r150\r")
    wait(100ms)
    match each("quit", "interrupt", "hang up", "terminate") {
      "quit" => app.type_text("q")
      "interrupt" => app.type_text(ctrl_c)
      "hang up" => app.signal(:hup)
      else => app.signal(:term)
    }

    wait(1s)
    expect saved_names() == "Lamp"
  })
}

test "a full disk is reported on the screen, until a save works again" {
  scenarios.run(main.main, autostart: false, () => {
    app = start()
    set_disk_fault(each(:full, :error))
    app.type_text("aLamp\r150\r")
    expect shows(app, "Not saved")
    app.type_text("aVase\r40\r")
    wait(1s)
    set_disk_fault(:ok)
    wait(1s)
    expect saved_names() == "Lamp, Vase" and not screen(app).contains("Not saved")
  })
}

test "of two sessions on one file, the second to save doesn't overwrite the first" {
  scenarios.run(main.main, autostart: false, () => {
    (first, second) = (start(), start())
    expect shows(first, "Room") and shows(second, "Room")
    first.type_text("aLamp\r150\r")
    second.type_text("aVase\r40\r")
    wait(2s)
    (loser, unsaved) = if saved_names() == "Lamp" { (second, "Vase") } else { (first, "Lamp") }
    expect shows(loser, "Not saved: another program has changed the file")

    loser.type_text("q")
    expect loser.wait_for_exit(3s) == 1
      and loser.terminal_output().contains("\"name\": \"{unsaved}\"")
    expect saved_names() == if unsaved == "Vase" { "Lamp" } else { "Vase" }
  })
}

test "a file that turns into something else during the session is left as it is" {
  scenarios.run(main.main, autostart: false, () => {
    if each(true, false) { write_file("room.json", `{"name":"Room","contents":[]}`) }
    app = start()
    expect shows(app, "Room")
    other = each("shopping list", "")
    write_file("room.json", other)
    app.type_text("aLamp\r150\r")
    expect shows(app, "Not saved: another program has changed the file")

    app.type_text(each("q", ctrl_c))
    expect app.wait_for_exit(3s) == 1 and app.terminal_output().contains(`"name": "Lamp"`)
    expect read_file("room.json") == other
  })
}

test "work that was saved isn't lost if the file is overwritten or removed before the end" {
  scenarios.run(main.main, autostart: false, () => {
    app = start()
    app.type_text("aLamp\r150\r")
    wait(1s)
    if each(true, false) {
      write_file("room.json", "shopping list")
      app.type_text("q")
      expect app.wait_for_exit(3s) == 1 and app.terminal_output().contains(`"name": "Lamp"`)
      expect read_file("room.json") == "shopping list"
    } else {
      remove_file("room.json")
      app.type_text("q")
      expect app.wait_for_exit(3s) == 0 and saved_names() == "Lamp"
    }
  })
}

test "a session with no work to lose ends as usual, whatever has become of the file" {
  scenarios.run(main.main, autostart: false, () => {
    write_file("room.json", `{"name":"Room","contents":[]}`)
    app = start()
    expect shows(app, "Room")
    is_removed = each(true, false)
    if is_removed { remove_file("room.json") } else { write_file("room.json", "shopping list") }
    app.type_text("q")
    expect app.wait_for_exit(3s) == 0 and (read_file("room.json") is none) == is_removed
  })
}

test "the client gets the sheet even if the scheme can't be saved" {
  scenarios.run(main.main, autostart: false, () => {
    app = start()
    set_disk_fault(:full)
    app.type_text("eLamp\r150\rq")
    expect app.wait_for_exit(3s) == 1 and app.terminal_output().contains("1. Include Lamp?")
  })
}

test "a disk that fills up after the last save isn't an error" {
  scenarios.run(main.main, autostart: false, () => {
    app = start()
    app.type_text("aLamp\r150\r")
    wait(1s)
    set_disk_fault(:full, optional: true)
    app.type_text("q")
    expect app.wait_for_exit(3s) == 0 and saved_names() == "Lamp"
  })
}

type Happening = change | pause | overwrite | removal | disk_full | disk_freed
type Happenings = List<Happening> where it.size <= 6
type Stop = quit | interrupt | terminate

fn stop(app: HostProcess, how: Stop) {
  match how {
    :quit => app.type_text("q")
    :interrupt => app.type_text(ctrl_c)
    :terminate => app.signal(:term)
  }

  expect app.wait_for_exit(5s) is not none
}

test "whatever happens to the file, the work ends up in it or is handed back" (
  happenings: Happenings,
  how: Stop,
) {
  scenarios.run(main.main, autostart: false, () => {
    app = start()
    expect shows(app, "Room")
    var added = List<Text>(), is_theirs = false
    theirs = `{"name":"Their room","contents":[]}`
    for happening in happenings {
      match happening {
        :change => {
          added.push("Lamp {added.size}")
          app.type_text("aLamp {added.size - 1}\r150\r")
          wait(100ms)
        }
        :pause => wait(1s)
        :overwrite => {
          write_file("room.json", theirs)
          is_theirs = true
        }
        :removal => {
          remove_file("room.json")
          is_theirs = false
        }
        :disk_full => set_disk_fault(:full, optional: true)
        :disk_freed => set_disk_fault(:ok)
      }
    }

    stop(app, how)
    output = app.terminal_output()
    expect output.contains("OPEN QUESTIONS") == (how == :quit)
    if is_theirs { expect read_file("room.json") == theirs }
    if saved_names() == added.join(", ") {
      expect not output.contains("roomoptions: not saved")
    } else {
      expect added.all(name => output.contains("\"name\": \"{name}\""))
      expect output.contains("roomoptions: not saved") and app.exit_code() != 0
    }
  })
}

test "whatever fails during a save, the file holds the old scheme or the new one" {
  scenarios.run(main.main, autostart: false, () => {
    app = start()
    app.type_text("aLamp\r150\r")
    wait(1s)
    simulate(() => {
      app.type_text("aVase\r40\r")
      wait(1s)
    })

    expect saved_names() is "Lamp" | "Lamp, Vase"
  })
}

test "stopping in the middle of a slow save loses nothing" {
  scenarios.run(main.main, autostart: false, () => {
    app = start()
    app.type_text("aLamp\r150\r")
    wait(1s)
    set_disk_fault(:slow(100ms))
    app.type_text("aVase\r40\r")
    wait(250ms + 100ms * each(0..10))
    stop(app, each(Stop.all))
    expect saved_names() == "Lamp, Vase" and not app.terminal_output().contains("not saved")
  })
}
