// Runs the view with no terminal, for the tests of keys and screens.
import extra/term_ui as ui
import extra/tui { Frame }
import ./app { App }
import ./charges { Rates }
import ./money { Price }
import ./outline { Node }
import ./scheme { Scheme }
import ./view

pub const up = "\x1b[A"
pub const down = "\x1b[B"
pub const right = "\x1b[C"
pub const left = "\x1b[D"
pub const shift_up = "\x1b[1;2A"
pub const shift_down = "\x1b[1;2B"
pub const shift_right = "\x1b[1;2C"
pub const shift_left = "\x1b[1;2D"
pub const home = "\x1b[H"
pub const end = "\x1b[F"
pub const escape = "\x1b"
pub const backspace = "\x7f"
pub const delete = "\x1b[3~"
pub const ctrl_a = "\x01"
pub const ctrl_c = "\x03"
pub const clear_field = "\x15"  // Ctrl-U

pub fn pasted(text: Str) -> Text { "\x1b[200~{text}\x1b[201~" }

pub data Driver { app: App, session: ui.Session, frame: Frame }

pub fn Driver.new(
  root: Node,
  budget: Price? = none,
  size: (Int, Int) = (80, 24),
  rates: Rates = Rates {},
) -> Driver {
  var driver = Driver {
    app: App.new(Scheme { root, budget, rates }),
    session: ui.Session.new(size),
    frame: Frame.new(size),
  }

  driver.render()
  driver
}

pub fn Driver.render(edit self) {
  @frame = @session.render((edit provider) => with ui.View = edit provider { view.show(edit @app) })
}

pub fn Driver.press(edit self, keys: Str) {
  @session.send_keys(keys)
  @render()
}

// Moves the cursor to the row with this name, by its keys.
pub fn Driver.go_to(edit self, name: Str) {
  position =
    @app.visible_rows().find_where(row => row.name == name) else panic("{name} isn't showing")
  @press(home + down.repeat(position))
}

pub fn Driver.press_on(edit self, name: Str, keys: Str) {
  @go_to(name)
  @press(keys)
}

pub fn Driver.shows(self, text: Str) -> Bool { @frame.text().contains(text) }

// Whether the open dialog has this text, however its lines are broken.
pub fn Driver.says(self, text: Str) -> Bool {
  inside = @frame.text().lines().filter_map(line => line.split_text("│").get(1))
  inside.join(" ").words().list().join(" ").contains(text)
}

// The lines of the screen, with single spaces between their words.
pub fn Driver.lines(self) -> List<Text> {
  @frame.text().lines().map(line => line.words().list().join(" "))
}

// The first line that has this text.
pub fn Driver.line(self, text: Str) -> Text {
  @lines().first_where(line => line.contains(text)) else panic("no {text} in {@frame.text()}")
}

// The rates have a line of their own, above the rows.
pub fn Driver.first_row_line(self) -> Int {
  if @app.scheme().rates == Rates {} { 3 } else { 4 }
}

// The names of the rows that are drawn dim. Every row has to be on the screen, with its whole name,
// and nothing above them may be dim.
pub fn Driver.dimmed(self) -> Text {
  (top, lines) = (@first_row_line(), @lines())
  is_dim = @frame.runs().map(line => line.any(run => run.style.dim))
  expect not is_dim[..top].has(true)

  var names = List<Text>()
  for position, row in @app.visible_rows() {
    expect lines[top + position].contains(row.name)
    if is_dim[top + position] { names.push(row.name) }
  }

  names.join(", ")
}
