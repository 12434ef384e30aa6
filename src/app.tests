// Plays generated sessions through the real keys and screen, and checks the rules after each step.
import ./driver { Driver, down, escape }
import ./model { all_nodes, completions }
import ./money { Money, Price }
import ./samples { Sketch, SmallAmount, sketched }
import ./scheme_file

table Action   | keys: Str {
  choose       | "y"
  reject       | "n"
  reopen       | "c"
  remove       | "d"
  toggle_extra | "o"
  toggle_kind  | "t"
  move_up      | "K"
  move_down    | "J"
  move_in      | ">"
  move_out     | "<"
  carry        | "m"
  undo         | "u"
  fold         | "\x1b[D"
  unfold       | "\x1b[C"
  add_item     | "aNew\r3\r"
  add_package  | "pNew\r"
  add_group    | "gNew\r"
}

data Step { row: u8, action: Action, destination: u8, goes_ahead: Bool }
type Steps = List<Step> where it.size <= 10

fn go_to_row(edit screen: Driver, row: u8) {
  screen.press("\x1b[H" + down.repeat(Int(row) % screen.app.visible_rows().size))
}

// Calls `check` with the outline before each step, and whether the step's warning was accepted.
fn play(sketch: Sketch, budget: Price?, steps: Steps, check: fn(Node, Driver, Bool)) {
  var screen = Driver(sketched(sketch), budget, (100, 30))
  for step in steps {
    before = copy screen.app.scheme().root
    go_to_row(edit screen, step.row)
    screen.press(step.action.keys)
    if screen.app.carried is not none {
      go_to_row(edit screen, step.destination)
      screen.press("m")
    }

    is_warned = screen.shows("This undoes a choice")
    if is_warned { expect screen.app.scheme().root == before }
    screen.press(if is_warned and step.goes_ahead { "\r" } else { escape })
    check(before, screen, is_warned and step.goes_ahead)
  }
}

test "no choice is undone without a warning" (sketch: Sketch, steps: Steps) {
  play(sketch, none, steps, (before, screen, was_warned) => {
    if was_warned { return }
    after = screen.app.scheme().root
    (ways_before, ways_after) = (completions(before), completions(after))
    for node in all_nodes(before) {
      now = all_nodes(after).first_where(later => later.id == node.id)
      if node.answer == :yes { expect now?.answer == :yes }
      if node.answer == :no { expect now is none or now?.answer == :no }
      if not ways_before.any(way => way.bought.has(node.id)) {
        expect not ways_after.any(way => way.bought.has(node.id))
      }

      if node.answer == :yes {
        for inner in all_nodes(node) {
          if ways_before.all(way => way.bought.has(inner.id)) and is_settled(before, inner.id) {
            expect ways_after.all(way => way.bought.has(inner.id))
          }
        }
      }
    }
  })
}

// Whether each option on the way to this node was picked, and isn't merely the only one left.
fn is_settled(root: Node, id: Id) -> Bool {
  all_nodes(root).all(node => {
    node.kind is not :group
      or node.children.all(
        option => option.answer == :yes or not all_nodes(option).any(inner => inner.id == id)
      )
  })
}

test "a row is drawn dim exactly when every completion with it is over budget" (
  sketch: Sketch,
  budget: SmallAmount,
  steps: Steps,
) {
  limit = Price(Money(2 * budget))
  play(sketch, limit, steps, (_, screen, _) => {
    root = screen.app.scheme().root
    lines = screen.frame.runs()[3..]
    for position, row in screen.app.visible_rows() {
      name =
        lines[position].first_where(run => run.text.contains(row.name)) else panic("it's drawn")
      expect name.style.dim == completions(root, row.id).all(way => way.total > limit)
    }
  })
}

test "the outline stays well formed, and can be saved and opened" (sketch: Sketch, steps: Steps) {
  play(sketch, none, steps, (_, screen, _) => {
    ids = all_nodes(screen.app.scheme().root).map(node => node.id)
    expect Set.of(ids).size == ids.size
    written = scheme_file.encode(screen.app.scheme())
    expect scheme_file.encode(scheme_file.decode(written)) == written
  })
}

test "any keys and clicks leave the cursor on a visible row" (sketch: Sketch, choices: List<u8>) {
  var screen = Driver(sketched(sketch), 9)
  for choice in choices.first_items(60) {
    events = screen.session.active_events()
    screen.session.send_event(events[choice % events.size])
    screen.render()
    expect screen.app.visible_rows().any(row => row.id == screen.app.cursor)
  }
}
