// What holds of the scheme and the cursor after any step.
import ./driver { Driver }
import ./edit_model { expect_outline }
import ./model { all_nodes }
import ./samples { Sketch, sketched, small_room }
import ./scheme_file
import ./sessions { play, take_checked_step }
import ./steps { Action, Step, Steps }

// The outline after a step on one of its rows, with any warning accepted.
fn after_step(before: Node, step: Step) -> Node {
  var screen = Driver(before)
  take_checked_step(edit screen, step)
  if screen.app.history.held is not none { screen.press("\r") }
  screen.app.scheme().root
}

fn try_every_action_on_every_row(before: Node, drawn: Step) {
  for row, target in all_nodes(before) {
    for action in Action.all {
      step = Step { ..drawn, row: u8(row), action }
      expect_outline(step, target, before, after_step(before, step))
    }
  }
}

test "a step does what was asked, and changes nothing else" (sketch: Sketch, drawn: Step) {
  set_time_limit(120s)
  try_every_action_on_every_row(sketched(sketch), drawn)
}

// Few generated outlines are this deep.
test "a step does what was asked in the small room" {
  try_every_action_on_every_row(small_room(), Step {
    row: 0,
    action: :choose,
    amount: 5,
    has_cents: true,
    folds_while_carrying: false,
    destination: 5,
    goes_ahead: true,
  })
}

test "the outline stays well formed, and can be saved and opened" (sketch: Sketch, steps: Steps) {
  play(sketch, none, none, steps, (_, screen, _) => {
    ids = all_nodes(screen.app.scheme().root).map(node => node.id)
    expect Set.of(ids).size == ids.size
    written = scheme_file.encode(screen.app.scheme())
    expect scheme_file.encode(scheme_file.decode(written)) == written
  })
}

test "any keys and clicks leave the cursor on a visible row" (sketch: Sketch, choices: List<u8>) {
  var screen = Driver(sketched(sketch), 9)
  for choice in choices.first_items(60) {
    events = screen.session.active_events()
    screen.session.send_event(events[choice % events.size])
    screen.render()
    expect screen.app.visible_rows().any(row => row.id == screen.app.cursor)
  }
}
