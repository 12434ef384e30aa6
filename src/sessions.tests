// Plays generated sessions through the real keys and screen, and checks what holds of every step.
import ./charges { Rates }
import ./driver { Driver, escape }
import ./edit_model { edited, expect_budget_and_rates, never_asks }
import ./model {
  agreed_nodes, agreed_subtotal, all_nodes, called, completions, node_with_id, parent_of,
  with_charges,
}
import ./money { Price, shown }
import ./outline { Node }
import ./samples { Sketch, sketched }
import ./scheme { Scheme }
import ./steps { Step, Steps, take_step }
import ./warnings { headlines }

// Takes the step as far as its warning, and compares what it has done by then with the model.
pub fn take_checked_step(edit screen: Driver, step: Step) {
  (before, target) = (copy screen.app.scheme(), step.target(screen))
  take_step(edit screen, step)
  after = screen.app.scheme()
  expect screen.app.form is none
  expect_budget_and_rates(step, before, after)
  if never_asks(step.action) {
    expect screen.app.history.held is none
    parent = parent_of(before.root, target.id)
    expect node_with_id(after.root, target.id) == edited(step, target, parent)
  }
}

fn model_agreed(scheme: Scheme) -> Text {
  shown(with_charges(agreed_subtotal(scheme.root), scheme.rates))
}

// Confirms the open warning, which has to have said just which rows it's about, which of them would
// be bought, and what Agreed would be.
pub fn confirm_as_warned(edit screen: Driver) {
  warned = copy screen
  change = warned.app.history.held else panic("a warning is open")
  screen.press("\r")
  (before, after) = (warned.app.scheme(), screen.app.scheme())
  (was, now) = (model_agreed(before), model_agreed(after))
  expect warned.says("Agreed would") == (was != now)
  if was != now { expect warned.says("Agreed would go from {was} to {now}.") }

  (ways, agreed) = (completions(before.root), agreed_nodes(after.root))
  for loss in headlines(change.losses) {
    was_left_out = not ways.any(way => way.bought.has(loss.row.id))
    is_newly_bought = was_left_out and agreed.any(node => node.id == loss.row.id)
    line = warnings.line(loss)
    expect warned.says(line) and line.ends_with(". It would be bought.") == is_newly_bought
    named = node_with_id(before.root, loss.row.id) else panic("it was there")
    expect line.starts_with("“{called(before.root, named)}” ")
  }
}

// As many rows as a sketch and ten additions can make. Copies of copies could outgrow both the
// screen and the model, which lists every completion.
const max_rows = 23

fn is_too_large_a_copy(screen: Driver, step: Step, steps_after: Int) -> Bool {
  step.action == :copy_row
    and all_nodes(screen.app.scheme().root).size + all_nodes(step.target(screen)).size + steps_after
      > max_rows
}

// Calls `check` with the outline before each step, and whether the step's warning was accepted.
pub fn play(
  sketch: Sketch,
  budget: Price?,
  rates: Rates?,
  steps: Steps,
  check: fn(Node, Driver, Bool),
) {
  var screen = Driver(sketched(sketch), budget, (100, 30), rates else Rates {})
  for at, step in steps {
    if is_too_large_a_copy(screen, step, steps.size - at - 1) { continue }
    before = copy screen.app.scheme()
    take_checked_step(edit screen, step)
    is_warned = screen.shows("This undoes a choice")
    expect is_warned == (screen.app.history.held is not none)
    if screen.app.history.held is some(change) {
      expect screen.app.scheme() == before
      expect headlines(change.losses).all(loss => screen.says(warnings.line(loss)))
    }

    if is_warned and step.goes_ahead {
      confirm_as_warned(edit screen)
    } else {
      screen.press(escape)
    }

    expect screen.app.history.held is none
    if is_warned { expect (screen.app.scheme() != before) == step.goes_ahead }
    expect_budget_and_rates(step, before, screen.app.scheme())
    check(before.root, screen, is_warned and step.goes_ahead)
  }
}
