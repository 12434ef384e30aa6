// In generated sessions, a warning comes before any choice is undone, and names it.
import ./driver { Driver }
import ./model { all_nodes, called, chosen_items, completions, is_settled, node_with_id }
import ./outline { Node }
import ./samples { Sketch, chosen, extra, group, item, package, room, sketched, with_namesakes }
import ./sessions { confirm_as_warned, play, take_checked_step }
import ./steps { Action, Step, Steps }

test "no choice is undone without a warning" (sketch: Sketch, steps: Steps) {
  play(sketch, none, none, steps, (before, screen, was_warned) => {
    if was_warned { return }
    after = screen.app.scheme().root
    (ways_before, ways_after) = (completions(before), completions(after))
    for node in all_nodes(before) {
      now = node_with_id(after, node.id)
      if node.answer == :yes { expect now?.answer == :yes }
      if node.answer == :no { expect now is none or now?.answer == :no }
      if not ways_before.any(way => way.bought.has(node.id)) {
        expect not ways_after.any(way => way.bought.has(node.id))
      }

      if node.answer == :yes {
        for inner in all_nodes(node) {
          if ways_before.all(way => way.bought.has(inner.id)) and is_settled(before, inner.id) {
            expect ways_after.all(way => way.bought.has(inner.id))
          }
        }
      }
    }
  })
}

// Takes the step and accepts its warning, which has to name each item that stops being chosen, or a
// branch that it's in. Any later step could take such an item off the sheet without asking.
fn expect_chosen_or_named(edit screen: Driver, step: Step) {
  before = copy screen.app.scheme().root
  take_checked_step(edit screen, step)
  var named = List<Node>()
  if screen.app.history.held is not none {
    named = all_nodes(before).filter(node => screen.says("“{called(before, node)}”"))
    confirm_as_warned(edit screen)
  }

  still_chosen = chosen_items(screen.app.scheme().root).map(node => node.id)
  for node in chosen_items(before) {
    expect still_chosen.has(node.id)
      or named.any(branch => node_with_id(branch, node.id) is not none)
  }
}

fn follow_chosen_items(root: Node, destination: u8) {
  for row in 0..all_nodes(root).size {
    for action in Action.all {
      step = Step {
        row: u8(row),
        action,
        amount: 5,
        has_cents: false,
        folds_while_carrying: false,
        destination,
        goes_ahead: true,
      }

      var screen = Driver(root, none, (80, 40))
      expect_chosen_or_named(edit screen, step)
      expect_chosen_or_named(edit screen, Step { ..step, action: :undo })
    }
  }
}

test "no step, and no undoing of it, ends an item's being chosen unless the warning names it" (
  sketch: Sketch,
  destination: u8,
) {
  set_time_limit(120s)
  follow_chosen_items(sketched(sketch), destination)
}

// Few generated outlines have this much inside what's chosen.
test "chosen items stay chosen, or are named, in nested packages" {
  cushions = package("Cushions", [item("Bolster", 3), chosen(extra(item("Throw", 4)))])
  root = room([
    item("Paint", 1),
    group("Seating", [item("Bench", 2), chosen(package("Set", [item("Sofa", 9), cushions]))]),
    chosen(extra(package("Corner", [item("Lamp", 5)]))),
  ])
  follow_chosen_items(root, u8(each(0, 4, 9)))
}

test "every warning tells rows with one name apart" (sketch: Sketch, names: List<u8>, drawn: Step) {
  root = with_namesakes(sketched(sketch), names)
  for row in 0..all_nodes(root).size {
    for action in [Action.choose, :reopen, :remove, :toggle_kind, :move_out, drawn.action] {
      var screen = Driver(root, none, (80, 40))
      expect_chosen_or_named(edit screen, Step { ..drawn, row: u8(row), action })
    }
  }
}
