import ./outline { Id, Node }
import ./samples { chosen, extra, group, item, package, rejected }
import ./warnings { headlines }

fn with_id(id: Id, node: Node) -> Node { Node { ..node, id } }

// The same nodes can be put into two outlines, as their ids don't depend on their places.
fn sofa() -> Node { with_id(1, item("Sofa", 1000)) }
fn lamp() -> Node { with_id(2, item("Lamp", 150)) }
fn set(parts: [Node]) -> Node { with_id(3, extra(package("Set", parts))) }
fn seating(options: [Node]) -> Node { with_id(4, group("Seating", options)) }
fn plan(parts: [Node]) -> Scheme { Scheme { root: package("Room", parts) } }

fn warning(before: [Node], after: [Node]) -> Text {
  var history = History(plan(before))
  history.propose(plan(after))
  change = history.held else return ""
  expect history.current.value == plan(before)
  headlines(change.losses).map(loss => warnings.line(loss)).join(" ")
}

test "removing a pick, or taking it out of its group, is held" {
  before = [seating([chosen(sofa())])]
  expect warning(before, []) == "“Sofa” was chosen, and would be removed."
  expect warning(before, [seating([]), sofa()])
    == "“Sofa” would no longer be the client's choice. It would still be bought."
}

test "putting a choice where it doesn't count is held" {
  wanted = chosen(extra(lamp()))
  expected = "“Lamp” was chosen, and would no longer count."
  expect warning([wanted, rejected(set([]))], [rejected(set([wanted]))]) == expected
  expect warning([wanted, set([])], [set([wanted])]) == expected
  expect warning([chosen(set([lamp()]))], [chosen(set([])), extra(lamp())]) == expected
}

test "taking a part out of a choice is held, though it's still bought" {
  expect warning([chosen(set([lamp()]))], [chosen(set([])), lamp()])
    == "“Lamp” would still be bought, but no longer be part of the client's choice."
}

test "bringing back what was left out is held" {
  expected = "“Lamp” was left out, and would be back in play. It would be bought."
  expect warning([rejected(set([lamp()]))], [rejected(set([])), lamp()]) == expected
  expect warning([seating([chosen(sofa()), lamp()])], [seating([chosen(sofa())]), lamp()])
    == expected
  expect warning([rejected(set([lamp()]))], [rejected(set([])), extra(lamp())])
    == "“Lamp” was left out, and would be back in play."
}

test "a branch is named without all that's in it" {
  expect warning([chosen(set([sofa(), lamp()]))], []) == "“Set” was chosen, and would be removed."
}

test "a change that leaves the client's choices alone isn't held" {
  expect warning([seating([chosen(sofa()), lamp()])], [seating([lamp(), chosen(sofa())])]) == ""
  expect warning([rejected(set([lamp()]))], []) == ""
  expect warning([sofa(), rejected(set([]))], [rejected(set([sofa()]))]) == ""
}

test "a held change happens only if it's confirmed, and undo is held in the same way" {
  (open, wanted) = (plan([set([])]), plan([chosen(set([]))]))
  var history = History(open)
  history.propose(wanted)
  expect history.undo() and history.current.value == wanted
  history.cancel()
  history.confirm()
  expect history.current.value == wanted

  expect history.undo()
  history.confirm()
  expect history.current.value == open and not history.undo()
}
