// Copies a row, so that a variant of it can be offered.
import ./edits { Refusal, add_child, unused_id }
import ./outline { Id, Name, Node }
import ./rows { Row }

// Returns a new outline, in which the row is followed by a copy of itself and all that's in it.
pub fn duplicate(take root: Node, row: Row) -> Node {
  if row.route.is_empty() { fail Refusal.whole_room }
  var next_id = unused_id(root)
  var variant = renumbered(root.at(row.route), edit next_id)
  variant.name = Name(row.name + " (copy)")

  // A group never has two picks, and the client picked the original.
  if row.role == :option and row.answer == :yes { variant.answer = :open }
  root.change_at(row.parent_route(), parent => add_child(edit parent, row.index() + 1, variant))
  root
}

// The route to the row's copy, once that's made.
pub fn route_of_copy(row: Row) -> List<Int> { copy row.parent_route() + [row.index() + 1] }

fn renumbered(node: Node, edit next_id: Id) -> Node {
  id = next_id
  next_id += 1
  var children = List<Node>()
  for child in node.children { children.push(renumbered(child, edit next_id)) }
  Node { ..node, id, children }
}
