// Rearranges the outline. Each function returns a new outline, for the caller to propose.
import ./edits { Place, Refusal, insert, locate, remove }
import ./outline { Node }
import ./rows { Row }

pub fn move(take root: Node, row: Row, place: Place) -> Node {
  if row.route.is_empty() { fail Refusal.whole_room }
  if place.anchor(root).is_within(row) { fail Refusal.into_itself }
  var node = copy root.at(row.route)
  (destination, _) = locate(root, place)
  if destination == row.parent_route() {
    root.change_at(destination, parent => _ = parent.children.remove(row.index()))
    return insert(root, place, node)
  }

  // An extra asks the same question in any package, but an option's answer is about its group.
  stays_extra = row.role == :extra and root.at(destination).kind is :package
  if not stays_extra { node.answer = :open }
  insert(remove(root, row), place, node)
}

pub fn up(root: Node, row: Row) -> Node { move(root, row, :before(sibling(root, row, -1).id)) }

pub fn down(root: Node, row: Row) -> Node { move(root, row, :after(sibling(root, row, 1).id)) }

// Moves the row to the end of the branch above it.
pub fn inward(root: Node, row: Row) -> Node {
  above = sibling(root, row, -1) catch :no_further { fail Refusal.no_branch_above }
  if above.kind is :item(_) { fail Refusal.no_branch_above }
  move(root, row, :end_of(above.id))
}

// Moves the row out of its branch, to just after that.
pub fn outward(root: Node, row: Row) -> Node {
  if row.route.size < 2 { fail Refusal.no_further }
  move(root, row, :after(root.at(row.parent_route()).id))
}

fn sibling(root: Node, row: Row, offset: Int) -> read Node {
  if row.route.is_empty() { fail Refusal.whole_room }
  root.at(row.parent_route()).children.get(row.index() + offset) else fail Refusal.no_further
}
