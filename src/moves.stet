// Rearranges the outline. Each function returns a new outline, for the caller to propose.
import ./edits { Place, insert, locate, parent_at, remove }
import ./outline { Node }
import ./refusals { Refusal }
import ./rows { Row }
import ./standings { is_row_of }
import ./well_formed { editing, has_same_ids, is_consistent, is_well_formed, nests_within }

pub fn move(take root: Node, row: Row, place: Place) -> Node {
  proved require is_well_formed(root) and is_row_of(root, row)

  claim if succeeds { is_well_formed(result) and has_same_ids(result, old root) }

  if row.route.is_empty() { fail Refusal.whole_room }
  if place.anchor(root).is_within(row) { fail Refusal.into_itself }
  (destination, index) = locate(root, place)
  if destination == row.parent_route() {
    proof editing(root, destination)
    root.change_at(destination, parent => reorder(edit parent, row.index(), index))
    return root
  }

  proof editing(root, row.route)
  var node = copy root.at(row.route)
  rest = remove(root, row)

  // An extra asks the same question in any package, but an option's answer is about its group.
  stays_extra = row.role == :extra and parent_at(rest, place).kind is :package
  if not stays_extra { node.answer = :open }
  insert(rest, place, node)
}

// Moves a child to just before the one that's now at `to`, or else to the end.
fn reorder(edit parent: Node, from: Int, to: Int) {
  claim parent == Node { ..old parent, children: parent.children }
  claim if is_consistent(old parent) { is_consistent(parent) }
  claim every levels: Int {
    if nests_within(old parent, levels) { nests_within(parent, levels) }
  }

  claim has_same_ids(parent, old parent)

  child = parent.children.remove(from)
  parent.children.insert(if to > from { to - 1 } else { to }, child)
}

pub fn up(root: Node, row: Row) -> Node {
  proved require is_well_formed(root) and is_row_of(root, row)

  move(root, row, :before(sibling(root, row, -1).id))
}

pub fn down(root: Node, row: Row) -> Node {
  proved require is_well_formed(root) and is_row_of(root, row)

  move(root, row, :after(sibling(root, row, 1).id))
}

// Moves the row to the end of the branch above it.
pub fn inward(root: Node, row: Row) -> Node {
  proved require is_well_formed(root) and is_row_of(root, row)

  above = sibling(root, row, -1) catch :no_further { fail Refusal.no_branch_above }
  if above.kind is :item(_) { fail Refusal.no_branch_above }
  move(root, row, :end_of(above.id))
}

// Moves the row out of its branch, to just after that.
pub fn outward(root: Node, row: Row) -> Node {
  proved require is_well_formed(root) and is_row_of(root, row)

  if row.route.size < 2 { fail Refusal.no_further }
  move(root, row, :after(root.at(row.parent_route()).id))
}

fn sibling(root: Node, row: Row, offset: Int) -> read Node {
  if row.route.is_empty() { fail Refusal.whole_room }
  root.at(row.parent_route()).children.get(row.index() + offset) else fail Refusal.no_further
}
