// The designer's changes to the outline. Each function returns a new outline, for the caller to
// propose. An answer is dropped when the question that it answered is gone.
import ./money { Price }
import ./outline { Id, Name, Node }
import ./rows { Row, row_with_id, rows_of }
import ./scheme { max_nesting }

pub table Refusal | message: Str {
  whole_room      | "That can't be done to the whole room."
  too_deep        | "That would nest the outline more than 40 levels deep."
  in_group        | "An option can't be optional. Add one such as “None”, at 0, instead."
  not_a_branch    | "Only a package or a group can be turned into the other."
  into_itself     | "It can't go after or inside itself."
  no_further      | "It can go no further that way."
  no_branch_above | "There's no package or group just above it to go into."
}

pub type Place = before(Id) | after(Id) | end_of(Id)

// The row that a place is beside, or at the end of.
pub fn Place.anchor(self, root: Node) -> Row {
  row_with_id(root, match self {
    :before(id) | :after(id) | :end_of(id) => id
  })
}

// The route to the branch that a place is in, and the place's index there.
pub fn locate(root: Node, place: Place) -> (List<Int>, Int) {
  row = place.anchor(root)
  match place {
    :before(_) => (copy row.parent_route(), row.index())
    :after(_) => (copy row.parent_route(), row.index() + 1)
    :end_of(_) => (row.route, root.at(row.route).children.size)
  }
}

pub fn parent_at(root: Node, place: Place) -> read Node { root.at(locate(root, place).0) }

pub fn unused_id(root: Node) -> Id {
  (rows_of(root).map(row => row.id).max() else panic("the root is a row")) + 1
}

fn height(node: Node) -> Int { 1 + (node.children.map(child => height(child)).max() else 0) }

pub fn insert(take root: Node, place: Place, node: Node) -> Node {
  (route, index) = locate(root, place)
  if route.size + height(node) > max_nesting { fail Refusal.too_deep }
  root.change_at(route, parent => parent.children.insert(index, node))
  root
}

pub fn remove(take root: Node, row: Row) -> Node {
  if row.route.is_empty() { fail Refusal.whole_room }
  root.change_at(row.parent_route(), parent => {
    _ = parent.children.remove(row.index())

    // One option still has to be picked, so those that were ruled out are back on the table.
    if parent.is_all_ruled_out() { reopen_children(edit parent) }
  })

  root
}

fn reopen_children(edit branch: Node) {
  for edit child in branch.children { child.answer = :open }
}

// Only an item is given a price.
pub fn revise(take root: Node, row: Row, name: Name, price: Price?) -> Node {
  root.change_at(row.route, node => {
    node.name = name
    if price is some(amount) { node.kind = :item(amount) }
  })

  root
}

pub fn toggle_extra(take root: Node, row: Row) -> Node {
  if row.route.is_empty() { fail Refusal.whole_room }
  if row.role == :option { fail Refusal.in_group }
  root.change_at(row.route, node => {
    node.is_extra = not node.is_extra
    node.answer = :open
  })

  root
}

// Turns a package into a group, or a group into a package.
pub fn toggle_kind(take root: Node, row: Row) -> Node {
  if row.route.is_empty() { fail Refusal.whole_room }
  if row.kind is :item(_) { fail Refusal.not_a_branch }
  root.change_at(row.route, branch => {
    branch.kind = if branch.kind is :group { :package } else { :group }
    reopen_children(edit branch)
  })

  root
}
