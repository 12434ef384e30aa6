// The designer's changes to the outline. Each function returns a new outline, for the caller to
// propose. An answer is dropped when the question that it answered is gone.
import ./costs { Lot, Percent }
import ./outcomes { is_route }
import ./outline { Id, Name, Node, node_at, replaced }
import ./refusals { Refusal }
import ./rows { Row, row_in_parent, row_with_id }
import ./scheme { max_nesting }
import ./standings { is_row_of }
import ./well_formed {
  answering, editing, has_same_ids, id_count, is_consistent, is_well_formed, nests_within,
}

pub type Place = before(Id) | after(Id) | end_of(Id)

// The row that a place is beside, or at the end of.
pub fn Place.anchor(self, root: Node) -> Row {
  row_with_id(root, match self {
    :before(id) | :after(id) | :end_of(id) => id
  })
}

// The route to the branch that a place is in, and the place's index there.
pub fn locate(root: Node, place: Place) -> (List<Int>, Int) {
  claim is_route(root, result.0) and 0 <= result.1 <= node_at(root, result.0).children.size

  row = place.anchor(root)
  proof row_in_parent(root, row)
  match place {
    :before(_) => (copy row.parent_route(), row.index())
    :after(_) => (copy row.parent_route(), row.index() + 1)
    :end_of(_) => (row.route, root.at(row.route).children.size)
  }
}

pub fn parent_at(root: Node, place: Place) -> read Node { root.at(locate(root, place).0) }

pub fn unused_id(root: Node) -> Id {
  claim id_count(root, result) == 0

  highest_id(root) + 1
}

fn highest_id(node: Node) -> Id {
  claim every id: Id {
    if id > result { id_count(node, id) == 0 }
  }

  var highest = node.id
  for child in node.children { highest = max(highest, highest_id(child)) }
  highest
}

fn height(node: Node) -> Int {
  claim every levels: Int { nests_within(node, levels) == (levels >= result - 1) }

  var below = 0
  for child in node.children { below = max(below, height(child)) }
  below + 1
}

pub fn insert(take root: Node, place: Place, node: Node) -> Node {
  proved require is_well_formed(root) and is_consistent(node)
  proved require every id: Id { id_count(root, id) + id_count(node, id) <= 1 }
  proved require node.answer == :open or (node.is_extra and parent_at(root, place).kind is :package)

  claim if succeeds { is_well_formed(result) }
  claim if succeeds {
    every id: Id {
      id_count(result, id) == id_count(old root, id) + id_count(node, id)
    }
  }

  (route, index) = locate(root, place)
  if root.at(route).kind is :item(_) { fail Refusal.into_item }
  if route.size + height(node) > max_nesting { fail Refusal.too_deep }
  proof editing(root, route)
  root.change_at(route, parent => add_child(edit parent, index, node))
  root
}

pub fn add_child(edit parent: Node, index: Int, child: Node) {
  proved require is_consistent(parent) and is_consistent(child) and parent.kind is not :item(_)
  proved require child.answer == :open
    or (child.is_extra and parent.kind is :package)
    or (child.answer == :no and parent.kind is :group and parent.children.size > 0)

  claim parent == Node { ..old parent, children: parent.children } and is_consistent(parent)
  claim every levels: Int {
    nests_within(parent, levels)
      == (nests_within(old parent, levels) and nests_within(child, levels - 1))
  }

  claim every id: Id {
    id_count(parent, id) == id_count(old parent, id) + id_count(child, id)
  }

  parent.children.insert(index, child)
}

pub fn remove(take root: Node, row: Row) -> Node {
  proved require is_well_formed(root) and is_row_of(root, row)

  claim fails == row.route.is_empty()
  claim if succeeds { is_well_formed(result) }

  // Just that branch goes.
  spec branch = node_at(old root, row.route)
  claim if succeeds {
    every id: Id {
      id_count(result, id) == id_count(old root, id) - id_count(branch, id)
    }
  }

  if row.route.is_empty() { fail Refusal.whole_room }
  proof row_in_parent(root, row)
  proof editing(root, row.parent_route())
  root.change_at(row.parent_route(), parent => remove_child(edit parent, row.index()))
  root
}

fn remove_child(edit parent: Node, index: Int) {
  proved require is_consistent(parent) and 0 <= index < parent.children.size

  claim parent == Node { ..old parent, children: parent.children } and is_consistent(parent)
  claim every levels: Int {
    if nests_within(old parent, levels) { nests_within(parent, levels) }
  }

  claim every id: Id {
    id_count(parent, id) == id_count(old parent, id) - id_count((old parent).children[index], id)
  }

  _ = parent.children.remove(index)

  // One option still has to be picked, so those that were ruled out are back on the table.
  if parent.is_all_ruled_out() { reopen_children(edit parent) }
}

fn reopen_children(edit branch: Node) {
  claim branch == Node { ..old branch, children: branch.children }
  claim branch.children.size == old branch.children.size
  claim every child in branch.children { child.answer == :open }
  claim if every child in old branch.children { is_consistent(child) } {
    every child in branch.children { is_consistent(child) }
  }

  claim every levels: Int {
    nests_within(branch, levels) == nests_within(old branch, levels)
  }

  claim has_same_ids(branch, old branch)

  for edit child in branch.children { child.answer = :open }
}

// Unless it's the revised row, the row at `other` keeps its name, price, quantity and own discount.
// So revising a copy never changes its original, nor the other way round, wherever they now are.
spec fn is_spared(before: Node, after: Node, revised: [Int], other: [Int]) -> Bool {
  (was, now) = (node_at(before, other), node_at(after, other))
  other == revised or not is_route(before, other) or now == Node { ..was, children: now.children }
}

proof fn revising(root: Node, route: [Int], revised: Node, other: [Int]) {
  require is_route(root, route) and revised.children == node_at(root, route).children

  claim is_spared(root, replaced(root, route, revised), route, other)

  if route.size > 0 and other.size > 0 and route[0] == other[0] {
    revising(root.children[route[0]], route[1..], revised, other[1..])
  }
}

// Only an item is given a price and a quantity.
pub fn revise(take root: Node, row: Row, name: Name, lot: Lot?) -> Node {
  proved require is_well_formed(root) and is_row_of(root, row)

  claim is_well_formed(result) and has_same_ids(result, old root)
  claim every other: List<Int> { is_spared(old root, result, row.route, other) } by {
    revising(old root, row.route, node_at(result, row.route), other)
  }

  proof editing(root, row.route)
  root.change_at(row.route, node => {
    node.name = name
    if node.kind is :item(_) and lot is some(revised) { node.kind = :item(revised) }
  })

  root
}

pub fn set_discount(take root: Node, row: Row, discount: Percent?) -> Node {
  proved require is_well_formed(root) and is_row_of(root, row)

  claim is_well_formed(result) and has_same_ids(result, old root)
  claim every other: List<Int> { is_spared(old root, result, row.route, other) } by {
    revising(old root, row.route, node_at(result, row.route), other)
  }

  claim result == replaced(old root, row.route, Node { ..node_at(old root, row.route), discount })

  proof editing(root, row.route)
  root.change_at(row.route, node => node.discount = discount)
  root
}

pub fn toggle_extra(take root: Node, row: Row) -> Node {
  proved require is_well_formed(root) and is_row_of(root, row)

  claim fails == (row.route.is_empty() or row.role == :option)
  claim if succeeds { is_well_formed(result) and has_same_ids(result, old root) }

  if row.route.is_empty() { fail Refusal.whole_room }
  if row.role == :option { fail Refusal.in_group }
  proof row_in_parent(root, row)
  proof editing(root, row.parent_route())
  root.change_at(row.parent_route(), parent => {
    proof answering(parent, row.index(), row.role == :part, :open)
    edit node = parent.children[row.index()]
    node.is_extra = not node.is_extra
    node.answer = :open
  })

  root
}

// Turns a package into a group, or a group into a package.
pub fn toggle_kind(take root: Node, row: Row) -> Node {
  proved require is_well_formed(root) and is_row_of(root, row)

  claim fails == (row.route.is_empty() or row.kind is :item(_))
  claim if succeeds { is_well_formed(result) and has_same_ids(result, old root) }

  if row.route.is_empty() { fail Refusal.whole_room }
  if row.kind is :item(_) { fail Refusal.not_a_branch }
  proof editing(root, row.route)
  root.change_at(row.route, branch => {
    branch.kind = if branch.kind is :group { :package } else { :group }
    reopen_children(edit branch)
  })

  root
}
