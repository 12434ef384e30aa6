// Copies a row, so that a variant of it can be offered.
part proofs/copies

import ./costs { Percent }
import ./edits { add_child, unused_id }
import ./outcomes {
  Outcome, completes, discount_at, discount_taken, is_route, may_pick, settles_part,
}
import ./outline { Id, Name, Node, node_at, replaced }
import ./pricing { Extreme, price_at }
import ./refusals { Refusal }
import ./rows { Row, one_step_further, row_in_parent }
import ./standings { is_row_of }
import ./well_formed { editing, id_count, is_consistent, is_well_formed, nests_within }

// The branches are the same throughout, except for ids, and the names and answers of their top
// rows.
spec fn is_like(a: Node, b: Node) -> Bool {
  a.kind == b.kind
    and a.discount == b.discount
    and a.is_extra == b.is_extra
    and a.children.size == b.children.size
    and every i in 0..a.children.size {
      a.children[i].name == b.children[i].name
        and a.children[i].answer == b.children[i].answer
        and is_like(a.children[i], b.children[i])
    }
}

// Returns a new outline, in which the row is followed by a copy of itself and all that's in it.
pub fn duplicate(take root: Node, row: Row) -> Node {
  proved require is_well_formed(root) and is_row_of(root, row)

  claim fails == row.route.is_empty()
  claim if succeeds { is_well_formed(result) }

  // The copy is just after the original, and nothing else changes.
  claim if succeeds {
    (route, index) = (row.parent_route(), row.index())
    (before, after) = (node_at(old root, route), node_at(result, route))
    result == replaced(old root, route, Node { ..before, children: after.children })
      and after.children.get(index + 1) is some(variant)
      and after.children == before.children[..index + 1] + [variant] + before.children[index + 1..]
      and variant.name == row.name + " (copy)"
      and is_like(variant, before.children[index])
      and variant.answer
        == if before.kind is :group and row.answer == :yes { :open } else { row.answer }
  }

  if row.route.is_empty() { fail Refusal.whole_room }
  proof row_in_parent(root, row)
  proof editing(root, row.parent_route())
  var next_id = unused_id(root)
  var variant = renumbered(root.at(row.route), edit next_id)
  variant.name = Name(row.name + " (copy)")

  // A group never has two picks, and the client picked the original.
  if row.role == :option and row.answer == :yes { variant.answer = :open }
  proof like_is_well_formed(variant, node_at(root, row.route), 40 - row.route.size)
  root.change_at(row.parent_route(), parent => add_child(edit parent, row.index() + 1, variant))
  root
}

// The route to the row's copy, once that's made.
pub fn route_of_copy(row: Row) -> List<Int> { copy row.parent_route() + [row.index() + 1] }

fn renumbered(node: Node, edit next_id: Id) -> Node {
  claim is_like(result, node) and result.name == node.name and result.answer == node.answer
  claim next_id > old next_id
  claim every id: Id {
    id_count(result, id) == if old next_id <= id < next_id { 1 } else { 0 }
  }

  id = next_id
  next_id += 1
  var children = List<Node>()
  for child in node.children { children.push(renumbered(child, edit next_id)) }
  Node { ..node, id, children }
}

// A new copy has the figures that its original had, and the original still has them.
pub proof fn copy_costs_the_same(root: Node, row: Row, extreme: Extreme) {
  require is_well_formed(root) and is_row_of(root, row) and row.route.size > 0

  claim if duplicate(root, row) returns after {
    if price_at(root, row.route, extreme) returns figure {
      (if price_at(after, route_of_copy(row), extreme) returns copied { copied == figure })
        and (if price_at(after, row.route, extreme) returns kept { kept == figure })
    }
  }

  if duplicate(root, row) returns after {
    (route, index) = (row.parent_route(), row.index())
    row_in_parent(root, row)
    editing(root, route)
    same_discount(root, route, node_at(after, route), none)
    one_step_further(root, route, index)
    one_step_further(after, route, index)
    one_step_further(after, route, index + 1)
    prove route + [index] == row.route
    prove after == replaced(root, route, node_at(after, route))
    prove node_at(after, route).children[index] == node_at(root, row.route)
    prove discount_at(after, row.route, none) == discount_at(root, row.route, none)
    like_figures(after, route_of_copy(row), root, row.route, extreme)
  }
}
