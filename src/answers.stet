// Records the client's answers. Each function returns a new outline, for the caller to propose.
import ./outcomes { is_route }
import ./outline { Node, node_at }
import ./refusals { Refusal }
import ./rows { Row, role_of, row_in_parent, child_at }
import ./standings { is_agreed, is_row_of }
import ./well_formed {
  answering, editing, has_same_ids, is_consistent, is_well_formed, nests_within,
}

// Says yes to the row, and to each option and extra that it's in.
pub fn choose(take root: Node, row: Row) -> Node {
  proved require is_well_formed(root) and is_row_of(root, row)

  claim fails == (row.standing == :agreed and not row.is_in_chosen)
  claim if succeeds { is_well_formed(result) and is_agreed(result, row.route) }

  if row.standing == :agreed and not row.is_in_chosen { fail Refusal.nothing_to_choose }
  choose_along(edit root, row.route)
  root
}

fn choose_along(edit node: Node, route: [Int]) {
  proved require is_consistent(node) and is_route(node, route)

  claim node == Node { ..old node, children: node.children }
  claim is_consistent(node) and is_agreed(node, route) and has_same_ids(node, old node)
  claim every levels: Int { nests_within(node, levels) == nests_within(old node, levels) }

  [step, ..] = route else return
  if node.kind is :group {
    for edit option in node.children {
      if option.answer == :yes { option.answer = :open }
    }
  }

  if role_of(node.children[step], node.kind) != :part { node.children[step].answer = :yes }
  choose_along(edit node.children[step], route[1..])
}

// Turns down an extra, or rules out an option. The answers inside it are kept, in case it's back.
pub fn reject(take root: Node, row: Row) -> Node {
  proved require is_well_formed(root) and is_row_of(root, row)

  claim if succeeds {
    is_well_formed(result) and node_at(result, row.route).answer == :no
  }

  // It's refused only for a required part, or the last option that's left.
  claim fails == (row.role == :part or (row.role == :option and is_last_left(old root, row)))

  if row.role == :part { fail Refusal.required }
  proof row_in_parent(root, row)
  proof editing(root, row.parent_route())
  root.change_at(row.parent_route(), parent => {
    proof answering(parent, row.index(), parent.children[row.index()].is_extra, :no)
    parent.children[row.index()].answer = :no
  })

  if root.at(row.parent_route()).is_all_ruled_out() { fail Refusal.last_option }
  proof child_at(root, row.route)
  root
}

spec fn is_last_left(root: Node, row: Row) -> Bool {
  require row.route.size > 0

  every index, option in node_at(root, row.parent_route()).children {
    index == row.index() or option.answer == :no
  }
}

pub fn reopen(take root: Node, row: Row) -> Node {
  proved require is_well_formed(root) and is_row_of(root, row)

  claim fails == (row.answer == :open)
  claim if succeeds {
    is_well_formed(result) and node_at(result, row.route).answer == :open
  }

  if row.answer == :open { fail Refusal.unanswered }
  proof row_in_parent(root, row)
  proof editing(root, row.parent_route())
  root.change_at(row.parent_route(), parent => {
    proof answering(parent, row.index(), parent.children[row.index()].is_extra, :open)
    parent.children[row.index()].answer = :open
  })

  proof child_at(root, row.route)
  root
}
