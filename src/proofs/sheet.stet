// The proof that a scheme with no open questions can be completed at only one price.
part of sheet

spec fn is_settled(root: Node) -> Bool {
  every question: Question { not is_open(root, question) }
}

proof fn settled_costs_what_is_agreed(root: Node, outcome: Outcome) {
  claim if is_well_formed(root) and is_settled(root) and completes(root, outcome, none) {
    cost(outcome) == agreed_cents(root, none)
  }

  if is_well_formed(root) and is_settled(root) and completes(root, outcome, none) {
    settled_branch(root, row_at(root, []), outcome)
  }
}

proof fn settled_branch(root: Node, row: Row, outcome: Outcome) {
  require is_well_formed(root) and is_settled(root)
  require is_row_of(root, row) and row.standing != :left_out
  require completes(node_at(root, row.route), outcome, row.discount)
  decreases 40 - row.route.size

  spec node = node_at(root, row.route)
  claim cost(outcome) == agreed_cents(node, row.discount)

  editing(root, row.route)
  if outcome is :all(parts) {
    prove every i in 0..parts.size {
      cost(parts[i]) == agreed_share(node.kind, node.children[i], row.discount)
    } by {
      settled_part(root, row, i)
      if node.children[i].answer != :no {
        settled_branch(root, row_at(root, row.route + [i]), parts[i])
      }
    }
  }

  prove not is_open(root, :which(row))
  if outcome is :one(index, picked) {
    settled_part(root, row, index)
    settled_branch(root, row_at(root, row.route + [index]), picked)
    only_the_pick_counts(node, index, row.discount)
  }
}

proof fn settled_part(root: Node, row: Row, index: Int) {
  require is_well_formed(root) and is_settled(root)
  require is_row_of(root, row) and row.standing != :left_out
  require 0 <= index < node_at(root, row.route).children.size and row.route.size <= 40

  spec node = node_at(root, row.route)
  spec child = row_at(root, row.route + [index])
  claim row.route.size < 40
    and is_row_of(root, child)
    and node_at(root, child.route) == node.children[index]
  claim (child.standing == :left_out) == is_rejected(node, index)
  claim not (node.kind is :package
    and node.children[index].is_extra
    and node.children[index].answer == :open)

  editing(root, row.route)
  one_step_further(root, row.route, index)
  prove not is_open(root, :whether(child))
}

proof fn only_the_pick_counts(group: Node, index: Int, around: Percent?) {
  require group.kind is :group and children_fit(group)
  require 0 <= index < group.children.size and group.children[index].answer == :yes

  claim agreed_cents(group, around)
    == agreed_cents(group.children[index], discount_taken(group, around))
}
