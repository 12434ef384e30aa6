// The designer's changes to the outline. Each function returns a new outline, for the caller to
// propose. An answer is dropped when the question that it answered is gone.
import ./outline { Node }
import ./rows { Row }

pub table Refusal | message: Str {
  whole_room      | "That can't be done to the whole room."
  in_group        | "An option can't be optional. Add one such as “None”, at 0, instead."
  not_a_branch    | "Only a package or a group can be turned into the other."
}

pub fn remove(take root: Node, row: Row) -> Node {
  if row.route.is_empty() { fail Refusal.whole_room }
  root.change_at(row.parent_route(), parent => {
    _ = parent.children.remove(row.index())

    // One option still has to be picked, so those that were ruled out are back on the table.
    if parent.is_all_ruled_out() { reopen_children(edit parent) }
  })

  root
}

fn reopen_children(edit branch: Node) {
  for edit child in branch.children { child.answer = :open }
}

pub fn toggle_extra(take root: Node, row: Row) -> Node {
  if row.route.is_empty() { fail Refusal.whole_room }
  if row.role == :option { fail Refusal.in_group }
  root.change_at(row.route, node => {
    node.is_extra = not node.is_extra
    node.answer = :open
  })

  root
}

// Turns a package into a group, or a group into a package.
pub fn toggle_kind(take root: Node, row: Row) -> Node {
  if row.route.is_empty() { fail Refusal.whole_room }
  if row.kind is :item(_) { fail Refusal.not_a_branch }
  root.change_at(row.route, branch => {
    branch.kind = if branch.kind is :group { :package } else { :group }
    reopen_children(edit branch)
  })

  root
}
