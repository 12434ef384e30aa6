// Records the client's answers. Each function returns a new outline, for the caller to propose.
import ./outline { Node }
import ./rows { Row, role_of }

pub table Refusal   | message: Str {
  nothing_to_choose | "That's always included. Choose an option or an extra."
  required          | "That's a required part. Only an option or an extra can be rejected."
  last_option       | "One option has to be picked, and that's the last. Add another first."
  unanswered        | "The client hasn't answered that one."
}

// Says yes to the row, and to each option and extra that it's in.
pub fn choose(take root: Node, row: Row) -> Node {
  if row.standing == :agreed and not row.is_in_chosen { fail Refusal.nothing_to_choose }
  choose_along(edit root, row.route)
  root
}

fn choose_along(edit node: Node, route: [Int]) {
  [step, ..] = route else return
  if node.kind is :group {
    for edit option in node.children {
      if option.answer == :yes { option.answer = :open }
    }
  }

  if role_of(node.children[step], node.kind) != :part { node.children[step].answer = :yes }
  choose_along(edit node.children[step], route[1..])
}

// Turns down an extra, or rules out an option. The answers inside it are kept, in case it's back.
pub fn reject(take root: Node, row: Row) -> Node {
  if row.role == :part { fail Refusal.required }
  root.change_at(row.route, node => node.answer = :no)
  if root.at(row.parent_route()).is_all_ruled_out() { fail Refusal.last_option }
  root
}

pub fn reopen(take root: Node, row: Row) -> Node {
  if row.answer == :open { fail Refusal.unanswered }
  root.change_at(row.route, node => node.answer = :open)
  root
}
