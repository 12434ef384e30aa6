// Where each node stands with the client, read straight off the outline. The claims about rows are
// stated in these terms, which call none of the code that lists them.
import ./costs { Percent }
import ./outcomes {
  Outcome, completes, completes_with, discount_at, discount_taken, is_route, may_leave_out,
  may_pick,
}
import ./outline { Node, node_at }
import ./rows { Role, Row }

// The client said no to it, or picked another option of its group.
pub spec fn is_rejected(parent: Node, index: Int) -> Bool {
  require 0 <= index < parent.children.size

  parent.children[index].answer == :no or (parent.kind is :group and not may_pick(parent, index))
}

// The node at the end of the route was rejected, or is inside one that was.
pub spec fn is_left_out(node: Node, route: [Int]) -> Bool {
  if route.size == 0 or not 0 <= route[0] < node.children.size { return false }
  is_rejected(node, route[0]) or is_left_out(node.children[route[0]], route[1..])
}

// Every node on the route was chosen, or is a required part.
pub spec fn is_agreed(node: Node, route: [Int]) -> Bool {
  if route.size == 0 or not 0 <= route[0] < node.children.size { return true }
  child = node.children[route[0]]
  (child.answer == :yes or (node.kind is :package and not may_leave_out(child)))
    and is_agreed(child, route[1..])
}

// Some node on the route was chosen.
pub spec fn is_in_chosen(node: Node, route: [Int]) -> Bool {
  if route.size == 0 or not 0 <= route[0] < node.children.size { return false }
  node.children[route[0]].answer == :yes or is_in_chosen(node.children[route[0]], route[1..])
}

pub spec fn role_at(root: Node, route: [Int]) -> Role {
  if route.size == 0 { return :part }
  if node_at(root, route[..route.size - 1]).kind is :group { return :option }
  if node_at(root, route).is_extra { :extra } else { :part }
}

// The row's route leads to a node of the outline, and all that the row says about that is true.
pub spec fn is_row_of(root: Node, row: Row) -> Bool {
  opaque

  node = node_at(root, row.route)
  is_route(root, row.route)
    and row.id == node.id
    and row.name == node.name
    and row.kind == node.kind
    and row.answer == node.answer
    and row.discount == discount_at(root, row.route, none)
    and row.role == role_at(root, row.route)
    and (row.standing == :left_out) == is_left_out(root, row.route)
    and (row.standing == :agreed) == is_agreed(root, row.route)
    and row.is_in_chosen == is_in_chosen(root, row.route)
}

pub spec fn row_at(root: Node, route: List<Int>) -> Row {
  node = node_at(root, route)
  Row {
    id: node.id,
    name: node.name,
    kind: node.kind,
    answer: node.answer,
    discount: discount_at(root, route, none),
    route,
    role: role_at(root, route),
    standing: if is_left_out(root, route) {
      :left_out
    } else if is_agreed(root, route) {
      :agreed
    } else {
      :undecided
    },
    is_in_chosen: is_in_chosen(root, route),
  }
}

// So a claim about every row of an outline leaves none of its nodes out.
pub proof fn every_node_has_a_row(root: Node, route: List<Int>) {
  claim if is_route(root, route) { is_row_of(root, row_at(root, route)) }
}

// The outcome buys the node at the end of the route.
pub spec fn includes(outcome: Outcome, route: [Int]) -> Bool {
  if route.size == 0 { return outcome is not :left_out }
  match outcome {
    :all(parts) => 0 <= route[0] < parts.size and includes(parts[route[0]], route[1..])
    :one(index, picked) => index == route[0] and includes(picked, route[1..])
    :left_out | :bought(_) => false
  }
}

// No way of completing the scheme buys something that's left out. For anything else, completing the
// scheme "with it" means just that: it's bought, and all of the client's answers stand.
pub proof fn left_out_is_never_bought(
  root: Node,
  route: [Int],
  outcome: Outcome,
  around: Percent?,
) {
  claim if is_route(root, route) {
    (completes(root, outcome, around) and includes(outcome, route))
      == (not is_left_out(root, route) and completes_with(root, route, outcome, around))
  }

  if route.size == 0 or not is_route(root, route) { return }
  (step, taken) = (route[0], discount_taken(root, around))
  if outcome is :all(parts) and step < parts.size {
    left_out_is_never_bought(root.children[step], route[1..], parts[step], taken)
  }

  if outcome is :one(_, picked) {
    left_out_is_never_bought(root.children[step], route[1..], picked, taken)
  }
}
