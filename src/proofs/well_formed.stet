// These follow a route down the outline by induction.
part of well_formed

// Each branch of a well-formed outline is well formed too.
proof fn branch_is_well_formed(root: Node, route: [Int], levels: Int) {
  require is_route(root, route)

  spec branch = node_at(root, route)
  claim if is_consistent(root) { is_consistent(branch) }
  claim if nests_within(root, levels) { nests_within(branch, levels - route.size) }
  claim every id: Id { id_count(branch, id) <= id_count(root, id) }

  if route.size > 0 {
    branch_is_well_formed(root.children[route[0]], route[1..], levels - 1)
  }
}

// What it takes for an outline to stay well formed when one branch is replaced.
proof fn replacing(root: Node, route: [Int], other: Node, levels: Int) {
  require is_route(root, route)

  spec (branch, after) = (node_at(root, route), replaced(root, route, other))
  spec is_same_answer = other.answer == branch.answer and other.is_extra == branch.is_extra
  claim is_route(after, route) and node_at(after, route) == other
  claim if is_same_answer {
    after.answer == root.answer and after.is_extra == root.is_extra
  }

  claim if is_consistent(root) and is_consistent(other) and is_same_answer { is_consistent(after) }
  claim if nests_within(root, levels) and nests_within(other, levels - route.size) {
    nests_within(after, levels)
  }

  claim every id: Id {
    id_count(after, id) == id_count(root, id) - id_count(branch, id) + id_count(other, id)
  }

  if route.size > 0 {
    replacing(root.children[route[0]], route[1..], other, levels - 1)
  }
}
