// These show by induction that a branch which is like another behaves as it does.
part of copies

proof fn like_is_well_formed(a: Node, b: Node, levels: Int) {
  require is_like(a, b) and is_consistent(b) and nests_within(b, levels)

  claim is_consistent(a) and nests_within(a, levels)

  prove every i in 0..a.children.size {
    is_consistent(a.children[i]) and nests_within(a.children[i], levels - 1)
  } by {
    like_is_well_formed(a.children[i], b.children[i], levels - 1)
  }
}

proof fn like_completions(a: Node, b: Node, outcome: Outcome, around: Percent?) {
  require is_like(a, b)

  claim completes(a, outcome, around) == completes(b, outcome, around)

  taken = discount_taken(a, around)
  if a.kind is :package and outcome is :all(parts) and parts.size == a.children.size {
    prove every i in 0..parts.size {
      settles_part(a.children[i], parts[i], taken) == settles_part(b.children[i], parts[i], taken)
    } by {
      like_completions(a.children[i], b.children[i], parts[i], taken)
    }
  }

  if outcome is :one(index, picked) and may_pick(a, index) {
    like_completions(a.children[index], b.children[index], picked, taken)
  }
}

proof fn same_discount(root: Node, route: [Int], other: Node, around: Percent?) {
  require is_route(root, route) and other.discount == node_at(root, route).discount

  claim discount_at(replaced(root, route, other), route, around) == discount_at(root, route, around)

  if route.size > 0 {
    same_discount(root.children[route[0]], route[1..], other, discount_taken(root, around))
  }
}

proof fn like_figures(a: Node, a_route: [Int], b: Node, b_route: [Int], extreme: Extreme) {
  spec (first, second) = (node_at(a, a_route), node_at(b, b_route))
  spec around = discount_at(a, a_route, none)

  require is_like(first, second) and around == discount_at(b, b_route, none)

  claim if price_at(a, a_route, extreme) returns figure {
    if price_at(b, b_route, extreme) returns other { figure == other }
  }

  prove every outcome: Outcome {
    completes(first, outcome, around) == completes(second, outcome, around)
  } by {
    like_completions(first, second, outcome, around)
  }
}
