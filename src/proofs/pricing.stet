// The proofs build the cheapest and the dearest outcome, and show that no other beats them.
part of pricing

spec fn best_outcome(node: Node, extreme: Extreme) -> Outcome {
  match node.kind {
    :item(lot) => :bought(item_cents(lot))
    :package => :all(node.children.map(part => best_share(part, extreme)))
    :group => match best_pick(node, option_costs(node, extreme), node.children.size, extreme) {
      some(index) => :one(index, best_outcome(node.children[index], extreme))
      none => :bought(0)
    }
  }
}

spec fn best_share(part: Node, extreme: Extreme) -> Outcome {
  if part.answer == :no or (may_leave_out(part) and extreme == :cheapest) { return :left_out }
  best_outcome(part, extreme)
}

spec fn best_with(node: Node, route: [Int]) -> Outcome {
  if route.size == 0 or not 0 <= route[0] < node.children.size {
    return best_outcome(node, :cheapest)
  }

  on_route = best_with(node.children[route[0]], route[1..])
  if node.kind is :group { return :one(route[0], on_route) }
  :all(node.children.map(part => best_share(part, :cheapest)).with_item_at(route[0], on_route))
}

spec fn option_costs(group: Node, extreme: Extreme) -> [Int] {
  group.children.map(option => cost(best_outcome(option, extreme)))
}

// The best option that may be picked from the group's first `count`.
spec fn best_pick(group: Node, costs: [Int], count: Int, extreme: Extreme) -> Int? {
  require count <= costs.size

  claim if result is some(best) { best < count and may_pick(group, best) }
  claim every i in 0..count {
    if may_pick(group, i) {
      result is some(best) and is_as_good(costs[best], costs[i], extreme)
    }
  }

  if count <= 0 { return none }
  earlier = best_pick(group, costs, count - 1, extreme)
  if not may_pick(group, count - 1) { return earlier }
  if earlier is some(best) and is_as_good(costs[best], costs[count - 1], extreme) { return best }
  count - 1
}

proof fn best_completes(node: Node, extreme: Extreme) {
  claim completes(node, best_outcome(node, extreme))

  prove every child in node.children { completes(child, best_outcome(child, extreme)) } by {
    best_completes(child, extreme)
  }
}

proof fn never_negative(node: Node, outcome: Outcome) {
  claim if completes(node, outcome) { cost(outcome) >= 0 }

  if not completes(node, outcome) { return }
  if outcome is :all(parts) {
    prove every i in 0..parts.size { cost(parts[i]) >= 0 } by {
      never_negative(node.children[i], parts[i])
    }
  }

  if outcome is :one(index, picked) { never_negative(node.children[index], picked) }
}

proof fn compare_parts(parts: [Outcome], others: [Outcome], extreme: Extreme) {
  require parts.size == others.size
  require every i in 0..parts.size { is_as_good(cost(parts[i]), cost(others[i]), extreme) }

  claim is_as_good(parts.sum(part => cost(part)), others.sum(part => cost(part)), extreme)

  if parts.size > 0 {
    compare_parts(parts[..parts.size - 1], others[..parts.size - 1], extreme)
  }
}

proof fn none_is_better(node: Node, outcome: Outcome, extreme: Extreme) {
  claim if completes(node, outcome) {
    is_as_good(cost(best_outcome(node, extreme)), cost(outcome), extreme)
  }

  if not completes(node, outcome) { return }
  if outcome is :all(parts) {
    best = node.children.map(part => best_share(part, extreme))
    prove every i in 0..parts.size { is_as_good(cost(best[i]), cost(parts[i]), extreme) } by {
      none_is_better(node.children[i], parts[i], extreme)
      best_completes(node.children[i], extreme)
      never_negative(node.children[i], best_outcome(node.children[i], extreme))
    }

    compare_parts(best, parts, extreme)
  }

  if outcome is :one(index, picked) { none_is_better(node.children[index], picked, extreme) }
}

proof fn best_with_completes(node: Node, route: [Int]) {
  claim if is_route(node, route) { completes_with(node, route, best_with(node, route)) }

  best_completes(node, :cheapest)
  if route.size > 0 and is_route(node, route) {
    best_with_completes(node.children[route[0]], route[1..])
  }
}

proof fn none_is_cheaper_with(node: Node, route: [Int], outcome: Outcome) {
  claim if completes_with(node, route, outcome) { cost(best_with(node, route)) <= cost(outcome) }

  if not completes_with(node, route, outcome) { return }
  none_is_better(node, outcome, :cheapest)
  if route.size == 0 { return }
  step = route[0]
  if outcome is :all(parts) and best_with(node, route) is :all(best) {
    none_is_cheaper_with(node.children[step], route[1..], parts[step])
    prove every i in 0..parts.size { cost(best[i]) <= cost(parts[i]) } by {
      none_is_better(node.children[i], parts[i], :cheapest)
      never_negative(node.children[i], parts[i])
    }
  }

  if outcome is :one(_, picked) {
    none_is_cheaper_with(node.children[step], route[1..], picked)
  }
}

proof fn best_with_is_least(root: Node, route: [Int]) {
  claim if is_route(root, route) { is_least_with(root, route, cost(best_with(root, route))) }

  best_with_completes(root, route)
  prove every outcome: Outcome {
    if completes_with(root, route, outcome) { cost(best_with(root, route)) <= cost(outcome) }
  } by {
    none_is_cheaper_with(root, route, outcome)
  }
}
