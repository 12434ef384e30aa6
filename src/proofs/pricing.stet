// The proofs build the cheapest and the dearest outcome, and show that no other beats them.
part of pricing

spec fn best_outcome(node: Node, extreme: Extreme, around: Percent?) -> Outcome {
  taken = discount_taken(node, around)
  match node.kind {
    :item(lot) => :bought(item_cents(lot, taken))
    :package => :all(node.children.map(part => best_share(part, extreme, taken)))
    :group => match best_pick(
      node,
      option_costs(node, extreme, taken),
      node.children.size,
      extreme,
    ) {
      some(index) => :one(index, best_outcome(node.children[index], extreme, taken))
      none => :bought(0)
    }
  }
}

spec fn best_share(part: Node, extreme: Extreme, around: Percent?) -> Outcome {
  if part.answer == :no or (may_leave_out(part) and extreme == :cheapest) { return :left_out }
  best_outcome(part, extreme, around)
}

spec fn best_with(node: Node, route: [Int], around: Percent?) -> Outcome {
  if route.size == 0 or not 0 <= route[0] < node.children.size {
    return best_outcome(node, :cheapest, around)
  }

  taken = discount_taken(node, around)
  on_route = best_with(node.children[route[0]], route[1..], taken)
  if node.kind is :group { return :one(route[0], on_route) }
  :all(
    node.children.map(part => best_share(part, :cheapest, taken)).with_item_at(route[0], on_route)
  )
}

spec fn option_costs(group: Node, extreme: Extreme, around: Percent?) -> [Int] {
  group.children.map(option => cost(best_outcome(option, extreme, around)))
}

// The best option that may be picked from the group's first `count`.
spec fn best_pick(group: Node, costs: [Int], count: Int, extreme: Extreme) -> Int? {
  require count <= costs.size

  claim if result is some(best) { best < count and may_pick(group, best) }
  claim every i in 0..count {
    if may_pick(group, i) {
      result is some(best) and is_as_good(costs[best], costs[i], extreme)
    }
  }

  if count <= 0 { return none }
  earlier = best_pick(group, costs, count - 1, extreme)
  if not may_pick(group, count - 1) { return earlier }
  if earlier is some(best) and is_as_good(costs[best], costs[count - 1], extreme) { return best }
  count - 1
}

proof fn best_completes(node: Node, extreme: Extreme, around: Percent?) {
  claim completes(node, best_outcome(node, extreme, around), around)

  taken = discount_taken(node, around)
  prove every child in node.children {
    completes(child, best_outcome(child, extreme, taken), taken)
  } by {
    best_completes(child, extreme, taken)
  }
}

proof fn never_negative(node: Node, outcome: Outcome, around: Percent?) {
  claim if completes(node, outcome, around) { cost(outcome) >= 0 }

  if not completes(node, outcome, around) { return }
  taken = discount_taken(node, around)
  if outcome is :all(parts) {
    prove every i in 0..parts.size { cost(parts[i]) >= 0 } by {
      never_negative(node.children[i], parts[i], taken)
    }
  }

  if outcome is :one(index, picked) { never_negative(node.children[index], picked, taken) }
}

proof fn compare_parts(parts: [Outcome], others: [Outcome], extreme: Extreme) {
  require parts.size == others.size
  require every i in 0..parts.size { is_as_good(cost(parts[i]), cost(others[i]), extreme) }

  claim is_as_good(parts.sum(part => cost(part)), others.sum(part => cost(part)), extreme)

  if parts.size > 0 {
    compare_parts(parts[..parts.size - 1], others[..parts.size - 1], extreme)
  }
}

proof fn none_is_better(node: Node, outcome: Outcome, extreme: Extreme, around: Percent?) {
  claim if completes(node, outcome, around) {
    is_as_good(cost(best_outcome(node, extreme, around)), cost(outcome), extreme)
  }

  if not completes(node, outcome, around) { return }
  taken = discount_taken(node, around)
  if outcome is :all(parts) {
    best = node.children.map(part => best_share(part, extreme, taken))
    prove every i in 0..parts.size { is_as_good(cost(best[i]), cost(parts[i]), extreme) } by {
      none_is_better(node.children[i], parts[i], extreme, taken)
      best_completes(node.children[i], extreme, taken)
      never_negative(node.children[i], best_outcome(node.children[i], extreme, taken), taken)
    }

    compare_parts(best, parts, extreme)
  }

  if outcome is :one(index, picked) { none_is_better(node.children[index], picked, extreme, taken) }
}

proof fn best_with_completes(node: Node, route: [Int], around: Percent?) {
  claim if is_route(node, route) {
    completes_with(node, route, best_with(node, route, around), around)
  }

  best_completes(node, :cheapest, around)
  if route.size > 0 and is_route(node, route) {
    best_with_completes(node.children[route[0]], route[1..], discount_taken(node, around))
  }
}

proof fn none_is_cheaper_with(node: Node, route: [Int], outcome: Outcome, around: Percent?) {
  claim if completes_with(node, route, outcome, around) {
    cost(best_with(node, route, around)) <= cost(outcome)
  }

  if not completes_with(node, route, outcome, around) { return }
  none_is_better(node, outcome, :cheapest, around)
  if route.size == 0 { return }
  (step, taken) = (route[0], discount_taken(node, around))
  if outcome is :all(parts) and best_with(node, route, around) is :all(best) {
    none_is_cheaper_with(node.children[step], route[1..], parts[step], taken)
    prove every i in 0..parts.size { cost(best[i]) <= cost(parts[i]) } by {
      none_is_better(node.children[i], parts[i], :cheapest, taken)
      never_negative(node.children[i], parts[i], taken)
    }
  }

  if outcome is :one(_, picked) {
    none_is_cheaper_with(node.children[step], route[1..], picked, taken)
  }
}

proof fn best_with_is_least(root: Node, route: [Int], around: Percent?) {
  claim if is_route(root, route) {
    is_least_with(root, route, cost(best_with(root, route, around)), around)
  }

  best_with_completes(root, route, around)
  prove every outcome: Outcome {
    if completes_with(root, route, outcome, around) {
      cost(best_with(root, route, around)) <= cost(outcome)
    }
  } by {
    none_is_cheaper_with(root, route, outcome, around)
  }
}
