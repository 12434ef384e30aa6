// What a branch of the outline can cost, before fee and tax.
//
// `around` is the discount of the nearest branch around a node that has one. The room has none.
part proofs/pricing

import ./costs { Percent }
import ./money { Money }
import ./outcomes {
  Outcome, completes, cost, completes_with, discount_at, discount_taken, is_least_with, is_route,
  item_cents, may_leave_out, may_pick,
}
import ./outline { Node, node_at }

pub type Extreme = cheapest | dearest

pub spec fn is_as_good(cents: Int, other: Int, extreme: Extreme) -> Bool {
  if extreme == :cheapest { cents <= other } else { cents >= other }
}

// The cost of a branch's cheapest or dearest outcome, given the answers inside it.
pub fn price_of(node: Node, extreme: Extreme, around: Percent? = none) -> Money {
  // Some outcome costs exactly this, and none goes beyond it.
  claim any outcome: Outcome {
    completes(node, outcome, around) and cost(outcome) == result.units
  } by {
    best_completes(node, extreme, around)
  }

  claim every outcome: Outcome {
    if completes(node, outcome, around) { is_as_good(result.units, cost(outcome), extreme) }
  } by {
    none_is_better(node, outcome, extreme, around)
  }

  claim result.units == cost(best_outcome(node, extreme, around))

  discount = node.discount else around
  match node.kind {
    :item(lot) => lot.cost(discount)
    :package => {
      var total: Money = 0
      for index, part in node.children {
        invariant total.units
          == node.children[..index].sum(done => cost(best_share(done, extreme, discount)))

        total += share_of(part, extreme, discount)
      }

      total
    }
    :group => {
      has_pick = node.has_pick()
      var best: Money? = none
      for index, option in node.children {
        invariant match best_pick(node, option_costs(node, extreme, discount), index, extreme) {
          some(at) =>
            best is some(amount) and amount.units == option_costs(node, extreme, discount)[at]
          none => best is none
        }

        if option.answer == :no or (has_pick and option.answer == :open) { continue }
        price = price_of(option, extreme, discount)
        so_far = best else price
        best = if extreme == :cheapest { min(so_far, price) } else { max(so_far, price) }
      }

      best else 0
    }
  }
}

// What one part adds to the price of its package.
inline fn share_of(part: Node, extreme: Extreme, around: Percent?) -> Money {
  claim result.units == cost(best_share(part, extreme, around))

  is_undecided = part.is_extra and part.answer == :open
  if part.answer == :no or (is_undecided and extreme == :cheapest) { return 0 }
  price_of(part, extreme, around)
}

// A figure for the node at the end of the route, with the discount that it takes there.
pub fn price_at(root: Node, route: [Int], extreme: Extreme, around: Percent? = none) -> Money {
  claim result == price_of(node_at(root, route), extreme, discount_at(root, route, around))

  spec branch = node_at(root, route)
  spec taken = discount_at(root, route, around)
  claim any outcome: Outcome {
    completes(branch, outcome, taken) and cost(outcome) == result.units
  }

  claim every outcome: Outcome {
    if completes(branch, outcome, taken) { is_as_good(result.units, cost(outcome), extreme) }
  }

  discount = root.discount else around
  [step, ..] = route else return price_of(root, extreme, discount)
  price_at(root.children[step], route[1..], extreme, discount)
}

// If there's an amount, it's the branch's cheapest figure.
pub spec fn is_baseline(amount: Money?, node: Node, around: Percent?) -> Bool {
  if amount is some(cheapest) {
    cheapest.units == cost(best_outcome(node, :cheapest, around))
  } else {
    true
  }
}

// The cost of the cheapest way to complete the scheme with the node at the end of the route. If
// that node was passed over or turned down, this is what it would cost to change to it.
//
// `baseline` is the root's own cheapest figure. A caller that prices many routes passes it, so that
// the whole outline isn't gone through for each.
pub fn cheapest_with(
  root: Node,
  route: [Int],
  around: Percent? = none,
  baseline: Money? = none,
) -> Money {
  proved require is_baseline(baseline, root, around)

  claim if is_route(root, route) { result.units == cost(best_with(root, route, around)) }
  claim if is_route(root, route) { is_least_with(root, route, result.units, around) } by {
    best_with_is_least(root, route, around)
  }

  [step, ..] = route else return price_of(root, :cheapest, around)
  discount = root.discount else around
  on_route = cheapest_with(root.children[step], route[1..], discount)
  if root.kind is :group { return on_route }
  whole = baseline else price_of(root, :cheapest, around)
  whole - share_of(root.children[step], :cheapest, discount) + on_route
}
