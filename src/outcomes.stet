// What it means to complete a scheme. The claims about prices are stated in these terms, which
// call none of the code that works prices out.
//
// `around` is the discount of the nearest branch around a node that has one. The room has none.
import ./charges { Rates }
import ./costs { Lot, Percent }
import ./outline { Kind, Node, node_at }

// One way of settling every open question in a branch.
pub spec type Outcome =
  | left_out
  | bought(Int)         // an item, at this many cents
  | all(List<Outcome>)  // what becomes of each part of a package
  | one(Int, Outcome)   // which option of a group is picked, and what becomes of it

// What an outcome costs before fee and tax, in cents.
pub spec fn cost(outcome: Outcome) -> Int {
  match outcome {
    :left_out => 0
    :bought(cents) => cents
    :all(parts) => parts.sum(part => cost(part))
    :one(_, picked) => cost(picked)
  }
}

// The whole number that's nearest to a fraction, with a half going up.
spec fn rounded(numerator: Int, denominator: Int) -> Int {
  require denominator > 0

  (2 * numerator + denominator).floor_div(2 * denominator)
}

// The units of a quantity and of a percentage are hundredths.
pub spec fn item_cents(lot: Lot, discount: Percent?) -> Int {
  claim result >= 0

  off = if discount is some(percent) { percent.units } else { 0 }
  rounded(lot.price.units * (lot.quantity.units * (100_00 - off)), 100 * 100_00)
}

pub spec fn fee_cents(rates: Rates, subtotal: Int) -> Int {
  rounded(subtotal * rates.fee.units, 100_00)
}

pub spec fn tax_cents(rates: Rates, subtotal: Int) -> Int {
  rounded((subtotal + fee_cents(rates, subtotal)) * rates.tax.units, 100_00)
}

pub spec fn total_cents(rates: Rates, subtotal: Int) -> Int {
  subtotal + fee_cents(rates, subtotal) + tax_cents(rates, subtotal)
}

// What the client pays for an outcome.
pub spec fn paid(rates: Rates, outcome: Outcome) -> Int { total_cents(rates, cost(outcome)) }

// Discounts never combine.
pub spec fn discount_taken(node: Node, around: Percent?) -> Percent? {
  if node.discount is none { around } else { node.discount }
}

// The discount that's taken by the node at the end of the route.
pub spec fn discount_at(node: Node, route: [Int], around: Percent?) -> Percent? {
  claim discount_taken(node_at(node, route), result) == result

  taken = discount_taken(node, around)
  if route.size == 0 or not 0 <= route[0] < node.children.size { return taken }
  discount_at(node.children[route[0]], route[1..], taken)
}

// Whether picking this option agrees with what the client has said about the group.
pub spec fn may_pick(group: Node, index: Int) -> Bool {
  0 <= index < group.children.size
    and group.children[index].answer != :no
    and (group.children[index].answer == :yes
      or every option in group.children { option.answer != :yes })
}

pub spec fn may_leave_out(part: Node) -> Bool {
  part.answer == :no or (part.is_extra and part.answer == :open)
}

// Whether the outcome includes the node, and agrees with every answer inside it.
pub spec fn completes(node: Node, outcome: Outcome, around: Percent?) -> Bool {
  taken = discount_taken(node, around)
  match node.kind {
    :item(lot) => outcome is :bought(cents) and cents == item_cents(lot, taken)
    :package => outcome is :all(parts)
      and parts.size == node.children.size
      and every i in 0..parts.size { settles_part(node.children[i], parts[i], taken) }
    :group => if any i in 0..node.children.size { may_pick(node, i) } {
      outcome is :one(index, picked)
        and may_pick(node, index)
        and completes(node.children[index], picked, taken)
    } else {
      outcome is :bought(0)
    }
  }
}

pub spec fn settles_part(part: Node, outcome: Outcome, around: Percent?) -> Bool {
  (outcome is :left_out and may_leave_out(part))
    or (part.answer != :no and completes(part, outcome, around))
}

pub spec fn is_route(node: Node, route: [Int]) -> Bool {
  if route.size == 0 { return true }
  node.kind is not :item(_)
    and 0 <= route[0] < node.children.size
    and is_route(node.children[route[0]], route[1..])
}

// Whether the outcome includes the node at the end of the route, and agrees with every answer
// except those that stand in that node's way.
pub spec fn completes_with(node: Node, route: [Int], outcome: Outcome, around: Percent?) -> Bool {
  if route.size == 0 { return completes(node, outcome, around) }
  (step, taken) = (route[0], discount_taken(node, around))
  if not 0 <= step < node.children.size { return false }
  match node.kind {
    :item(_) => false
    :package => outcome is :all(parts)
      and parts.size == node.children.size
      and completes_with(node.children[step], route[1..], parts[step], taken)
      and every i in 0..parts.size { i == step or settles_part(node.children[i], parts[i], taken) }
    :group => outcome is :one(index, picked)
      and index == step
      and completes_with(node.children[step], route[1..], picked, taken)
  }
}

// Whether this is the least that it can cost to complete the scheme with the node at the end of the
// route.
pub spec fn is_least_with(root: Node, route: [Int], cents: Int, around: Percent?) -> Bool {
  (any outcome: Outcome {
    completes_with(root, route, outcome, around) and cost(outcome) == cents
  })
    and every outcome: Outcome {
      if completes_with(root, route, outcome, around) { cost(outcome) >= cents }
    }
}

// The same, with the fee and tax.
pub spec fn is_least_paid_with(root: Node, rates: Rates, route: [Int], cents: Int) -> Bool {
  (any outcome: Outcome {
    completes_with(root, route, outcome, none) and paid(rates, outcome) == cents
  })
    and every outcome: Outcome {
      if completes_with(root, route, outcome, none) { paid(rates, outcome) >= cents }
    }
}

// The cost of the items that nothing but a change of mind can now leave out.
pub spec fn agreed_cents(node: Node, around: Percent?) -> Int {
  taken = discount_taken(node, around)
  if node.kind is :item(lot) { return item_cents(lot, taken) }
  node.children.sum(child => agreed_share(node.kind, child, taken))
}

pub spec fn agreed_share(parent: Kind, child: Node, around: Percent?) -> Int {
  is_required = parent is :package and not may_leave_out(child)
  if child.answer == :yes or is_required { agreed_cents(child, around) } else { 0 }
}
