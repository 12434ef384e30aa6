// A room's outline together with its budget, fee and tax, and what makes one well formed.
import ./charges { Bill, Rates }
import ./money { Money, Price }
import ./outcomes {
  Outcome, agreed_cents, completes, completes_with, is_least_paid_with, is_route, paid, total_cents,
}
import ./outline { Name, Node }
import ./pricing { Extreme, cheapest_with, is_as_good, is_baseline, price_of }
import ./rows { agreed_subtotal, role_of }
import ./well_formed { is_consistent, is_well_formed, nests_within }

// The JSON reader stops at 100 levels, and each level of the outline takes two.
pub const max_nesting = 40

pub data Scheme { root: Node, budget: Price? = none, rates: Rates = Rates {} }

pub fn Scheme.empty() -> Scheme {
  claim is_well_formed(result.root)

  Scheme { root: Node { id: 0, name: "Room", kind: :package } }
}

// What the client has committed to pay so far.
pub fn Scheme.agreed(self) -> Bill {
  spec subtotal = agreed_cents(@root, none)
  claim result.subtotal.units == subtotal and result.total.units == total_cents(@rates, subtotal)
  claim result.total == result.subtotal + result.fee + result.tax

  @rates.bill(agreed_subtotal(@root))
}

// What the client would pay for the cheapest or the dearest way of completing the scheme.
pub fn Scheme.finish(self, extreme: Extreme) -> Money {
  claim any outcome: Outcome {
    completes(@root, outcome, none) and paid(@rates, outcome) == result.units
  }

  claim every outcome: Outcome {
    if completes(@root, outcome, none) { is_as_good(result.units, paid(@rates, outcome), extreme) }
  }

  @rates.bill(price_of(@root, extreme)).total
}

// The least that the client could pay to complete the scheme with the node at the end of the route.
pub fn Scheme.finish_with(self, route: [Int], baseline: Money? = none) -> Money {
  proved require is_baseline(baseline, @root, none)

  claim if is_route(@root, route) { is_least_paid_with(@root, @rates, route, result.units) }

  @rates.bill(cheapest_with(@root, route, baseline: baseline)).total
}

// How far the node at the end of the route is out of reach. Nothing is, until there's a budget.
pub fn Scheme.excess_with(self, route: [Int], baseline: Money? = none) -> Money? {
  proved require is_baseline(baseline, @root, none)

  // It dims exactly when every way of completing the scheme with it exceeds the budget.
  claim if is_route(@root, route) {
    (result is not none)
      == (@budget is some(budget) and every outcome: Outcome {
        if completes_with(@root, route, outcome, none) { paid(@rates, outcome) > budget.units }
      })
  }

  // It's over by just what the budget would have to be raised by.
  claim if is_route(@root, route) and result is some(excess) {
    excess > 0
      and @budget is some(budget)
      and is_least_paid_with(@root, @rates, route, budget.units + excess.units)
  }

  budget = try @budget
  total = @finish_with(route, baseline)
  if total > budget { total - budget } else { none }
}

pub table Problem | message: LogLine {
  too_deep        | "is nested more than 40 levels deep"
  two_picks       | "has more than one pick"
  all_ruled_out   | "has all of its options ruled out"
  answered_part   | "has an answer, but is neither an option nor an extra"
  filled_item     | "is an item, but has contents"
}

pub data Flaw { name: Name, problem: Problem }

pub Flaw is Shown {
  fn text(self) -> LogLine { "{@name} {@problem.message}" }
}

pub fn Scheme.flaw(self) -> Flaw? {
  claim (result is none) == (is_consistent(@root) and nests_within(@root, 40))

  first_flaw(@root, 0)
}

fn first_flaw(node: Node, depth: Int) -> Flaw? {
  claim (result is none) == (is_consistent(node) and nests_within(node, max_nesting - depth))

  if depth > max_nesting { return Flaw { name: node.name, problem: :too_deep } }
  if node.kind is :item(_) and not node.children.is_empty() {
    return Flaw { name: node.name, problem: :filled_item }
  }

  if node.kind is :group and node.children.count(option => option.answer == :yes) > 1 {
    return Flaw { name: node.name, problem: :two_picks }
  }

  if node.is_all_ruled_out() { return Flaw { name: node.name, problem: :all_ruled_out } }
  for child in node.children {
    if role_of(child, node.kind) == :part and child.answer != :open {
      return Flaw { name: child.name, problem: :answered_part }
    }

    if first_flaw(child, depth + 1) is some(flaw) { return flaw }
  }

  none
}
