// The proof that items inside a rejected package never count toward a total.
import ./charges { Rates }
import ./costs { Percent }
import ./outcomes { Outcome, agreed_cents, completes, discount_taken, may_pick, settles_part }
import ./outline { Node }
import ./pricing { Extreme, price_of }
import ./rows { agreed_subtotal }
import ./scheme { Scheme }
import ./standings { is_rejected }

// The two outlines are the same, except for what's in the branches that were rejected.
spec fn differ_only_where_rejected(a: Node, b: Node) -> Bool {
  a.kind == b.kind
    and a.discount == b.discount
    and a.children.size == b.children.size
    and every i in 0..a.children.size {
      a.children[i].answer == b.children[i].answer
        and a.children[i].is_extra == b.children[i].is_extra
        and (is_rejected(a, i) or differ_only_where_rejected(a.children[i], b.children[i]))
    }
}

// Whatever is put into a rejected branch, at any depth, the totals stay as they were.
pub proof fn rejected_items_never_count(a: Node, b: Node, rates: Rates, extreme: Extreme) {
  require differ_only_where_rejected(a, b)

  claim agreed_subtotal(a) == agreed_subtotal(b)
  claim price_of(a, extreme) == price_of(b, extreme)

  // So do the fee and the tax.
  spec first = Scheme { root: a, rates }
  spec second = Scheme { root: b, rates }
  claim first.agreed() == second.agreed()
  claim if first.finish(extreme) returns total {
    if second.finish(extreme) returns other { total == other }
  }

  same_agreed(a, b, none)
  prove every outcome: Outcome { completes(a, outcome, none) == completes(b, outcome, none) } by {
    same_completions(a, b, outcome, none)
  }
}

proof fn same_agreed(a: Node, b: Node, around: Percent?) {
  claim if differ_only_where_rejected(a, b) { agreed_cents(a, around) == agreed_cents(b, around) }

  if not differ_only_where_rejected(a, b) { return }
  taken = discount_taken(a, around)
  prove every i in 0..a.children.size {
    is_rejected(a, i) or agreed_cents(a.children[i], taken) == agreed_cents(b.children[i], taken)
  } by {
    same_agreed(a.children[i], b.children[i], taken)
  }
}

proof fn same_completions(a: Node, b: Node, outcome: Outcome, around: Percent?) {
  claim if differ_only_where_rejected(a, b) {
    completes(a, outcome, around) == completes(b, outcome, around)
  }

  if not differ_only_where_rejected(a, b) { return }
  taken = discount_taken(a, around)
  if a.kind is :package and outcome is :all(parts) and parts.size == a.children.size {
    prove every i in 0..parts.size {
      settles_part(a.children[i], parts[i], taken) == settles_part(b.children[i], parts[i], taken)
    } by {
      same_completions(a.children[i], b.children[i], parts[i], taken)
    }
  }

  if outcome is :one(index, picked) and may_pick(a, index) {
    same_completions(a.children[index], b.children[index], picked, taken)
  }
}
