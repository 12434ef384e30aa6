// A slow model of a scheme, written from the spec's words: it lists every way to complete one. It
// calls none of the code that it checks.
import ./charges { Rates }
import ./costs { Percent }
import ./money { Money }
import ./outline { Id, Node }

pub data Completion { bought: List<Id> = [], total: Money = 0 }

fn holds(node: Node, id: Id) -> Bool {
  node.id == id or node.children.any(child => holds(child, id))
}

// A number of cents, given as a fraction. Halves round up.
fn to_the_cent(numerator: i128, denominator: i128) -> Money {
  goes_up = 2 * (numerator % denominator) >= denominator
  Money.units(Int(numerator / denominator) + Int(goes_up))
}

// The discount of the innermost row that has one, of the node and those around it.
pub fn discount_on(root: Node, node: Node) -> Percent? {
  all_nodes(root).filter(outer => holds(outer, node.id)).filter_map(outer => outer.discount).last()
}

// A branch costs nothing by itself.
pub fn cost_of(root: Node, node: Node) -> Money {
  :item(lot) = node.kind else return 0
  full = i128(lot.price.units) * lot.quantity.units
  discount: Percent = discount_on(root, node) else 0
  to_the_cent(full * 10_000 - full * discount.units, 1_000_000)
}

// The completions that agree with the client's answers. With `wanted`, they're those that include
// that node, whatever was said against it.
pub fn completions(root: Node, wanted: Id? = none) -> List<Completion> {
  branch_completions(root, root, wanted)
}

pub fn branch_completions(root: Node, node: Node, wanted: Id? = none) -> List<Completion> {
  own = Completion { bought: [node.id], total: cost_of(root, node) }
  on_the_way = node.children.find_where(child => wanted is some(id) and holds(child, id))
  if node.kind is :group and not node.children.is_empty() {
    picked = on_the_way else node.children.find_where(option => option.answer == :yes)
    options: List<Node> = if picked is some(at) {
      [node.children[at]]
    } else {
      node.children.filter(option => option.answer != :no)
    }

    return combined([own], options.flat_map(option => branch_completions(root, option, wanted)))
  }

  var all: List<Completion> = [own]
  for at, part in node.children {
    is_wanted = on_the_way == at
    if part.answer == :no and not is_wanted { continue }
    var ways = branch_completions(root, part, wanted)
    if part.is_extra and part.answer == :open and not is_wanted { ways.push(Completion {}) }
    all = combined(all, ways)
  }

  all
}

fn combined(firsts: [Completion], seconds: [Completion]) -> List<Completion> {
  firsts.flat_map(a => seconds.map(b => Completion {
    bought: a.bought + b.bought,
    total: a.total + b.total,
  }))
}

pub fn all_nodes(node: Node) -> List<Node> {
  [node] + node.children.flat_map(child => all_nodes(child))
}

pub fn node_with_id(root: Node, id: Id) -> Node? {
  all_nodes(root).first_where(node => node.id == id)
}

pub fn parent_of(root: Node, id: Id) -> Node? {
  all_nodes(root).first_where(node => node.children.any(child => child.id == id))
}

// What a question or a warning calls a node: its name, or its path if another has that name.
pub fn called(root: Node, node: Node) -> Text {
  nodes = all_nodes(root)
  if nodes.all(other => other.id == node.id or other.name != node.name) { return node.name }
  nodes[1..].filter(outer => holds(outer, node.id)).map(outer => Text(outer.name)).join(" / ")
}

// The cheapest and the dearest total.
pub fn range_of(ways: [Completion]) -> (Money, Money) {
  totals = ways.map(way => way.total).sorted()
  (totals[0], totals[totals.size - 1])
}

// Whether each option on the way to this node was picked, and isn't merely the only one left.
pub fn is_settled(root: Node, id: Id) -> Bool {
  all_nodes(root).all(node => {
    node.kind is not :group
      or node.children.all(option => option.answer == :yes or not holds(option, id))
  })
}

// The nodes that the client is bound to buy, in the outline's order.
pub fn agreed_nodes(root: Node) -> List<Node> {
  ways = completions(root)
  all_nodes(root)
    .filter(node => is_settled(root, node.id) and ways.all(way => way.bought.has(node.id)))
}

pub fn agreed_items(root: Node) -> List<Node> {
  agreed_nodes(root).filter(node => node.kind is :item(_))
}

// The agreed items that the client said yes to, or that are inside something they said yes to.
pub fn chosen_items(root: Node) -> List<Node> {
  wanted = all_nodes(root).filter(node => node.answer == :yes)
  agreed_items(root).filter(item => wanted.any(node => holds(node, item.id)))
}

pub fn agreed_subtotal(root: Node) -> Money { agreed_items(root).sum(node => cost_of(root, node)) }

pub fn fee_and_tax(subtotal: Money, rates: Rates) -> (Money, Money) {
  fee = to_the_cent(i128(subtotal.units) * rates.fee.units, 10_000)
  (fee, to_the_cent(i128((subtotal + fee).units) * rates.tax.units, 10_000))
}

pub fn with_charges(subtotal: Money, rates: Rates) -> Money {
  (fee, tax) = fee_and_tax(subtotal, rates)
  subtotal + fee + tax
}

// The completions, each with its own fee and tax.
pub fn finishes(root: Node, rates: Rates, wanted: Id? = none) -> List<Completion> {
  completions(root, wanted).map(way => Completion { ..way, total: with_charges(way.total, rates) })
}
