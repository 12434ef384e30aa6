// The outline of a room: items, nested in packages and groups, with the client's answers.
import unicode
import ./costs { Lot, Percent }

// A node keeps its id when it's moved or renamed.
pub type Id = distinct Int

pub type Name = Text where is_name(it), "must be one line of text, and not blank"

pub fn is_name(text: Str) -> Bool {
  not unicode.trim(text).is_empty() and not text.char_list().any(char => char.is_unsafe_to_print())
}

pub type Kind =
  | item(Lot)
  | package  // All of its children are bought, apart from extras that aren't wanted.
  | group    // Exactly one of its children is bought.

pub type Answer = open | yes | no

pub data Node {
  id: Id,
  name: Name,
  kind: Kind,
  // Whether the client may leave it out of its package. In a group, this has no effect.
  is_extra: Bool = false,
  answer: Answer = :open,
  // Its own discount. Even a 0 takes the place of that of a branch around it.
  discount: Percent? = none,
  children: List<Node> = [],
}

pub fn Node.has_pick(self) -> Bool { @children.any(option => option.answer == :yes) }

pub fn Node.is_all_ruled_out(self) -> Bool {
  @kind is :group and not @children.is_empty() and @children.all(option => option.answer == :no)
}

// A route leads down from a node, by the index of a child at each level.
pub spec fn node_at(node: Node, route: [Int]) -> Node {
  if route.size == 0 or not 0 <= route[0] < node.children.size { return node }
  node_at(node.children[route[0]], route[1..])
}

pub fn Node.at(self, route: [Int]) -> read Node {
  claim result == node_at(self, route)

  [step, ..] = route else return self
  @children[step].at(route[1..])
}

pub spec fn replaced(node: Node, route: [Int], other: Node) -> Node {
  if route.size == 0 or not 0 <= route[0] < node.children.size { return other }
  child = replaced(node.children[route[0]], route[1..], other)
  Node { ..node, children: node.children.with_item_at(route[0], child) }
}

pub fn Node.replace_at(edit self, route: [Int], take other: Node) {
  claim self == replaced(old self, route, other)

  [step, ..] = route else {
    self = other
    return
  }

  @children[step].replace_at(route[1..], other)
}

// This doesn't recurse, since a proof can't follow a closure that a function passes to itself.
pub fn Node.change_at(edit self, route: [Int], change: fn(edit Node)) {
  var node = copy @at(route)
  change(edit node)
  @replace_at(route, node)
}
