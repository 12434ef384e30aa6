// What has to be true of every outline that a session holds, in terms that call none of the code
// that checks or edits one.
part proofs/well_formed

import ./outcomes { is_route }
import ./outline { Answer, Id, Node, node_at, replaced }

pub spec fn is_well_formed(root: Node) -> Bool {
  is_room(root) and is_consistent(root) and nests_within(root, 40) and has_unique_ids(root)
}

// The file has no place for the top row's kind or answer.
pub spec fn is_room(root: Node) -> Bool { root.kind is :package and root.answer == :open }

// The two outlines have the same nodes: none is lost, added or repeated.
pub spec fn has_same_ids(a: Node, b: Node) -> Bool {
  every id: Id { id_count(a, id) == id_count(b, id) }
}

// The answers throughout the branch could all have been given.
pub spec fn is_consistent(node: Node) -> Bool {
  children_fit(node) and every child in node.children { is_consistent(child) }
}

pub spec fn children_fit(node: Node) -> Bool {
  match node.kind {
    :item(_) => node.children.size == 0
    :package => every part in node.children { part.is_extra or part.answer == :open }
    // A group never has two picks, and never has all of its options ruled out.
    :group => node.children.count(option => option.answer == :yes) <= 1
      and (node.children.size == 0 or any option in node.children { option.answer != :no })
  }
}

pub spec fn nests_within(node: Node, levels: Int) -> Bool {
  levels >= 0 and every child in node.children { nests_within(child, levels - 1) }
}

pub spec fn has_unique_ids(root: Node) -> Bool {
  every id: Id { id_count(root, id) <= 1 }
}

// How many nodes of the branch have this id.
pub spec fn id_count(node: Node, id: Id) -> Int {
  claim result >= if node.id == id { 1 } else { 0 }

  (if node.id == id { 1 } else { 0 }) + node.children.sum(child => id_count(child, id))
}

// What an edit may assume about the branch that it changes, and what it has to put in its place.
pub proof fn editing(root: Node, route: [Int]) {
  require is_well_formed(root) and is_route(root, route)

  spec branch = node_at(root, route)
  claim is_consistent(branch) and nests_within(branch, 40 - route.size)
  claim every other: Node {
    after = replaced(root, route, other)
    is_route(after, route) and node_at(after, route) == other
  } by {
    replacing(root, route, other, 40)
  }

  claim every other: Node, id: Id {
    id_count(replaced(root, route, other), id)
      == id_count(root, id) - id_count(branch, id) + id_count(other, id)
  }

  claim every other: Node {
    if other.answer == branch.answer
        and other.is_extra == branch.is_extra
        and (route.size > 0 or other.kind is :package)
        and is_consistent(other)
        and nests_within(other, 40 - route.size) {
      after = replaced(root, route, other)
      is_room(after) and is_consistent(after) and nests_within(after, 40)
    }
  }

  branch_is_well_formed(root, route, 40)
}

// Changing what a child is asked, or its answer, leaves the rest of its parent as it was.
pub proof fn answering(parent: Node, index: Int, is_extra: Bool, answer: Answer) {
  require is_consistent(parent) and 0 <= index < parent.children.size

  spec child = Node { ..parent.children[index], is_extra, answer }
  spec after = Node { ..parent, children: parent.children.with_item_at(index, child) }
  claim is_consistent(after) == children_fit(after) and has_same_ids(after, parent)
  claim every levels: Int { nests_within(after, levels) == nests_within(parent, levels) }
}
