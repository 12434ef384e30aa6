// What has to be true of every outline that a session holds, in terms that call none of the code
// that checks or edits one.
import ./outline { Id, Node }

pub spec fn is_well_formed(root: Node) -> Bool {
  is_consistent(root) and nests_within(root, 40) and has_unique_ids(root)
}

// The answers throughout the branch could all have been given.
pub spec fn is_consistent(node: Node) -> Bool {
  children_fit(node) and every child in node.children { is_consistent(child) }
}

pub spec fn children_fit(node: Node) -> Bool {
  match node.kind {
    :item(_) => node.children.size == 0
    :package => every part in node.children { part.is_extra or part.answer == :open }
    // A group never has two picks, and never has all of its options ruled out.
    :group => node.children.count(option => option.answer == :yes) <= 1
      and (node.children.size == 0 or any option in node.children { option.answer != :no })
  }
}

pub spec fn nests_within(node: Node, levels: Int) -> Bool {
  levels >= 0 and every child in node.children { nests_within(child, levels - 1) }
}

pub spec fn has_unique_ids(root: Node) -> Bool {
  every id: Id { id_count(root, id) <= 1 }
}

// How many nodes of the branch have this id.
pub spec fn id_count(node: Node, id: Id) -> Int {
  claim result >= if node.id == id { 1 } else { 0 }

  (if node.id == id { 1 } else { 0 }) + node.children.sum(child => id_count(child, id))
}
