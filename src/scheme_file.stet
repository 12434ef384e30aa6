// A scheme as it's kept in a file: JSON that a person can read and edit.
part scheme_file_errors

import json { Json }
import system
import ./charges { Rates }
import ./costs { Lot, Percent, Quantity, is_within_limit }
import ./money { Price }
import ./outline { Answer, Id, Name, Node }
import ./scheme { Scheme }
import ./well_formed { id_count, is_well_formed }

data SavedScheme {
  name: Name,
  budget: Price? = none,
  fee: Percent? = none,
  tax: Percent? = none,
  discount: Percent? = none,
  contents: List<SavedNode>,
}

type SavedNode = item(SavedItem) | package(SavedBranch) | group(SavedBranch)
type SavedAnswer = yes | no

// These fields are optional so that the usual case, which is none, isn't written.
data SavedItem {
  name: Name,
  price: Price,
  quantity: Quantity? = none,
  discount: Percent? = none,
  extra: Bool? = none,
  answer: SavedAnswer? = none,
}
  where is_within_limit(price, quantity else 1),
    "price times quantity must be at most 999,999,999,999.99"

data SavedBranch {
  name: Name,
  discount: Percent? = none,
  extra: Bool? = none,
  answer: SavedAnswer? = none,
  contents: List<SavedNode>,
}

SavedScheme is Json { is_saved = true }
SavedNode is Json { tag = :member("type") }

pub fn encode(scheme: Scheme) -> Text {
  contents = scheme.root.children.map(child => to_saved(child))
  written = json.encode_deep(SavedScheme {
    name: scheme.root.name,
    budget: scheme.budget,
    fee: if_set(scheme.rates.fee),
    tax: if_set(scheme.rates.tax),
    discount: scheme.root.discount,
    contents,
  }) catch _ {
    panic("a scheme is never nested too deep to write")
  }

  json.pretty(written) + "\n"
}

fn if_set(rate: Percent) -> Percent? {
  if rate == 0 { none } else { rate }
}

pub fn decode(bytes: [u8]) -> Scheme {
  claim if succeeds { is_well_formed(result.root) }

  saved = json.decode_saved<SavedScheme>(bytes) catch e { fail reportable(e, bytes) }
  var last_id: Id = 0
  children = all_from_saved(saved.contents, edit last_id)
  scheme = Scheme {
    root: Node { id: 0, name: saved.name, kind: :package, discount: saved.discount, children },
    budget: saved.budget,
    rates: Rates { fee: saved.fee else 0, tax: saved.tax else 0 },
  }

  if scheme.flaw() is some(flaw) { fail flaw }
  scheme
}

fn to_saved(node: Node) -> SavedNode {
  extra: Bool? = if node.is_extra { true } else { none }
  answer: SavedAnswer? = match node.answer {
    :open => none
    :yes => :yes
    :no => :no
  }

  if node.kind is :item(lot) {
    quantity: Quantity? = if lot.quantity == 1 { none } else { lot.quantity }
    return :item(SavedItem {
      name: node.name,
      price: lot.price,
      quantity,
      discount: node.discount,
      extra,
      answer,
    })
  }

  contents = node.children.map(child => to_saved(child))
  branch = SavedBranch { name: node.name, discount: node.discount, extra, answer, contents }
  if node.kind is :group { :group(branch) } else { :package(branch) }
}

// Numbering gives out each id after `first`, as far as `last`, just once.
spec fn times_given(id: Id, first: Id, last: Id) -> Int {
  if first < id <= last { 1 } else { 0 }
}

fn all_from_saved(contents: [SavedNode], edit last_id: Id) -> List<Node> {
  claim last_id >= old last_id
  claim every id: Id {
    result.sum(node => id_count(node, id)) == times_given(id, old last_id, last_id)
  }

  var nodes = List<Node>()
  for saved in contents { nodes.push(from_saved(saved, edit last_id)) }

  nodes
}

fn from_saved(saved: SavedNode, edit last_id: Id) -> Node {
  claim last_id > old last_id
  claim every id: Id {
    id_count(result, id) == times_given(id, old last_id, last_id)
  }

  last_id += 1
  id = last_id
  match saved {
    :item(item) => Node {
      id,
      name: item.name,
      kind: :item(Lot { price: item.price, quantity: item.quantity else 1 }),
      is_extra: item.extra == true,
      answer: answer_from(item.answer),
      discount: item.discount,
    }
    :package(branch) | :group(branch) => Node {
      id,
      name: branch.name,
      kind: if saved is :group(_) { :group } else { :package },
      is_extra: branch.extra == true,
      answer: answer_from(branch.answer),
      discount: branch.discount,
      children: all_from_saved(branch.contents, edit last_id),
    }
  }
}

fn answer_from(saved: SavedAnswer?) -> Answer {
  match saved {
    none => :open
    some(:yes) => :yes
    some(:no) => :no
  }
}
