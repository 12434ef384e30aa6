// A scheme as it's kept in a file: JSON that a person can read and edit.
import json { Json }
import system
import ./charges { Rates }
import ./costs { Lot, Percent, Quantity, is_within_limit }
import ./money { Price }
import ./outline { Answer, Id, Name, Node }
import ./scheme { Scheme }
import ./well_formed { id_count, is_well_formed }

// The library cuts an error's path short, from about ten levels down or at a very long name.
const cut_mark = "..."

data SavedScheme {
  name: Name,
  budget: Price? = none,
  fee: Percent? = none,
  tax: Percent? = none,
  discount: Percent? = none,
  contents: List<SavedNode>,
}

type SavedNode = item(SavedItem) | package(SavedBranch) | group(SavedBranch)
type SavedAnswer = yes | no

// These fields are optional so that the usual case, which is none, isn't written.
data SavedItem {
  name: Name,
  price: Price,
  quantity: Quantity? = none,
  discount: Percent? = none,
  extra: Bool? = none,
  answer: SavedAnswer? = none,
}
  where is_within_limit(price, quantity else 1),
    "price times quantity must be at most 999,999,999,999.99"

data SavedBranch {
  name: Name,
  discount: Percent? = none,
  extra: Bool? = none,
  answer: SavedAnswer? = none,
  contents: List<SavedNode>,
}

SavedScheme is Json { is_saved = true }
SavedNode is Json { tag = :member("type") }

pub fn encode(scheme: Scheme) -> Text {
  contents = scheme.root.children.map(child => to_saved(child))
  written = json.encode_deep(SavedScheme {
    name: scheme.root.name,
    budget: scheme.budget,
    fee: if_set(scheme.rates.fee),
    tax: if_set(scheme.rates.tax),
    discount: scheme.root.discount,
    contents,
  }) catch _ {
    panic("a scheme is never nested too deep to write")
  }

  json.pretty(written) + "\n"
}

fn if_set(rate: Percent) -> Percent? {
  if rate == 0 { none } else { rate }
}

pub fn decode(bytes: [u8]) -> Scheme {
  claim if succeeds { is_well_formed(result.root) }

  saved = json.decode_saved<SavedScheme>(bytes) catch e { fail with_whole_path(e, bytes) }
  var last_id: Id = 0
  children = all_from_saved(saved.contents, edit last_id)
  scheme = Scheme {
    root: Node { id: 0, name: saved.name, kind: :package, discount: saved.discount, children },
    budget: saved.budget,
    rates: Rates { fee: saved.fee else 0, tax: saved.tax else 0 },
  }

  if scheme.flaw() is some(flaw) { fail flaw }
  scheme
}

// The library's message would hide an unknown field's name, but it's for whoever wrote the file.
fn with_whole_path(take error: json.Error, bytes: [u8]) -> json.Error {
  if error.path.ends_with(cut_mark) { error = uncut(error, bytes) }
  path = system.unquoted_line(error.path)
  error.with_logged_path(path)
}

fn uncut(error: json.Error, bytes: [u8]) -> json.Error {
  file = json.parse(bytes) catch _ { return error }
  error_within(file.root()) else json.Error { ..error, path: whole_name(error.path, file.root()) }
}

// Finds the row in a branch that can't be read, by reading each as a room's only row.
fn error_within(branch: json.Node) -> json.Error? {
  for index, row in try branch.at("contents").as_list() {
    alone = `{"name":"Room","contents":[` + row.json() + "]}"
    _ = json.decode_saved<SavedScheme>(alone) catch e {
      place = "contents[{index}]"
      if error_within(row) is some(inner) {
        return json.Error { ..inner, path: "{place}.{inner.path}" }
      }

      field = e.path.strip_prefix("contents[0].") else return json.Error { ..e, path: place }
      return json.Error { ..e, path: "{place}.{whole_name(field, row)}" }
    }
  }

  none
}

// The name of one of the object's fields, given as much of it as a path has.
fn whole_name(given: Str, object: json.Node) -> Text {
  if object.get(given) is not none { return given }
  start = given.strip_suffix(cut_mark) else return given
  fields = object.as_object() else return given
  fields.first_where(field => field.name.starts_with(start))?.name else given
}

fn to_saved(node: Node) -> SavedNode {
  extra: Bool? = if node.is_extra { true } else { none }
  answer: SavedAnswer? = match node.answer {
    :open => none
    :yes => :yes
    :no => :no
  }

  if node.kind is :item(lot) {
    quantity: Quantity? = if lot.quantity == 1 { none } else { lot.quantity }
    return :item(SavedItem {
      name: node.name,
      price: lot.price,
      quantity,
      discount: node.discount,
      extra,
      answer,
    })
  }

  contents = node.children.map(child => to_saved(child))
  branch = SavedBranch { name: node.name, discount: node.discount, extra, answer, contents }
  if node.kind is :group { :group(branch) } else { :package(branch) }
}

// Numbering gives out each id after `first`, as far as `last`, just once.
spec fn times_given(id: Id, first: Id, last: Id) -> Int {
  if first < id <= last { 1 } else { 0 }
}

fn all_from_saved(contents: [SavedNode], edit last_id: Id) -> List<Node> {
  claim last_id >= old last_id
  claim every id: Id {
    result.sum(node => id_count(node, id)) == times_given(id, old last_id, last_id)
  }

  var nodes = List<Node>()
  for saved in contents { nodes.push(from_saved(saved, edit last_id)) }

  nodes
}

fn from_saved(saved: SavedNode, edit last_id: Id) -> Node {
  claim last_id > old last_id
  claim every id: Id {
    id_count(result, id) == times_given(id, old last_id, last_id)
  }

  last_id += 1
  id = last_id
  match saved {
    :item(item) => Node {
      id,
      name: item.name,
      kind: :item(Lot { price: item.price, quantity: item.quantity else 1 }),
      is_extra: item.extra == true,
      answer: answer_from(item.answer),
      discount: item.discount,
    }
    :package(branch) | :group(branch) => Node {
      id,
      name: branch.name,
      kind: if saved is :group(_) { :group } else { :package },
      is_extra: branch.extra == true,
      answer: answer_from(branch.answer),
      discount: branch.discount,
      children: all_from_saved(branch.contents, edit last_id),
    }
  }
}

fn answer_from(saved: SavedAnswer?) -> Answer {
  match saved {
    none => :open
    some(:yes) => :yes
    some(:no) => :no
  }
}
