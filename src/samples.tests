// Outlines for the other tests to use.
import ./costs { Count, Lot, Percent, Quantity }
import ./money { Money, Price }
import ./outline { Answer, Id, Kind, Name, Node }
import ./scheme_file

pub const example_file: [u8] = embed "../examples/living-room.json"

// The living room that README.md starts from.
pub fn example_room() -> Node { scheme_file.decode(example_file).root }

fn node(name: Str, kind: Kind, children: [Node]) -> Node {
  Node { id: 0, name: Name(name), kind, children: copy children }
}

pub fn item(name: Str, price: Price, quantity: Quantity = 1) -> Node {
  node(name, :item(Lot { price, quantity }), [])
}

pub fn package(name: Str, parts: [Node]) -> Node { node(name, :package, parts) }
pub fn group(name: Str, options: [Node]) -> Node { node(name, :group, options) }
pub fn extra(part: Node) -> Node { Node { ..part, is_extra: true } }
pub fn chosen(option: Node) -> Node { Node { ..option, answer: :yes } }
pub fn rejected(option: Node) -> Node { Node { ..option, answer: :no } }
pub fn discounted(discount: Percent, row: Node) -> Node { Node { ..row, discount } }

// Wraps a row in packages called Box, so that in a room it's this many levels deep.
pub fn nested(depth: Int, innermost: Node) -> Node {
  var nest = innermost
  for _ in 1..depth { nest = package("Box", [nest]) }
  nest
}

// The top of an outline, in which every node has an id of its own.
pub fn room(parts: [Node]) -> Node {
  var root = package("Room", parts), next: Id = 0
  number(edit root, edit next)
  root
}

fn number(edit branch: Node, edit next: Id) {
  branch.id = next
  next += 1
  for edit child in branch.children { number(edit child, edit next) }
}

// A smaller room than the example, with round prices. It costs from 1,600 to 4,450.
pub fn small_room() -> Node {
  room([
    item("Paint", 300),
    group("Seating", [
      item("Linen sofa", 1000),
      package("Velvet set", [item("Velvet sofa", 2000), extra(item("Footstool", 400))]),
    ]),
    group("Rug", [item("Jute", 300), item("Wool", 900)]),
    extra(package("Reading corner", [item("Armchair", 700), item("Lamp", 150)])),
  ])
}

// Prices are small, so that ties are common, and so is spending the budget exactly.
pub type SmallAmount = Int where 0 <= it <= 9
pub type SmallQuantity = Count where 0.01 <= it <= 3
pub type Shape = item(SmallAmount) | package | group

pub data SketchRow {
  depth: u8,
  shape: Shape,
  quantity: SmallQuantity?,
  discount: Percent?,
  is_extra: Bool,
  answer: Answer,
}

pub type Sketch = List<SketchRow> where it.size <= 12

// Builds an outline from generated rows, leaving open each answer that couldn't have been given.
pub fn sketched(sketch: Sketch) -> Node {
  var root = package("Room", [])
  for number, row in sketch { add_row(edit root, row, "Row {number}", row.depth % 4) }
  room(root.children)
}

fn add_row(edit parent: Node, row: SketchRow, name: Str, depth: Int) {
  if depth > 0
      and parent.children.find_last_where(child => child.kind is not :item(_)) is some(at) {
    return add_row(edit parent.children[at], row, name, depth - 1)
  }

  can_answer = match (parent.kind, row.answer) {
    (:group, :yes) => parent.children.all(option => option.answer != :yes)
    (:group, _) => not parent.children.is_empty()
    else => row.is_extra
  }

  kind: Kind = match row.shape {
    :item(amount) => :item(Lot { price: Price(Money(amount)), quantity: row.quantity else 1 })
    :package => :package
    :group => :group
  }

  answer: Answer = if can_answer { row.answer } else { :open }
  parent.children.push(Node {
    ..node(name, kind, []),
    is_extra: row.is_extra,
    answer,
    discount: row.discount,
  })
}

// Gives rows some of the same few names, of which one is the room's, and two differ only in case.
pub fn with_namesakes(take branch: Node, draws: [u8]) -> Node {
  names = ["Legs", "legs", "Room"]
  for edit child in branch.children {
    if draws.get(Int(child.id) - 1) is some(draw) and names.get(draw % 4) is some(name) {
      child.name = Name(name)
    }

    child = with_namesakes(child, draws)
  }

  branch
}
