// The outline as a flat list, in which each node knows where it stands with the client.
part proofs/rows

import ./costs { Percent }
import ./money { Money }
import ./outcomes { agreed_cents, agreed_share, discount_at, discount_taken, is_route }
import ./outline { Answer, Id, Kind, Name, Node, node_at }
import ./standings { is_agreed, is_in_chosen, is_left_out, is_rejected, is_row_of }
import ./well_formed { has_unique_ids, id_count }

// What a node is to its parent. The client is asked only about extras and options.
pub type Role = part | extra | option

// Whether a node will be bought. None stands better than its parent does.
pub type Standing = agreed | undecided | left_out

pub data Row {
  id: Id,
  name: Name,
  kind: Kind,
  answer: Answer,
  // The discount that it takes: its own, or else that of the nearest branch around it with one.
  discount: Percent?,
  route: List<Int> = [],
  role: Role = :part,
  standing: Standing = :agreed,
  // Whether the client has said yes to this node, or to one that it's in.
  is_in_chosen: Bool = false,
}

pub fn Row.parent_route(self) -> [Int] {
  require not @route.is_empty()

  @route[..@route.size - 1]
}

// Its position among its parent's children.
pub fn Row.index(self) -> Int { @route.last() else panic("the root has no parent") }

// Whether this is the other row, or is inside it.
pub fn Row.is_within(self, other: Row) -> Bool {
  claim result == other.route.is_prefix_of(@route)

  @route.first_items(other.route.size) == other.route
}

// The room itself doesn't count as one.
pub fn Row.is_empty_package(self, root: Node) -> Bool {
  @kind is :package and not @route.is_empty() and root.at(@route).children.is_empty()
}

pub fn Row.agreed_price(self) -> Money {
  if @standing == :agreed and @kind is :item(lot) { lot.cost(@discount) } else { 0 }
}

spec fn agreed_sum(rows: [Row]) -> Int { rows.sum(row => row.agreed_price().units) }

// Lists the root and everything in it, with each node before its children.
pub fn rows_of(root: Node) -> List<Row> {
  // Every row is right, and none is missing.
  claim every row: Row { result.has(row) == is_row_of(root, row) }
  claim agreed_sum(result) == agreed_cents(root, none)

  var rows = List<Row>()
  add_rows(edit rows, proof_only(root), root, Row {
    id: root.id,
    name: root.name,
    kind: root.kind,
    answer: root.answer,
    discount: root.discount,
  })

  rows
}

pub fn row_with_id(root: Node, id: Id) -> Row {
  claim is_row_of(root, result) and result.id == id

  rows_of(root).first_where(row => row.id == id)
    else panic("the id is that of a row in the outline")
}

// What the client has committed to so far, before fee and tax.
pub fn agreed_subtotal(root: Node) -> Money {
  claim result.units == agreed_cents(root, none)

  rows_of(root).sum(row => row.agreed_price())
}

fn add_rows(edit rows: List<Row>, root: ProofOnly<Node>, node: Node, row: Row) {
  proved require is_row_of(root, row) and node == node_at(root, row.route)

  claim every other: Row {
    rows.has(other)
      == ((old rows).has(other) or (is_row_of(root, other) and row.route.is_prefix_of(other.route)))
  } by {
    row_inside(root, row, other)
  }

  spec added = if row.standing == :agreed { agreed_cents(node, row.discount) } else { 0 }
  claim agreed_sum(rows) == agreed_sum(old rows) + added

  rows.push(row)
  if node.kind is :item(_) { return }
  has_pick = node.has_pick()
  for index, child in node.children {
    invariant every other: Row {
      rows.has(other)
        == ((old rows).has(other)
          or other == row
          or (is_row_of(root, other) and is_under(row.route, index, other.route)))
    }

    invariant agreed_sum(rows)
      == agreed_sum(old rows)
        + if row.standing == :agreed {
          node.children[..index].sum(done => agreed_share(node.kind, done, row.discount))
        } else {
          0
        }

    proof one_step_further(root, row.route, index)
    role = role_of(child, node.kind)
    add_rows(edit rows, root, child, Row {
      id: child.id,
      name: child.name,
      kind: child.kind,
      answer: child.answer,
      discount: child.discount else row.discount,
      route: copy row.route + [index],
      role,
      standing: standing_of(row.standing, role, child.answer, has_pick),
      is_in_chosen: row.is_in_chosen or child.answer == :yes,
    })
  }
}

pub fn role_of(node: Node, parent: Kind) -> Role {
  if parent is :group { :option } else if node.is_extra { :extra } else { :part }
}

table standing_of(parent: Standing, role: Role, answer: Answer, has_pick: Bool) -> Standing {
  :left_out | _       | _     | _    => :left_out
  _         | _       | :no   | _    => :left_out
  _         | _       | :yes  | _    => parent
  _         | :part   | :open | _    => parent
  _         | :option | :open | true => :left_out
  _         | _       | :open | _    => :undecided
}
