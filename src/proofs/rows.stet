// The proof that the rows are right follows a route one step further at a time.
part of rows

pub proof fn one_step_further(root: Node, route: [Int], index: Int) {
  require is_route(root, route)

  spec parent = node_at(root, route)
  spec further = route + [index]
  claim is_route(root, further)
    == (parent.kind is not :item(_) and 0 <= index < parent.children.size)
  claim if 0 <= index < parent.children.size {
    child = parent.children[index]
    node_at(root, further) == child
      and is_left_out(root, further) == (is_left_out(root, route) or is_rejected(parent, index))
      and is_agreed(root, further) == (is_agreed(root, route) and is_agreed(parent, [index]))
      and is_in_chosen(root, further) == (is_in_chosen(root, route) or child.answer == :yes)
      and discount_at(root, further, none) == discount_taken(child, discount_at(root, route, none))
  }

  discount_further(root, route, index, none)
  if route.size > 0 { one_step_further(root.children[route[0]], route[1..], index) }
}

proof fn discount_further(root: Node, route: [Int], index: Int, around: Percent?) {
  require is_route(root, route)

  claim if node_at(root, route).children.get(index) is some(child) {
    discount_at(root, route + [index], around)
      == discount_taken(child, discount_at(root, route, around))
  }

  if route.size > 0 {
    discount_further(root.children[route[0]], route[1..], index, discount_taken(root, around))
  }
}

// A route that leads somewhere also leads to each node on the way.
proof fn part_of_route(root: Node, route: [Int], size: Int) {
  claim if is_route(root, route) and 0 <= size <= route.size { is_route(root, route[..size]) }

  if is_route(root, route) and 0 < size <= route.size {
    part_of_route(root.children[route[0]], route[1..], size - 1)
  }
}

// A row inside another is that one, or is inside one of its children.
proof fn row_inside(root: Node, outer: Row, inner: Row) {
  require is_row_of(root, outer)

  claim if is_row_of(root, inner) and outer.route.is_prefix_of(inner.route) and inner != outer {
    inner.route.size > outer.route.size
      and outer.kind is not :item(_)
      and 0 <= inner.route[outer.route.size] < node_at(root, outer.route).children.size
  }

  depth = outer.route.size
  if is_row_of(root, inner) and outer.route.is_prefix_of(inner.route) and inner.route.size > depth {
    part_of_route(root, inner.route, depth + 1)
    one_step_further(root, outer.route, inner.route[depth])
  }
}

// The inner route goes on from the outer one, into one of the first `count` children there.
spec fn is_under(outer: [Int], count: Int, inner: [Int]) -> Bool {
  outer.is_prefix_of(inner) and inner.size > outer.size and 0 <= inner[outer.size] < count
}

// What a row says about its place in its parent.
pub proof fn row_in_parent(root: Node, row: Row) {
  require is_row_of(root, row)

  claim is_route(root, row.route)
  claim if row.route.size == 0 {
    row.role == :part
  } else {
    (route, index) = (row.route[..row.route.size - 1], row.route[row.route.size - 1])
    parent = node_at(root, route)
    is_route(root, route)
      and parent.kind is not :item(_)
      and 0 <= index < parent.children.size
      and parent.children[index] == node_at(root, row.route)
      and row.role == role_of(parent.children[index], parent.kind)
  }

  if row.route.size == 0 { return }
  last = row.route.size - 1
  part_of_route(root, row.route, last)
  one_step_further(root, row.route[..last], row.route[last])
}

// A route's last step leads from the node's parent.
pub proof fn child_at(root: Node, route: [Int]) {
  claim if route.size > 0 {
    (above, index) = (route[..route.size - 1], route[route.size - 1])
    if is_route(root, above) and 0 <= index < node_at(root, above).children.size {
      node_at(root, route) == node_at(root, above).children[index]
    }
  }
}

pub proof fn one_row_per_id(root: Node) {
  require has_unique_ids(root)

  claim every a: Row, b: Row {
    if is_row_of(root, a) and is_row_of(root, b) and a.id == b.id { a == b }
  } by {
    counted_twice(root, a.route, b.route, a.id)
  }
}

spec fn leads_to(root: Node, route: [Int], id: Id) -> Bool {
  is_route(root, route) and node_at(root, route).id == id
}

proof fn counted(root: Node, route: [Int], id: Id) {
  claim if leads_to(root, route, id) { id_count(root, id) >= 1 }

  if route.size > 0 and is_route(root, route) { counted(root.children[route[0]], route[1..], id) }
}

proof fn counted_twice(root: Node, a: [Int], b: [Int], id: Id) {
  claim if leads_to(root, a, id) and leads_to(root, b, id) and a != b { id_count(root, id) >= 2 }

  if not (leads_to(root, a, id) and leads_to(root, b, id) and a != b) { return }
  if a.size > 0 { counted(root.children[a[0]], a[1..], id) }
  if b.size > 0 { counted(root.children[b[0]], b[1..], id) }
  if a.size > 0 and b.size > 0 and a[0] == b[0] {
    counted_twice(root.children[a[0]], a[1..], b[1..], id)
  }
}
