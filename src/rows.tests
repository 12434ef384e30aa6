import ./pricing { price_of }
import ./samples {
  Sketch, chosen, extra, group, item, package, rejected, room, sketched, small_room,
}

fn names(root: Node, standing: Standing) -> Text {
  rows_of(root).filter(row => row.standing == standing).map(row => Text(row.name)).join(", ")
}

test "only required parts are agreed before the client answers" {
  expect names(small_room(), :agreed) == "Room, Paint, Seating, Rug"
  expect names(small_room(), :left_out) == ""
  expect agreed_subtotal(small_room()) == 300
}

test "a pick leaves the other options out, with all that's in them" {
  set = package("Set", [item("Sofa", 2000), chosen(extra(item("Stool", 400)))])
  root = room([group("Seating", [chosen(item("Bench", 500)), set])])
  expect names(root, :left_out) == "Set, Sofa, Stool"
  expect agreed_subtotal(root) == 500
}

test "a pick counts only once its package is agreed" {
  corner = extra(package("Corner", [group("Chair", [chosen(item("Oak", 700)), item("Ash", 5)])]))
  expect agreed_subtotal(room([corner])) == 0
  expect agreed_subtotal(room([rejected(corner)])) == 0
  expect agreed_subtotal(room([chosen(corner)])) == 700
}

test "each row's route leads to its node" (sketch: Sketch) {
  root = sketched(sketch)
  rows = rows_of(root)
  expect rows.size == sketch.size + 1
  for position, row in rows {
    expect Int(row.id) == position and root.at(row.route).id == row.id
  }
}

test "what's agreed never costs more than the cheapest outcome" (sketch: Sketch) {
  expect agreed_subtotal(sketched(sketch)) <= price_of(sketched(sketch), :cheapest)
}
