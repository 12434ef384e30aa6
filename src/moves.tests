import ./driver { Driver, escape, left, shift_down, shift_left, shift_right, shift_up }
import ./model { all_nodes }
import ./outline { Id }
import ./rows { row_with_id, rows_of }
import ./samples {
  Sketch, chosen, example_room, extra, group, item, package, rejected, room, sketched, small_room,
}

fn names(screen: Driver) -> Text {
  screen.app.visible_rows().map(row => ">".repeat(row.route.size) + row.name)[1..].join(" ")
}

fn rug_and_corner() -> Node {
  room([
    group("Rug", [rejected(item("Jute", 300)), chosen(item("Wool", 900))]),
    rejected(extra(package("Corner", [item("Lamp", 150)]))),
    chosen(extra(item("Vase", 40))),
  ])
}

test "reordering keeps every answer, and doesn't ask" {
  var screen = Driver(rug_and_corner())
  screen.press_on("Wool", "K")
  screen.press_on("Rug", "JJJ")
  expect names(screen) == ">Corner >>Lamp >Vase >Rug >>Wool >>Jute"
  expect screen.shows("(●) Wool") and screen.shows("(×) Jute") and screen.shows("no further")
}

test "taking a pick out of its group says so first" {
  var screen = Driver(rug_and_corner())
  screen.press_on("Wool", "<")
  expect screen.shows("“Wool” would no longer be the client's choice.")
  expect screen.shows("“Jute” would no longer be rejected.")
  expect screen.app.scheme().root == rug_and_corner()
  screen.press("\r")
  expect names(screen) == ">Rug >>Jute >Wool >Corner >>Lamp >Vase"
}

test "moving into or out of a rejected package says so first" {
  var screen = Driver(rug_and_corner())
  screen.press_on("Vase", ">")
  expect screen.shows("“Vase” was chosen, and would no longer count.")
  screen.press(escape)
  screen.press_on("Lamp", "<")
  expect screen.shows("“Lamp” was left out, and would be back in play.")
}

test "a chosen extra stays chosen in another package" {
  var screen = Driver(room([package("Shelf", []), chosen(extra(item("Vase", 40)))]))
  screen.press_on("Shelf", left)
  screen.press_on("Vase", ">")
  expect names(screen) == ">Shelf >>Vase" and screen.shows("[✓] Vase")
}

test "a row is carried anywhere in one move" {
  var screen = Driver(small_room())
  screen.press_on("Lamp", "m")
  screen.go_to("Velvet sofa")
  expect screen.shows("Move “Lamp” into “Velvet set”, after “Velvet sofa”?")
  screen.press("m")
  expect screen.app.current().name == "Lamp" and screen.app.current().route == [1, 1, 1]
}

test "a branch can't be put inside itself, and Esc gives up the move" {
  var screen = Driver(small_room())
  screen.press_on("Seating", "m")
  screen.press_on("Velvet set", "dm")
  expect screen.shows("inside itself") and screen.app.carried is not none
  screen.press(escape)
  expect screen.app.carried is none and screen.app.scheme().root == small_room()
}

test "while a row is carried, a form's key does nothing" {
  var screen = Driver(example_room(), 6500)
  screen.press_on("Antique mirror", "m")
  screen.go_to("Rug")
  for key in ["e", "x", "a", "b", "p", "g", "\r", "%", "f"] {
    screen.press(key)
    expect not screen.app.has_dialog() and screen.shows("Move “Antique mirror” into “Rug”?")
  }

  screen.press(escape)
  screen.press("u")
  expect screen.shows("There's nothing to undo.")
}

test "an extra is an option while it's in a group, and an extra again once it's out" {
  var screen = Driver(example_room(), 6500)
  screen.press_on("Antique mirror", "m")
  screen.press_on("Rug", "m")
  expect not screen.app.has_dialog()
  expect screen.shows("( ) Antique mirror") and screen.shows("At most 9,870.00")
  screen.press("<")
  expect not screen.app.has_dialog() and screen.shows("Agreed 850.00")
  expect screen.shows("[ ] Antique mirror") and screen.shows("At most 10,520.00")
}

test "a row can't go into an item" {
  var screen = Driver(small_room())
  screen.press_on("Seating", ">")
  expect screen.shows("no package or group just above")
}

test "Shift and an arrow moves a row too" {
  var screen = Driver(room([package("Shelf", []), item("Vase", 40)]))
  screen.press_on("Shelf", shift_down)
  expect names(screen) == ">Vase >Shelf"
  screen.press(shift_up)
  screen.press_on("Vase", shift_right)
  expect names(screen) == ">Shelf >>Vase"
  screen.press(shift_left)
  expect names(screen) == ">Shelf >Vase"
}

test "a row can be put down after the branch that it came from has been folded" {
  var screen = Driver(small_room())
  screen.press_on("Lamp", "m" + left + left)
  expect not screen.shows("Armchair")
  screen.press_on("Paint", "m")
  expect screen.app.current().name == "Lamp" and screen.app.current().route == [1]
}

test "a row that stays in its folded branch after a warning is brought back into view" {
  var screen = Driver(rug_and_corner())
  screen.press_on("Wool", "m" + left + left)
  screen.press_on("Vase", "m")
  expect screen.shows("“Wool” would no longer be the client's choice.")
  screen.press(escape)
  expect screen.app.current().name == "Wool" and screen.shows("(●) Wool")
  expect screen.app.scheme().root == rug_and_corner()
}

fn ids_of(node: Node) -> List<Id> { all_nodes(node).map(inner => inner.id) }

test "any row can go to any place outside itself, and the others keep their order" (
  sketch: Sketch,
) {
  before = sketched(sketch)
  for row in rows_of(before)[1..] {
    moved = ids_of(before.at(row.route))
    for anchor in rows_of(before).filter(other => not moved.has(other.id)) {
      var places = List<Place>()
      if not anchor.route.is_empty() { places.append([:before(anchor.id), :after(anchor.id)]) }
      if anchor.kind is not :item(_) { places.push(:end_of(anchor.id)) }
      for place in places {
        after = move(before, row, place)
        landed = row_with_id(after, row.id)
        parent = after.at(landed.parent_route())
        expect match place {
          :before(id) => parent.children[landed.index() + 1].id == id
          :after(id) => parent.children[landed.index() - 1].id == id
          :end_of(id) => parent.id == id and landed.index() == parent.children.size - 1
        }

        expect after.at(landed.route).children == before.at(row.route).children
        expect ids_of(after).filter(id => not moved.has(id))
          == ids_of(before).filter(id => not moved.has(id))
      }
    }
  }
}

test "a place inside an item is refused" {
  root = room([item("Paint", 300), item("Vase", 40)])
  expect move(root, row_with_id(root, 2), :end_of(1)) fails :into_item
}
