import ./driver { Driver, clear_field, down, escape, left }
import ./edit_model { place_of }
import ./model { all_nodes, node_with_id }
import ./samples {
  Sketch, chosen, example_room, extra, group, item, nested, package, rejected, room, sketched,
  small_room,
}
import ./scheme { max_nesting }
import ./sessions { take_checked_step }
import ./steps { Action, Step }

fn example() -> Driver { Driver(example_room(), 6500, (80, 50)) }

// The lines of the screen, starting with the first that has this text.
fn Driver.lines_from(self, text: Str, count: Size) -> List<Text> {
  start = @lines().find(@line(text)) else panic("it's one of the lines")
  copy @lines()[start..start + count]
}

test "a copy of an option goes just after it, and has a price of its own" {
  var screen = example()
  screen.press_on("Wool kilim", "v")
  expect screen.lines_from("Jute", 4) == [
    "( ) Jute 320.00 320.00",
    "( ) Wool kilim 940.00 940.00",
    "( ) Wool kilim (copy) 940.00 940.00",
    "( ) Hand-knotted silk 2,400.00 2,400.00",
  ]
  expect screen.app.current().name == "Wool kilim (copy)" and screen.app.form is none
  screen.press("\r\r3,400\r")
  expect screen.line("(copy)") == "( ) Wool kilim (copy) 3,400.00 3,400.00 over by 30.00"
  expect screen.dimmed() == "Wool kilim (copy)"
  expect screen.line("Wool kilim") == "( ) Wool kilim 940.00 940.00"
  expect screen.shows("At most 11,520.00")
}

test "a copy of a package brings the answers inside it, and then goes its own way" {
  var screen = example()
  screen.press_on("Footstool", "n")
  screen.press_on("Velvet set", "v")
  original = screen.lines_from("Velvet set", 6)
  expect original[0] == "▾ ( ) Velvet set 2,800.00 2,980.00"
  expect screen.lines_from("Footstool", 8) == [
    "[×] Footstool 420.00 420.00 left out",
    "▾ ( ) Velvet set (copy) 2,800.00 2,980.00",
    "Velvet sofa 2,800.00 2,800.00",
    "▾ Legs · pick one 0.00 180.00",
    "( ) Oak 0.00 0.00",
    "( ) Brass 180.00 180.00",
    "[×] Footstool 420.00 420.00 left out",
    "( ) Leather corner sofa 4,600.00 4,600.00",
  ]
  screen.press(down + "\r\r2,200\r")
  expect screen.line("(copy)") == "▾ ( ) Velvet set (copy) 2,200.00 2,380.00"
  expect screen.lines_from("Velvet set", 6) == original
  screen.press(down.repeat(3) + "y")
  expect screen.shows("Agreed 3,230.00") and screen.shows("Legs · Brass")
  expect screen.line("Legs") == "▾ Legs · pick one 0.00 180.00 left out"
}

test "a copy of a folded branch is unfolded, and has its own quantities and discount" {
  var screen = example()
  screen.press_on("Lined linen", "\r\r61.35\r" + "x14.5\r")
  screen.press_on("Curtains", "%25\r" + left + "v")
  expect screen.lines_from("Curtains", 3) == [
    "▸ ( ) Curtains 787.18 787.18",
    "▾ ( ) Curtains (copy) 787.18 787.18",
    "Lined linen 667.18 667.18",
  ]
  screen.press("%{clear_field}\r")
  expect screen.lines_from("Curtains", 2)
    == ["▸ ( ) Curtains 787.18 787.18", "▾ ( ) Curtains (copy) 1,049.58 1,049.58"]
}

test "a copy of a chosen extra is chosen, so only undoing it asks" {
  var screen = example()
  screen.press_on("Antique mirror", "y")
  expect screen.shows("Agreed 1,500.00")
  screen.press("v")
  expect screen.app.history.held is none and screen.shows("Agreed 2,150.00")
  expect screen.dimmed() == "Leather corner sofa, Hand-knotted silk"
  expect screen.line("silk").ends_with("over by 330.00")
  screen.press("u")
  expect screen.says("“Antique mirror (copy)” was chosen, and would be removed.")
  screen.press("\r")
  expect screen.shows("Agreed 1,500.00") and not screen.shows("(copy)")
}

test "a copy of a group is another open question, and is undone in one step" {
  var screen = example()
  screen.press_on("Windows", "v")
  expect screen.shows("At least 3,830.00") and screen.shows("At most 11,570.00")
  screen.press("s")
  expect screen.shows("Which one for Windows?") and screen.shows("Which one for Windows (copy)?")
  screen.press(escape)
  screen.press("u")
  expect screen.app.scheme().root == example_room() and screen.shows("At least 3,450.00")
}

test "a copy can be copied" {
  var screen = example()
  screen.press_on("Paint and labour", "vv")
  expect screen.lines_from("Paint", 3) == [
    "Paint and labour 850.00 850.00 agreed",
    "Paint and labour (copy) 850.00 850.00 agreed",
    "Paint and labour (copy) (copy) 850.00 850.00 agreed",
  ]
  expect screen.shows("Agreed 2,550.00")
}

test "v copies nothing on the room, or while a row is carried" {
  var screen = example()
  screen.press("v")
  expect screen.shows("That can't be done to the whole room.")
  screen.press_on("Jute", "mv" + escape)
  screen.press("u")
  expect screen.app.scheme().root == example_room() and screen.shows("There's nothing to undo.")
}

test "v is a letter in a form, and does nothing in a warning" {
  var screen = Driver(room([chosen(extra(item("Sto", 5)))]))
  screen.press_on("Sto", "\rve\r\r" + "dv")
  expect screen.says("“Stove” was chosen, and would be removed.")
  screen.press(escape)
  expect screen.app.scheme().root == room([chosen(extra(item("Stove", 5)))])
}

test "a copy of a group's pick isn't picked, but keeps the answers inside it" {
  // An extra that has become an option is still marked as an extra.
  set = Node { ..package("Set", [chosen(extra(item("Stool", 4)))]), is_extra: each(false, true) }
  var screen = Driver(room([group("Seating", [chosen(set)])]))
  screen.press_on("Set", "v")
  expect screen.app.scheme().root
    == room([group("Seating", [chosen(set), Node { ..set, name: "Set (copy)" }])])
  expect screen.line("(copy)") == "▾ ( ) Set (copy) 4.00 4.00 left out"
  expect screen.shows("Agreed 4.00")
}

test "a copy of a rejected extra, or of an option that's ruled out, is rejected" {
  var screen = Driver(room([
    group("Rug", [rejected(item("Jute", 3)), item("Wool", 9)]),
    rejected(extra(item("Lamp", 5))),
  ]))
  screen.press_on("Jute", "v")
  screen.press_on("Lamp", "v")
  expect screen.shows("(×) Jute (copy)") and screen.shows("[×] Lamp (copy)")
  expect screen.shows("At least 9.00") and screen.shows("At most 9.00")
}

test "a copy is unfolded throughout, even where an earlier one was folded and undone" {
  var screen = example()
  screen.press_on("Legs", left)
  screen.press_on("Velvet set", "v" + down + down + left.repeat(3) + "u")
  screen.press_on("Velvet set", "v")
  expect screen.line("Legs").starts_with("▸")
  expect screen.lines_from("(copy)", 4)[2..]
    == ["▾ Legs · pick one 0.00 180.00", "( ) Oak 0.00 0.00"]
}

test "a row can be copied however deep the outline is" {
  var screen = Driver(room([nested(max_nesting, item("Cushion", 5))]))
  screen.press_on(each("Box", "Cushion"), "v")
  expect screen.shows("Agreed 10.00")
}

// Copies a row, and then revises each row of the copy and of the original, in the same session.
fn revise_copy_and_original(root: Node, drawn: Step) {
  var screen = Driver(root)
  take_checked_step(edit screen, Step { ..drawn, action: :copy_row })
  (parent, index) = place_of(screen.app.scheme().root, screen.app.cursor) else return
  (original, made) = (parent.children[index - 1], parent.children[index])
  for row, target in all_nodes(screen.app.scheme().root) {
    is_in_copy = node_with_id(made, target.id) is not none
    if not is_in_copy and node_with_id(original, target.id) is none { continue }
    other = if is_in_copy { original.id } else { made.id }
    for action in [Action.rename, :reprice, :set_quantity, :set_discount, :clear_discount] {
      untouched = node_with_id(screen.app.scheme().root, other) else panic("it's there")
      take_checked_step(edit screen, Step { ..drawn, row: u8(row), action })
      if screen.app.form_refusal is not none { screen.press(escape) }  // A branch has no quantity.
      expect node_with_id(screen.app.scheme().root, other) == untouched
    }
  }
}

test "revising a copy never changes its original, nor the other way round" (
  sketch: Sketch,
  drawn: Step,
) {
  set_time_limit(120s)
  revise_copy_and_original(sketched(sketch), drawn)
  revise_copy_and_original(small_room(), drawn)
}
