import ./driver { Driver, escape, left }
import ./samples { example_room, extra, group, item, living_room, package, room }
import ./scheme { max_nesting }

const clear_field = "\x15"
const backspace = "\x7f"

test "an outline is built from nothing" {
  var screen = Driver(room([]))
  screen.press("aPaint\r300\r")
  screen.press("gRug\r" + "aJute\r1,250.50\r" + "pLayered\r" + "aWool\r900\r" + "ePad\r40\r")
  layered = package("Layered", [item("Wool", 900), extra(item("Pad", 40))])
  expect screen.app.scheme().root
    == room([item("Paint", 300), group("Rug", [item("Jute", 1250.50), layered])])
}

test "a new row goes after a folded branch, and not into it" {
  var screen = Driver(living_room())
  screen.go_to("Rug")
  screen.press(left + "a")
  expect screen.shows("New item in “Room”")
  screen.press("Mirror\r80\r")
  expect screen.app.current().route == [3] and screen.app.current().name == "Mirror"
}

test "a row's name and price can be changed without touching its answer" {
  var screen = Driver(living_room())
  screen.go_to("Wool")
  screen.press("y\r kilim\r" + clear_field + "750\r")
  expect screen.line("(●)") == "(●) Wool kilim 750.00 750.00 agreed"
}

test "the budget can be set and cleared" {
  var screen = Driver(living_room())
  screen.press("b2999\r")
  expect screen.dimmed() == "Footstool"
  screen.press("b" + clear_field + "\r")
  expect screen.shows("No budget yet")
}

test "a number typed straight away replaces the amount, which Enter keeps and Backspace edits" {
  var screen = Driver(example_room(), 6500)
  screen.press("b7000\r")
  expect screen.app.scheme().budget == 7000
  screen.press("b\r")
  expect screen.app.scheme().budget == 7000
  screen.press("b{backspace}5\r")
  expect screen.app.scheme().budget == 7000.05

  screen.go_to("Jute")
  screen.press("\r\r350\r")
  expect screen.line("Jute") == "( ) Jute 350.00 350.00" and screen.shows("At least 3,480.00")
}

test "a mistake keeps the form open, with the cursor in the field to mend" {
  var screen = Driver(room([]))
  screen.press("a\r12,50\r")
  expect screen.shows("Type a name.")
  screen.press("Lamp\r\r")
  expect screen.shows("Type an amount")
  screen.press(clear_field + "12.50\r")
  expect screen.app.scheme().root == room([item("Lamp", 12.50)])
}

test "Esc closes a form and changes nothing" {
  var screen = Driver(living_room())
  screen.press(each("a", "e", "p", "g", "b", "\r") + "qd1" + escape)
  expect screen.app.form is none and screen.app.scheme().root == living_room()
  expect not screen.session.has_quit()
}

test "an extra can't be added to a group" {
  var screen = Driver(living_room())
  screen.go_to("Jute")
  screen.press("e")
  expect screen.shows("An option can't be optional.") and screen.app.form is none
}

test "nesting stops where the file could no longer be read" {
  var screen = Driver(room([]))
  screen.press("pBox\r".repeat(max_nesting + 1))
  expect screen.shows("more than 40 levels") and screen.app.current().route.size == max_nesting
}
