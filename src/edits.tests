import ./driver { Driver, delete, left }
import ./samples { chosen, example_room, group, item, rejected, room, small_room }

test "deleting a row leaves the cursor on the one that takes its place, and can be undone" {
  var screen = Driver(small_room())
  screen.press_on("Seating", "d")
  expect not screen.shows("Velvet") and screen.app.current().name == "Rug"
  screen.press("u")
  expect screen.app.scheme().root == small_room()
}

test "deleting a branch warns of a pick that's folded away inside it" {
  var screen = Driver(room([group("Rug", [chosen(item("Jute", 300))])]))
  screen.press_on("Rug", left + "d")
  expect screen.shows("“Jute” was chosen, and would be removed.")
  screen.press("\r")
  expect screen.app.scheme().root == room([]) and screen.app.current().name == "Room"
}

test "deleting the last option that's left warns that the others come back" {
  var screen = Driver(room([group("Rug", [rejected(item("Jute", 300)), item("Wool", 900)])]))
  screen.press_on("Wool", "d")
  expect screen.shows("“Jute” would no longer be rejected.")
  screen.press("\r")
  expect screen.line("Rug") == "▾ Rug · pick one 300.00 300.00"
}

test "a part can be made an extra, and an option can't" {
  var screen = Driver(small_room())
  screen.press_on("Paint", "o")
  expect screen.shows("[ ] Paint") and screen.shows("At least 1,300.00")
  screen.press_on("Jute", "o")
  expect screen.shows("An option can't be optional.")
}

test "a group can become a package, with a warning if it had a pick" {
  var screen = Driver(room([group("Rug", [chosen(item("Jute", 300)), item("Wool", 900)])]))
  screen.press_on("Rug", "t")
  expect screen.shows("“Wool” was left out, and would be back in play.")
  screen.press("\r")
  expect screen.line("Rug") == "▾ Rug 1,200.00 1,200.00"
}

test "the room itself stays a package" {
  var screen = Driver(small_room())
  screen.press(each("d", "o", "t"))
  expect screen.shows("whole room") and screen.app.scheme().root == small_room()
}

test "the Delete key deletes a row, without asking if nothing in it is chosen" {
  var screen = Driver(example_room(), 6500)
  screen.press_on("Jute", delete)
  expect not screen.shows("Jute") and screen.shows("At least 4,070.00")
  screen.press("u")
  expect screen.shows("Jute") and screen.shows("At least 3,450.00")
}
