// Which moves ask first, through the real keys, in the example living room.
import ./driver { Driver, escape }
import ./samples { example_room }

const still_bought = "would still be bought, but no longer be part of the client's choice."

fn having_chosen(names: [Str]) -> Driver {
  var screen = Driver(example_room(), 6500)
  for name in names { screen.press_on(name, "y") }
  screen
}

fn Driver.carry(edit self, name: Str, destination: Str) {
  @press_on(name, "m")
  @press_on(destination, "m")
}

fn Driver.is_asking(self) -> Bool { @shows("This undoes a choice") }

fn Driver.parent_name(self) -> Text { @app.scheme().root.at(@app.current().parent_route()).name }

test "carrying a part out of a chosen package asks, and deleting it afterward doesn't" {
  var screen = having_chosen(["Velvet set"])
  before = copy screen.app.scheme()
  screen.carry("Velvet sofa", "Living room")
  expect screen.says("“Velvet sofa” {still_bought}")
  screen.press(escape)
  expect screen.app.scheme() == before and screen.parent_name() == "Velvet set"

  screen.carry("Velvet sofa", "Living room")
  screen.press("\r")
  expect screen.app.scheme().root.children.last()?.name == "Velvet sofa"
  expect screen.shows("Agreed 3,650.00")
  screen.press("d")
  expect not screen.is_asking() and screen.shows("Agreed 850.00")
}

test "moving a part out of a package asks only if that was chosen" {
  var screen = having_chosen(["Reading corner"])
  screen.press_on("Armchair", "<")
  expect screen.says("“Armchair” {still_bought}")
  screen.press("\r")
  expect screen.parent_name() == "Living room" and screen.shows("Agreed 1,820.00")

  screen = having_chosen([])
  screen.press_on("Armchair", "<")
  expect not screen.is_asking() and screen.shows("Agreed 1,610.00")
}

test "a part that goes from one chosen package to another is still chosen" {
  var screen = having_chosen(["Velvet set", "Reading corner"])
  screen.carry("Velvet sofa", "Reading corner")
  expect not screen.is_asking() and screen.shows("Agreed 4,620.00")
  expect screen.parent_name() == "Reading corner"
  screen.press("d")
  expect screen.says("“Velvet sofa” was chosen, and would be removed.")
}

test "an extra takes its own yes out of a chosen package, and a group has none to take" {
  var screen = having_chosen(["Footstool"])
  screen.carry("Footstool", "Living room")
  expect not screen.is_asking() and screen.parent_name() == "Living room"
  expect screen.shows("[✓] Footstool") and screen.shows("Agreed 4,070.00")
  screen.carry("Legs", "Living room")
  expect screen.says("“Legs” {still_bought}")
}

test "undoing a move into a chosen package asks" {
  var screen = having_chosen(["Reading corner"])
  screen.carry("Paint and labour", "Reading corner")
  expect not screen.is_asking() and screen.parent_name() == "Reading corner"
  screen.press("u")
  expect screen.says("“Paint and labour” {still_bought}")
  screen.press("\r")
  expect screen.app.scheme().root.children[0].name == "Paint and labour"
  expect screen.shows("Agreed 1,820.00")
}

test "a discount doesn't ask, and applies only to what's in its branch now" {
  var screen = having_chosen(["Antique mirror", "Reading corner"])
  screen.press("%20\r")
  expect not screen.is_asking() and screen.shows("Agreed 2,276.00")
  screen.carry("Antique mirror", "Reading corner")
  expect not screen.is_asking() and screen.shows("Agreed 2,146.00")
  expect screen.line("Antique mirror").starts_with("[✓] Antique mirror 520.00 520.00")
  screen.press(each("u", "<"))
  expect not screen.is_asking() and screen.shows("Agreed 2,276.00")
}

test "a choice that becomes a required part is said to be still bought" {
  var screen = having_chosen(["Reading corner"])
  screen.press("o")
  expect screen.says(
    "“Reading corner” would no longer be the client's choice. It would still be bought."
  )
}

test "a warning says that a row which was left out would be bought, and what Agreed would be" {
  var screen = having_chosen(["Linen three-seater"])
  screen.press_on("Leather corner sofa", "<")
  expect screen.says(
    "“Leather corner sofa” was left out, and would be back in play. It would be bought."
  )
  expect screen.says("Agreed would go from 2,750.00 to 7,350.00.")
  screen.press(escape)
  screen.press_on("Linen three-seater", "c")
  expect screen.says("Agreed would go from 2,750.00 to 850.00.")
  expect not screen.says("It would be bought.")
}

test "a warning's figures include the fee and tax, and aren't given if Agreed stays" {
  var screen = having_chosen([])
  screen.press_on("Antique mirror", "f10\r20\r" + "no")
  expect screen.says("“Antique mirror” would no longer be rejected. It would be bought.")
  expect screen.says("Agreed would go from 1,122.00 to 1,980.00.")
  screen.press(escape)
  screen.press("c")
  expect screen.says("“Antique mirror” would no longer be rejected.")
  expect not screen.says("It would be bought.") and not screen.says("Agreed would")
}

test "a warning about a row whose name is repeated gives its path, as it is before the change" {
  var screen = having_chosen(["Brass"])
  screen.press_on("Velvet set", "vd")
  expect screen.says(
    "“Seating / Velvet set (copy) / Legs / Brass” was chosen, and would be removed."
  )
  expect not screen.says("Agreed") and screen.shows("Agreed 3,830.00")
  screen.press("\r")
  expect screen.shows("Agreed 3,830.00")
}

test "deleting something rejected asks only if there's a yes inside it" {
  var screen = having_chosen(["Brass"])
  screen.press_on("Reading corner", "nd")
  expect not screen.is_asking() and not screen.shows("Reading corner")
  screen.press_on("Velvet set", "n\rd")
  expect screen.says("“Brass” was chosen, and would be removed.")
}
