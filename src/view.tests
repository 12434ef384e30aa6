import ./charges { Rates }
import ./driver { Driver, end, escape, left, right }
import ./model { finishes, range_of }
import ./money { Money, Price }
import ./rows { rows_of }
import ./samples {
  Sketch, SmallAmount, example_room, extra, group, item, nested, room, sketched, small_room,
}
import ./scheme { Scheme, max_nesting }

test "each branch shows its cheapest and dearest outcome" {
  screen = Driver(small_room(), 3000)
  expect screen.line("Budget")
    == "█ Agreed 300.00 ▒ At least 1,600.00 ░ At most 4,450.00 ┃ Budget 3,000.00"
  expect screen.line("Seating") == "▾ Seating · pick one 1,000.00 2,400.00"
  expect screen.line("Velvet set") == "▾ ( ) Velvet set 2,000.00 2,400.00"
  expect screen.line("Paint") == "Paint 300.00 300.00 agreed"
}

test "what's out of reach is dim, and says by how much" {
  expect Driver(small_room(), 3000).dimmed() == ""
  expect Driver(small_room(), 2999.99).dimmed() == "Footstool"

  screen = Driver(small_room(), 2500)
  expect screen.dimmed() == "Velvet set, Velvet sofa, Footstool"
  expect screen.line("Footstool") == "[ ] Footstool 400.00 400.00 over by 500.00"
}

test "nothing dims without a budget" { expect Driver(small_room()).dimmed() == "" }

test "the line below the outline prices the row under the cursor" {
  var screen = Driver(small_room(), 2500)
  screen.go_to("Wool")
  expect screen.shows("With this, the cheapest finish is 2,200.00, which leaves 300.00.")
  screen.go_to("Velvet set")
  expect screen.shows("With this, the cheapest finish is 2,600.00, which is 100.00 over budget.")
}

test "a group with no options says so" {
  expect Driver(room([group("Rug", [])])).line("Rug") == "▾ Rug · no options yet 0.00 0.00"
}

test "Left goes up to a branch and then folds it, and Right unfolds it" {
  var screen = Driver(small_room())
  screen.press_on("Wool", left + left)
  expect screen.line("Rug") == "▸ Rug · pick one 300.00 900.00" and not screen.shows("Wool")
  screen.press(right)
  expect screen.shows("Wool")
}

test "a screen of any size can be drawn" (columns: u8, rows: u8) {
  _ = Driver(small_room(), 2500, (Int(columns), Int(rows)))
}

test "options dim as choices use up the money" {
  var screen = Driver(small_room(), 3000)
  screen.press_on("Reading corner", "y")
  expect screen.dimmed() == "Velvet set, Velvet sofa, Footstool, Wool"
  expect screen.line("Reading corner") == "▾ [✓] Reading corner 850.00 850.00"
  expect screen.shows("Agreed 1,150.00")
}

test "a passed-over option stays bright inside a dim branch, if switching to it fits" {
  var screen = Driver(example_room(), 4400, (80, 40))
  screen.press_on("Brass", "y")
  dimmed = screen.dimmed()
  expect dimmed.contains("Seating, Velvet set, Velvet sofa, Legs, Brass")
  expect not dimmed.contains("Oak") and not dimmed.contains("Linen three-seater")
}

test "choosing an extra picks the option that it's in" {
  var screen = Driver(small_room())
  screen.press_on("Footstool", " ")
  expect screen.shows("(●) Velvet set") and screen.shows("Agreed 2,700.00")
  expect screen.line("Linen sofa") == "( ) Linen sofa 1,000.00 1,000.00 left out"
}

test "switching a pick asks first, and a second y doesn't answer" {
  var screen = Driver(small_room())
  screen.press_on("Jute", "y")
  screen.press_on("Wool", "yy")
  expect screen.shows("“Jute” would no longer be the client's choice.")
  screen.press(escape)
  expect screen.shows("(●) Jute") and not screen.shows("would no longer")
  screen.press("y\r")
  expect screen.shows("( ) Jute") and screen.shows("(●) Wool")
}

test "an answer can be cleared or undone, after a warning" {
  var screen = Driver(small_room())
  screen.press_on("Reading corner", "n" + each("c", "u"))
  expect screen.shows("“Reading corner” would no longer be rejected.")
  expect screen.shows("At most 3,600.00")
  screen.press("\r")
  expect screen.app.scheme().root == small_room()
}

test "an answer that can't be given says why, until the next key" {
  var screen = Driver(small_room())
  screen.press_on("Paint", "n")
  expect screen.shows("That's a required part.")
  screen.go_to("Jute")
  expect not screen.shows("That's a required part.")
  screen.press("n")
  screen.press_on("Wool", "n")
  expect screen.shows("One option has to be picked") and screen.shows("( ) Wool")
}

test "a command that's refused says why, and leaves nothing to undo" {
  var screen = Driver(example_room(), 6500)
  screen.press_on("Paint and labour", "y")
  expect screen.shows("That's always included. Choose an option or an extra.")
  screen.press_on("Jute", "c")
  expect screen.shows("The client hasn't answered that one.")
  screen.press("t")
  expect screen.shows("Only a package or a group can be turned into the other.")
  screen.press("u")
  expect screen.shows("There's nothing to undo.")
}

test "an empty room says how to begin, and the keys fit on a small screen" {
  var screen = Driver(room([]))
  expect screen.shows("Press a to add an item") and screen.shows("? keys  q finish")
  screen.press("?")
  expect help.lines().all(line => screen.shows(line))
  expect screen.shows(each("x  set an item's quantity", "%  set a discount", "f  set the fee"))
  expect screen.shows("v  copy it")
}

test "a folded group shows its pick" {
  var screen = Driver(small_room())
  screen.press_on("Wool", "y" + left + left)
  expect screen.line("Rug") == "▸ Rug · Wool 900.00 900.00"
}

test "names stay readable on a narrow screen and in a deep outline" {
  expect Driver(small_room(), 2500, (50, 24)).line("Foot") == "[ ] Footstool 400.00 400.00"
  expect Driver(room([nested(16, item("Cushion", 20))])).shows("Cushion")
}

test "large amounts don't crowd out the names" {
  screen = Driver(room([item("Gilded chandelier", 999_999_999_999)]), 1)
  expect screen.shows("Gilded chandelier")
}

test "a large budget isn't cut off" {
  expect Driver(room([item("Piano", 120_000)]), 150_000).shows("Budget 150,000.00")
}

test "the deepest row that's allowed has a name on the screen" {
  var screen = Driver(room([nested(max_nesting, item("Cushion", 12_000))]), 5)
  screen.go_to("Cushion")
  expect screen.shows("Cushion")
}

test "on 80 columns a name and its answer show at any depth, beside any price" (price: Price) {
  for depth in 1..=max_nesting {
    var screen = Driver(room([nested(depth, extra(item("Cushion", price)))]), 5)
    screen.press(end)
    expect screen.shows("[ ] Cushion")
  }
}

// The bar has 77 cells, and the dearest finish is 77, so each cell stands for 1.
test "the bar shows the agreed, cheapest and dearest totals, and the budget, to scale" (
  agreed: SmallAmount,
  undecided: SmallAmount,
  budget: SmallAmount,
) {
  optional = 77 - agreed - undecided
  root = room([
    item("Paint", Price(Money(agreed))),
    group("Rug", [item("Jute", Price(Money(undecided)))]),
    extra(item("Lamp", Price(Money(optional)))),
  ])
  var cells = ("█".repeat(agreed) + "▒".repeat(undecided) + "░".repeat(optional)).char_list()
  cells[budget] = '┃'
  expect Driver(root, Price(Money(budget))).lines()[1].char_list() == cells
}

test "the bar includes the fee and tax" {
  root = room([item("Paint", 2), group("Rug", [item("Jute", 3)]), extra(item("Lamp", 4))])
  screen = Driver(root, 77, rates: Rates { fee: 100, tax: 50 })
  expect screen.lines()[1] == "█".repeat(6) + "▒".repeat(9) + "░".repeat(12) + " ┃"
}

test "the totals and the dimming include the fee and tax, and the figures beside rows don't" {
  var screen = Driver(example_room(), 6500, (80, 40))
  screen.press("f12\r8.25\r")
  expect screen.shows("Agreed 1,030.54  ▒ At least 4,182.78  ░ At most 12,754.45")
  expect screen.line("Living room") == "▾ Living room 3,450.00 10,520.00"
  expect screen.dimmed() == "Leather corner sofa, Hand-knotted silk"
  expect screen.line("Leather").ends_with("over by 956.26")
  expect screen.line("silk").ends_with("over by 204.57")
  screen.press("b6,704.57\r")
  expect screen.dimmed() == "Leather corner sofa"
  screen.press("b6,704.56\r")
  expect screen.line("silk").ends_with("over by 0.01")
  screen.press("uuu")
  expect screen.shows("Agreed 850.00") and screen.dimmed() == "" and not screen.shows("fee")
}

test "a row is within a budget of just what the client would pay, and not a cent less" (
  sketch: Sketch,
  rates: Rates,
) {
  root = sketched(sketch)
  for row in rows_of(root) {
    (least, _) = range_of(finishes(root, rates, row.id))
    expect Scheme { root, budget: Price(least), rates }.excess_with(row.route) is none
    short = Price.of(least - 0.01) else continue
    expect Scheme { root, budget: short, rates }.excess_with(row.route) == 0.01
  }
}

test "an excess isn't cut off where the fee and tax make it longer than any row's figure" {
  screen = Driver(room([item("Piano", 999_999)]), 1, rates: Rates { fee: 12 })
  expect screen.line("Piano").ends_with("over by 1,119,997.88")
}
