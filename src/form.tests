import ./driver {
  Driver, backspace, clear_field, ctrl_a, delete, down, end, escape, home, left, pasted, right,
  shift_down, up,
}
import ./money { Price, shown }
import ./samples {
  Sketch, example_room, extra, group, item, nested, package, room, sketched, small_room,
}
import ./scheme { Scheme, max_nesting }

test "an outline is built from nothing" {
  var screen = Driver(room([]))
  screen.press("aPaint\r300\r")
  screen.press("gRug\r" + "aJute\r1,250.50\r" + "pLayered\r" + "aWool\r900\r" + "ePad\r40\r")
  layered = package("Layered", [item("Wool", 900), extra(item("Pad", 40))])
  expect screen.app.scheme().root
    == room([item("Paint", 300), group("Rug", [item("Jute", 1250.50), layered])])
}

test "a new row goes after a folded branch, and not into it" {
  var screen = Driver(small_room())
  screen.press_on("Rug", left + "a")
  expect screen.shows("New item in “Room”")
  screen.press("Mirror\r80\r")
  expect screen.app.current().route == [3] and screen.app.current().name == "Mirror"
}

test "a row's name and price can be changed without touching its answer" {
  var screen = Driver(small_room())
  screen.press_on("Wool", "y\r kilim\r" + clear_field + "750\r")
  expect screen.line("(●)") == "(●) Wool kilim 750.00 750.00 agreed"
}

test "the budget can be set and cleared" {
  var screen = Driver(small_room())
  screen.press("b2999\r")
  expect screen.dimmed() == "Footstool"
  screen.press("b" + clear_field + "\r")
  expect screen.shows("No budget yet")
}

test "a number typed straight away replaces the amount, which Enter keeps and Backspace edits" {
  var screen = Driver(example_room(), 6500)
  screen.press("b7000\r")
  expect screen.app.scheme().budget == 7000
  screen.press("b\r")
  expect screen.app.scheme().budget == 7000
  screen.press("b{backspace}5\r")
  expect screen.app.scheme().budget == 7000.05

  screen.press_on("Jute", "\r\r350\r")
  expect screen.line("Jute").starts_with("( ) Jute 350.00 350.00")
  expect screen.shows("At least 3,480.00")
}

// The ways to come to a field that has an amount in it, from the row of an item.
fn keys_to_amount() -> Text {
  each(
    "b",
    "\r\r",
    "\r\t",
    "\r{down}",
    "\r 2\r",
    "\r\r{up}{left}{backspace}\t",
    "\r{clear_field}\r\rLamp\r",
  )
}

// A form in which the cursor has just come to a price or a budget of this amount.
fn at_amount(amount: Price) -> Driver {
  var screen = Driver(room([item("Lamp", amount)]), amount)
  screen.press_on("Lamp", keys_to_amount())
  screen
}

// Presses Enter, and returns the price or the budget that the form was for.
fn Driver.submitted_amount(edit self) -> Price? {
  is_budget = @app.form?.purpose is some(:budget)
  @press("\r")
  expect @app.form is none
  if is_budget { return @app.scheme().budget }
  :item(lot) = @app.current().kind else panic("the cursor is on the item")
  lot.price
}

test "any amount that's typed or pasted straight away replaces any other" (was: Price, new: Price) {
  var screen = at_amount(was)
  screen.press(each(shown(new), new.text().trim_prefix("0"), pasted(" {shown(new)}\n")))
  expect screen.submitted_amount() == new
}

test "an amount is kept if no number is typed" (was: Price) {
  var screen = at_amount(was)
  screen.press(each("", " ", left, pasted("\n")))
  expect screen.submitted_amount() == was
}

test "once the cursor has moved in an amount, or it has been edited, a digit only adds to it" {
  (keys, expected) = each(
    (backspace, "120.57"),
    (left.repeat(3), "1207.50"),
    (home, "7120.50"),
    (ctrl_a, "7120.50"),
    (right, "120.507"),
    ("-", "120.50-7"),
    ("3\t\t", "37"),
  )
  var screen = at_amount(120.50)
  screen.press("{keys}7")
  expect screen.app.form?.text_in(:amount) == expected
}

test "a number typed in a name adds to it, and leaves the price alone" {
  var screen = Driver(room([item("Lamp", 150)]))
  screen.press_on("Lamp", "\r2\r\r")
  expect screen.app.scheme().root == room([item("Lamp2", 150)])
}

test "a mistake keeps the form open, with the cursor in the field to mend" {
  var screen = Driver(room([]))
  screen.press("a\r12,50\r")
  expect screen.shows("Type a name.")
  screen.press("Lamp\r\r")
  expect screen.shows("Type an amount")
  screen.press(clear_field + "12.50\r")
  expect screen.app.scheme().root == room([item("Lamp", 12.50)])
}

test "Esc closes a form and changes nothing" {
  var screen = Driver(small_room())
  screen.press(each("a", "e", "p", "g", "b", "%", "f", "\r", "{down}x") + "qd1" + escape)
  expect screen.app.form is none and screen.app.scheme() == Scheme { root: small_room() }
  expect not screen.session.has_quit()
}

test "an extra can't be added to a group" {
  var screen = Driver(small_room())
  screen.press_on("Jute", "e")
  expect screen.shows("An option can't be optional.") and screen.app.form is none
}

test "nesting stops where the file could no longer be read" {
  var screen = Driver(room([]))
  screen.press("pBox\r".repeat(max_nesting + 1))
  expect screen.shows("more than 40 levels") and screen.app.current().route.size == max_nesting
}

test "a price is for one, and is refused if its quantity would take it over the limit" {
  var screen = Driver(room([item("Wool kilim", 940, 2)]))
  screen.go_to("Wool kilim")
  expect screen.line("Wool kilim") == "Wool kilim 1,880.00 1,880.00 agreed"
  screen.press("\r")
  expect screen.says("Amount 940.00")
  screen.press("\r500,000,000,000\r")
  expect screen.says("Price times quantity can't be more than 999,999,999,999.99.")
  screen.press(clear_field + "499,999,999,999.99\r")
  expect screen.app.scheme().root == room([item("Wool kilim", 499_999_999_999.99, 2)])
}

test "x sets an item's quantity, and blank means 1" {
  var screen = Driver(example_room(), 6500, (80, 40))
  screen.press_on("Lined linen", "\r\r61.35\r" + "x14.5\r")
  expect screen.line("Lined linen") == "Lined linen 889.58 889.58"
  expect screen.line("Curtains") == "▾ ( ) Curtains 1,049.58 1,049.58"
  screen.press("x")
  expect screen.says("Quantity 14.5 ")
  screen.press(clear_field + "\r")
  expect screen.line("Lined linen") == "Lined linen 61.35 61.35"
  screen.press("u")
  expect screen.line("Lined linen") == "Lined linen 889.58 889.58"
}

test "a bad quantity is refused, and its form stays open" {
  var screen = Driver(example_room())
  screen.press_on("Jute", "x{each("0", "-1", "1.125", "2,5", "10000", "2%", "{clear_field}-1")}\r")
  expect screen.says(Problem.bad_quantity.message) and screen.app.scheme().root == example_room()
}

test "a quantity is refused if it would take its price over the limit" {
  root = room([item("Wool kilim", 499_999_999_999.99, 2)])
  var screen = Driver(root)
  screen.press_on("Wool kilim", "x3\r")
  expect screen.says(Problem.too_costly.message) and screen.app.scheme().root == root
}

test "only an item has a quantity" {
  var screen = Driver(example_room())
  screen.press_on(each("Seating", "Curtains", "Living room"), "x")
  expect screen.shows("Only an item has a quantity.")
  expect screen.app.form is none and screen.app.scheme().root == example_room()
}

test "% sets a row's discount, 0 keeps an item at full price, and blank removes it" {
  var screen = Driver(example_room(), 6500)
  for (name, percent) in [("Velvet set", "10"), ("Footstool", "25%"), ("Brass", "0")] {
    screen.press_on(name, "%{percent}\r")
  }

  expect screen.line("Velvet sofa").contains(" 2,520.00 2,520.00")
  expect screen.line("Footstool").contains(" 315.00 315.00")
  expect screen.line("Brass").contains(" 180.00 180.00")
  expect screen.line("Velvet set").contains(" 2,520.00 3,015.00")
  screen.press("%{clear_field}\r")
  expect screen.line("Brass").contains(" 162.00 162.00")
  expect screen.line("Velvet set").contains(" 2,520.00 2,997.00")

  // Enter alone doesn't make the set's discount the item's own.
  before = copy screen.app.scheme()
  screen.press("%\r")
  expect screen.app.scheme() == before
}

test "a discount may be 100, but a bad one is refused, and its form stays open" {
  var screen = Driver(example_room())
  screen.press_on("Jute", "%{each("100.01", "-5", "8.125")}\r")
  expect screen.says(Problem.bad_percent.message) and screen.app.scheme().root == example_room()
  screen.press(clear_field + "100%\r")
  expect screen.line("Jute").starts_with("( ) Jute 0.00 0.00")
}

test "the fee and the tax are each replaced, kept or cleared by themselves, and one u undoes both" {
  (keys, expected) = each(
    ("15\r20%\r", Rates { fee: 15, tax: 20 }),
    ("\r{pasted("5%")}\r", Rates { fee: 12, tax: 5 }),
    ("{backspace}0\t\r", Rates { fee: 10, tax: 8.25 }),
    ("\r5{up}7\r\r", Rates { fee: 7, tax: 5 }),
    ("0\r{clear_field}\r", Rates {}),
  )
  before = Rates { fee: 12, tax: 8.25 }
  var screen = Driver(small_room(), rates: before)
  screen.press("f{keys}")
  expect screen.app.form is none and screen.app.scheme().rates == expected
  screen.press("u")
  expect screen.app.scheme().rates == before
}

test "a bad fee or tax sets neither, and leaves the cursor in the field to mend" {
  var screen = Driver(small_room())
  screen.press("f100.01\r8.125\r")
  expect screen.says(Problem.bad_percent.message) and screen.session.focused_name() == "Fee"
  screen.press(clear_field + "12\r\r")
  expect screen.says(Problem.bad_percent.message) and screen.session.focused_name() == "Tax"
  expect screen.app.scheme().rates == Rates {}
  screen.press(backspace + "\r")
  expect screen.app.scheme().rates == Rates { fee: 12, tax: 8.12 }
}

test "a refused form gives its reason until Esc, and what's typed for it does nothing" {
  (keys, reason) = each(
    ("eUnderlay", "An option can't be optional."),
    ("eAntique runner\r300\r", "An option can't be optional."),
    ("x2 yards\r", "Only an item has a quantity."),
  )
  var screen = Driver(example_room(), 6500)
  screen.press_on("Rug", keys)
  expect screen.app.scheme().root == example_room() and not screen.session.has_quit()
  expect screen.shows(reason) and screen.shows("Esc closes this.")
  screen.press(escape)
  expect screen.app.current().name == "Rug" and not screen.shows(reason)
  screen.press("u")
  expect screen.shows("There's nothing to undo.")
  screen.press(down + "y")
  expect screen.shows("Agreed 1,170.00")
}

type Letter = u8 where ' ' <= it <= '~'
type Stroke = letter(Letter) | paste(List<Letter>) | enter | other(u8)

fn Stroke.keys(self) -> Text {
  click_on_first_row = "\x1b[<0;3;4M"
  others = ["\t", backspace, up, down, left, delete, end, shift_down, click_on_first_row]
  match self {
    :letter(letter) => "{Char(letter)}"
    :paste(letters) => pasted(letters.map(letter => "{Char(letter)}").join("") + "\r")
    :enter => "\r"
    :other(number) => others[number % others.size]
  }
}

// Types without looking at the screen, and then presses Esc. Only an open form is spared Enter.
fn expect_typing_is_harmless(edit screen: Driver, strokes: [Stroke]) {
  (before, shown_before) = (copy screen.app, screen.frame.text())
  for stroke in strokes {
    if stroke is :enter and before.form is not none { continue }
    screen.press(stroke.keys())
    expect screen.app.history == before.history and not screen.session.has_quit()
    if before.form is none { expect screen.frame.text() == shown_before }
  }

  expect screen.shows(if before.form is none { "Esc closes this." } else { "Esc to cancel." })
  screen.press(escape)
  expect screen.app.history == before.history and screen.app.cursor == before.cursor
  expect screen.shows("q finish") and not screen.shows("Esc closes this.")
}

test "after any form's key, on any row, typing changes nothing until a form is submitted" (
  sketch: Sketch,
  row: u8,
  is_folded: Bool,
  strokes: List<Stroke>,
) {
  for key in ["a", "e", "p", "g", "\r", "x", "%", "b", "f"] {
    var screen = Driver(sketched(sketch))
    screen.press(down.repeat(row % (sketch.size + 1)) + (if is_folded { left } else { "" }) + key)
    expect_typing_is_harmless(edit screen, strokes)
  }
}

test "after a form is refused for nesting too deep, typing changes nothing until Esc" (
  strokes: List<Stroke>,
) {
  var screen = Driver(room([nested(max_nesting, package("Innermost", []))]))
  screen.press(end + each("eLamp\r5\r", "pBox\r"))
  expect screen.shows("more than 40 levels")
  expect_typing_is_harmless(edit screen, strokes)
}
