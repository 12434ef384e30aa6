import ./answers { choose }
import ./charges { Rates }
import ./driver { Driver, escape }
import ./model {
  agreed_items, agreed_nodes, agreed_subtotal, all_nodes, branch_completions, called, completions,
  cost_of, discount_on, fee_and_tax, finishes, range_of, with_charges,
}
import ./money { Money, Price }
import ./samples {
  Sketch, SmallAmount, chosen, example_room, extra, group, item, package, rejected, room, sketched,
  small_room, with_namesakes,
}

test "the sheet lists what's agreed, and then what's still open" {
  root = choose(
    small_room(),
    rows_of(small_room()).first_where(row => row.name == "Wool") else panic("it's there"),
  )
  expect written(Scheme { root, budget: 3100 }) == """
    SELECTION SHEET: Room

      Paint                                     300.00
      Rug
        Wool                                    900.00

      Total agreed                            1,200.00
      Cheapest finish                         2,200.00
      Dearest finish                          4,450.00
      Budget                                  3,100.00

    OPEN QUESTIONS

      1. Which one for Seating?
           Linen sofa                         1,000.00
           Velvet set                         2,000.00 to 2,400.00 (over budget by 100.00)
      2. Include Footstool (with Velvet set)?   400.00 (over budget by 500.00)
      3. Include Reading corner?                850.00

    """
}

test "nothing in a rejected package is listed or asked about" {
  corner = package("Corner", [chosen(extra(item("Lamp", 150))), group("Chair", [item("Oak", 700)])])
  expect written(Scheme { root: room([rejected(extra(corner))]) }) == """
    SELECTION SHEET: Room

      Nothing is agreed yet.

      Total agreed   0.00

    OPEN QUESTIONS

      None. Everything is settled.

    """
}

test "a group with no options, or with one left, is still a question" {
  page = written(Scheme {
    root: room([group("Art", []), group("Rug", [rejected(item("Jute", 3)), item("Wool", 9)])]),
  })

  expect page.contains("no options yet") and page.contains("Wool") and not page.contains("Jute")
}

test "the sheet says when the budget can't be met" {
  expect written(Scheme { root: small_room(), budget: 1500 })
    .contains("exceeded by at least 100.00")
}

test "a choice is listed even if nothing in it has a settled price yet" {
  sofa = package("Sofa", [group("Fabric", [item("Linen", 1000), item("Velvet", 2000)])])
  page = written(Scheme { root: room([group("Seating", [item("Bench", 500), chosen(sofa)])]) })
  expect page.starts_with("SELECTION SHEET: Room\n\n  Seating\n    Sofa\n\n  Total agreed")
}

// The page's paragraphs, as lists of lines with single spaces between their words.
fn paragraphs(scheme: Scheme) -> List<List<Text>> {
  written(scheme)
    .split_text("\n\n")
    .map(part => { part.lines().map(line => line.words().list().join(" ")) })
}

fn name_and_cost(root: Node, node: Node) -> Text {
  :item(lot) = node.kind else return node.name
  product = "{lot.quantity.text().without_trailing_zeros()} × {shown(lot.price)}"
  working = match discount_on(root, node) {
    some(percent) => " ({product}, less {percent.text().without_trailing_zeros()}%)"
    none => if lot.quantity == 1 { "" } else { " ({product})" }
  }

  "{node.name}{working} {shown(cost_of(root, node))}"
}

test "the printed selection and totals are the model's" (
  sketch: Sketch,
  budget: SmallAmount,
  charged: Rates,
) {
  (root, limit, rates) = (sketched(sketch), Price(Money(budget)), each(Rates {}, charged))
  parts = paragraphs(Scheme { root, budget: limit, rates })
  expect parts.size == if rates == Rates {} { 5 } else { 6 }
  (listed, sums, questions) = (parts[1], parts[2], parts[parts.size - 1])
  agreed = agreed_nodes(root)[1..]
  decided = agreed.filter(node => node.kind is :item(_) or node.answer == :yes)
  expected = agreed
    .filter(node => all_nodes(node).any(inner => decided.has(inner)))
    .map(node => name_and_cost(root, node))
  expect listed == if expected.is_empty() { ["Nothing is agreed yet."] } else { expected }

  (cheapest, dearest) = range_of(finishes(root, rates))
  subtotal = agreed_subtotal(root)
  (fee, tax) = fee_and_tax(subtotal, rates)
  var figures = List<Text>()
  if rates != Rates {} { figures.push("Subtotal {shown(subtotal)}") }
  if rates.fee != 0 { figures.push("Fee {shown(fee)}") }
  if rates.tax != 0 { figures.push("Tax {shown(tax)}") }
  figures.push("Total agreed {shown(with_charges(subtotal, rates))}")
  if questions != ["None. Everything is settled."] {
    figures.append(["Cheapest finish {shown(cheapest)}", "Dearest finish {shown(dearest)}"])
  }

  excess = if cheapest > limit { " exceeded by at least {shown(cheapest - limit)}" } else { "" }
  expect sums == figures + ["Budget {shown(limit)}{excess}"]
}

fn model_figures(root: Node, node: Node, limit: Money, rates: Rates) -> Text {
  (cheapest, dearest) = range_of(branch_completions(root, node))
  (least, _) = range_of(finishes(root, rates, node.id))
  upper = if dearest > cheapest { " to {shown(dearest)}" } else { "" }
  excess = if least > limit { " (over budget by {shown(least - limit)})" } else { "" }
  "{shown(cheapest)}{upper}{excess}"
}

test "the printed questions are the model's" (
  sketch: Sketch,
  names: List<u8>,
  budget: SmallAmount,
  charged: Rates,
) {
  root = with_namesakes(sketched(sketch), names)
  (limit, rates) = (Price(Money(budget)), each(Rates {}, charged))
  in_play = all_nodes(root).filter(node => completions(root).any(way => way.bought.has(node.id)))
  extras = in_play
    .filter(node => node.kind is :package)
    .flat_map(node => node.children.filter(part => part.is_extra and part.answer == :open))
  options = in_play
    .filter(node => node.kind is :group)
    .flat_map(node => node.children.filter(option => option.answer == :open))
  var expected = List<Text>(), number = 0
  for node in in_play {
    around = in_play.filter(outer => {
      (extras.has(outer) or options.has(outer)) and all_nodes(outer).has(node)
    })

    if extras.has(node) {
      number += 1
      condition = if around.size > 1 { " (with {around[around.size - 2].name})" } else { "" }
      expected.push(
        "{number}. Include {called(root, node)}{condition}? {model_figures(root, node, limit, rates)}"
      )
    }

    if node.kind is :package and node.children.is_empty() and node != root {
      number += 1
      outside = around.filter(outer => outer != node)
      condition = if outside.last() is some(outer) { " (with {outer.name})" } else { "" }
      expected.push("{number}. What goes in {called(root, node)}{condition}?")
      expected.push("It has nothing in it yet, so it isn't priced.")
    }

    if node.kind is :group and node.children.all(option => option.answer != :yes) {
      number += 1
      condition = if around.last() is some(outer) { " (with {outer.name})" } else { "" }
      expected.push("{number}. Which one for {called(root, node)}{condition}?")
      if node.children.is_empty() { expected.push("It has no options yet, so it isn't priced.") }
      for option in node.children.filter(each => in_play.has(each)) {
        expected.push("{option.name} {model_figures(root, option, limit, rates)}")
      }
    }
  }

  if expected.is_empty() { expected.push("None. Everything is settled.") }
  expect paragraphs(Scheme { root, budget: limit, rates }).last() == expected
}

test "the listed items add up to the total" (sketch: Sketch) {
  root = sketched(sketch)
  amounts = selection(root).filter_map(line => line.amount)
  expect amounts.sum(amount => amount) == Scheme { root }.agreed().subtotal
}

test "answering just the open questions settles everything" (sketch: Sketch) {
  var root = sketched(sketch)
  for question in open_questions(root) {
    route = match question {
      :whether(row) => row.route
      :which(row) => row.route
        + [root.at(row.route).children.find_where(option => option.answer != :no) else continue]
      :what(_) => continue
    }

    root.change_at(route, node => node.answer = :yes)
  }

  expect rows_of(root).all(row => row.standing != :undecided)
  expect Scheme { root }.agreed().total == Scheme { root }.finish(:dearest)
}

test "the sheet can be looked at during the session" {
  var screen = Driver(small_room())
  screen.press("s")
  expect screen.shows("SELECTION SHEET") and screen.shows("Which one for Rug?")
  screen.press("d" + escape)
  expect screen.shows("Dearest") and not screen.shows("SELECTION SHEET")
  expect screen.app.scheme().root == small_room()
}

test "one long name doesn't part the other rows from their prices" {
  sofa = item("Three-seater Howard sofa in Belgian linen, with feather cushions and oak legs", 3000)
  var screen = Driver(room([item("Paint", 30), sofa]))
  screen.press("s")
  expect screen.line("Paint") == "Paint 30.00" and screen.line("Total") == "Total agreed 3,030.00"
}

test "beside a name of any length, short lines keep their amounts in one column on the screen" (
  price: Price,
) {
  for length in 1..=100 {
    long = item("x".repeat(length), price)
    var screen = Driver(room([item("Paint", 30), long, extra(long), extra(item("Lamp", 5))]))
    screen.press("s")
    lines = screen.frame.text().lines()
    paint = lines.first_where(line => line.contains("Paint")) else panic("it's listed")
    lamp = lines.first_where(line => line.contains("Lamp")) else panic("it's asked about")
    expect paint.find_bytes("30.00") is some(column) and lamp.find_bytes(" 5.00") == column
    expect paragraphs(screen.app.scheme())[1].has("{long.name} {shown(price)}")
  }
}

test "twelve items at the highest price add up with the highest fee and tax" {
  root = room(List.filled(12, item("Piano", 999_999_999_999.99)))
  screen = Driver(root, rates: Rates { fee: 100, tax: 100 })
  expect paragraphs(screen.app.scheme())[2].last() == "Total agreed 47,999,999,999,999.52"
  expect screen.shows("Agreed 47,999,999,999,999.52")
}

test "the sheet and the screen give just the rates that are set, and say what's before them" {
  (rates, said) = each(
    (Rates { fee: 12 }, "12% fee"),
    (Rates { tax: 8.25 }, "8.25% tax"),
    (Rates { fee: 99.99, tax: 10.25 }, "99.99% fee and 10.25% tax"),
  )
  var screen = Driver(small_room(), rates: rates)
  expect screen.shows("Totals include {said}. Row figures are before fee and tax.")
  screen.press("s")
  expect screen.shows("Totals include {said}, as do amounts over budget.")
  expect screen.shows("The figures beside items and open questions are before fee and tax.")
}

fn with_modular_set() -> Driver {
  var screen = Driver(example_room(), 6500)
  screen.press_on("Leather corner sofa", "pModular set\r")
  screen
}

fn Driver.questions(self) -> List<Text> {
  paragraphs(@app.scheme()).last() else panic("the sheet ends with its questions")
}

test "an empty package says so, and is an open question until it's left out" {
  var screen = with_modular_set()
  expect screen.line("Modular set").contains("nothing in it yet")
  expect screen.shows("At least 1,550.00")
  numbered = screen.questions().filter(line => line.contains("?"))
  expect numbered.size == 8 and numbered[3] == "4. What goes in Modular set?"
  screen.press_on("Linen three-seater", "y")
  expect not written(screen.app.scheme()).contains("Modular set")
  expect screen.line("Modular set").contains("nothing in it yet")
}

test "an empty extra is asked about twice: whether to include it, and then what goes in it" {
  var screen = Driver(example_room(), 6500)
  screen.press_on("Footstool", "pCushions\r" + "o")
  numbered = screen.questions().filter(line => line.contains("?"))
  expect numbered.size == 9
  expect numbered[3] == "4. Include Cushions (with Velvet set)? 0.00"
  expect numbered[4] == "5. What goes in Cushions (with Velvet set)?"
}

test "a chosen package isn't settled until there's something in it" {
  var screen = with_modular_set()
  for name in ["Modular set", "Jute", "Roller blinds"] { screen.press_on(name, "y") }
  for name in ["Reading corner", "Antique mirror"] { screen.press_on(name, "n") }
  expect paragraphs(screen.app.scheme())[2][0] == "Total agreed 1,550.00"
  expect screen.questions()
    == ["1. What goes in Modular set?", "It has nothing in it yet, so it isn't priced."]
  screen.press_on("Modular set", "aSofa\r2,000\r")
  expect paragraphs(screen.app.scheme())[2][0] == "Total agreed 3,550.00"
  expect screen.questions() == ["None. Everything is settled."]
}

test "a question about a row whose name is repeated gives its path" {
  var screen = Driver(example_room())
  screen.press_on("Seating", "v")
  lines = screen.questions()
  expect lines[0] == "1. Which one for Seating?"
  question = each(
    "2. Which one for Seating / Velvet set / Legs (with Velvet set)?",
    "5. Which one for Seating (copy) / Velvet set / Legs (with Velvet set)?",
  )
  expect lines.find(question) is some(at) and lines[at + 1..at + 3] == ["Oak 0.00", "Brass 180.00"]
  expect lines.has("6. Include Seating (copy) / Velvet set / Footstool (with Velvet set)? 420.00")
}
