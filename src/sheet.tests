import ./answers { choose }
import ./driver { Driver, escape }
import ./money { Money, parse_price }
import ./samples {
  Sketch, chosen, extra, group, item, living_room, package, rejected, room, sketched,
}

test "the sheet lists what's agreed, and then what's still open" {
  root = choose(
    living_room(),
    rows_of(living_room()).first_where(row => row.name == "Wool") else panic("it's there"),
  )
  expect written(Scheme { root, budget: 3100 }) == """
    SELECTION SHEET: Room

      Paint                                     300.00
      Rug
        Wool                                    900.00

      Total agreed                            1,200.00
      Cheapest finish                         2,200.00
      Dearest finish                          4,450.00
      Budget                                  3,100.00

    OPEN QUESTIONS

      1. Which one for Seating?
           Linen sofa                         1,000.00
           Velvet set                         2,000.00 to 2,400.00 (over budget by 100.00)
      2. Include Footstool (with Velvet set)?   400.00 (over budget by 500.00)
      3. Include Reading corner?                850.00

    """
}

test "nothing in a rejected package is listed or asked about" {
  corner = package("Corner", [chosen(extra(item("Lamp", 150))), group("Chair", [item("Oak", 700)])])
  expect written(Scheme { root: room([rejected(extra(corner))]) }) == """
    SELECTION SHEET: Room

      Nothing is agreed yet.

      Total agreed   0.00

    OPEN QUESTIONS

      None. Everything is settled.

    """
}

test "a group with no options, or with one left, is still a question" {
  page = written(Scheme {
    root: room([group("Art", []), group("Rug", [rejected(item("Jute", 3)), item("Wool", 9)])]),
  })

  expect page.contains("no options yet") and page.contains("Wool") and not page.contains("Jute")
}

test "the sheet says when the budget can't be met" {
  expect written(Scheme { root: living_room(), budget: 1500 })
    .contains("exceeded by at least 100.00")
}

test "the listed items add up to the total" (sketch: Sketch) {
  root = sketched(sketch)
  amounts = selection(root).filter_map(line => parse_price(line.amount))
  expect amounts.sum(amount => Money(amount)) == agreed_total(root)
}

test "answering just the open questions settles everything" (sketch: Sketch) {
  var root = sketched(sketch)
  for question in open_questions(root) {
    route = match question {
      :whether(row) => row.route
      :which(row) => row.route
        + [root.at(row.route).children.find_where(option => option.answer != :no) else continue]
    }

    root.change_at(route, node => node.answer = :yes)
  }

  expect rows_of(root).all(row => row.standing != :undecided)
  expect agreed_total(root) == price_of(root, :dearest)
}

test "the sheet can be looked at during the session" {
  var screen = Driver(living_room())
  screen.press("s")
  expect screen.shows("SELECTION SHEET") and screen.shows("Which one for Rug?")
  screen.press("d" + escape)
  expect screen.shows("Dearest") and not screen.shows("SELECTION SHEET")
  expect screen.app.scheme().root == living_room()
}
