// The steps that generated sessions are made of, and the keys that take them.
import ./charges { Rates }
import ./costs { Percent }
import ./driver { Driver, clear_field, down, home, left, right }
import ./money { Money, Price }
import ./outline { Node }
import ./samples { SmallAmount, SmallQuantity }

pub table Action | key: Str {
  choose         | "y"
  reject         | "n"
  reopen         | "c"
  remove         | "d"
  copy_row       | "v"
  toggle_extra   | "o"
  toggle_kind    | "t"
  move_up        | "K"
  move_down      | "J"
  move_in        | ">"
  move_out       | "<"
  carry          | "m"
  undo           | "u"
  fold           | left
  unfold         | right
  add_item       | "a"
  add_extra      | "e"
  add_package    | "p"
  add_group      | "g"
  rename         | "\r"
  reprice        | "\r"
  set_quantity   | "x"
  set_discount   | "%"
  clear_discount | "%"
  set_budget     | "b"
  clear_budget   | "b"
  set_rates      | "f"
}

// An action, with all that it could need. `row` and `destination` count round the visible rows.
pub data Step {
  row: u8,
  action: Action,
  amount: SmallAmount,
  has_cents: Bool,
  quantity: SmallQuantity = 2.5,
  discount: Percent = 10,
  rates: Rates = Rates { fee: 12, tax: 8.25 },
  folds_while_carrying: Bool,
  destination: u8,
  goes_ahead: Bool,
}

pub type Steps = List<Step> where it.size <= 10

pub fn Step.price(self) -> Price { Price(Money.units(100 * @amount + Int(@has_cents))) }

// What's typed into each field of the form, if the key opens one.
fn Step.entries(self) -> List<Text> {
  match @action {
    :add_item | :add_extra => ["New", @price().text()]
    :add_package | :add_group => ["New"]
    :rename => ["{clear_field}Renamed", ""]
    :reprice => ["", @price().text()]
    :set_quantity => [@quantity.text()]
    :set_discount => [@discount.text()]
    :set_budget => [@price().text()]
    :clear_discount | :clear_budget => [clear_field]
    :set_rates => [@rates.fee.text(), @rates.tax.text()]
    else => []
  }
}

// The node that the step would be taken on.
pub fn Step.target(self, screen: Driver) -> Node {
  rows = screen.app.visible_rows()
  screen.app.scheme().root.at(rows[@row % rows.size].route)
}

fn go_to_row(edit screen: Driver, row: u8) {
  screen.press(home + down.repeat(Int(row) % screen.app.visible_rows().size))
}

// Takes the step as far as its warning, if it has one.
pub fn take_step(edit screen: Driver, step: Step) {
  go_to_row(edit screen, step.row)
  screen.press(step.action.key)
  for entry in step.entries() {
    if screen.app.form is not none { screen.press("{entry}\r") }
  }

  if screen.app.carried is not none {
    if step.folds_while_carrying { screen.press(left + left) }
    go_to_row(edit screen, step.destination)
    screen.press("m")
  }
}
