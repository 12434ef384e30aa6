// The steps that generated sessions are made of, and the keys that take them.
import ./charges { Rates }
import ./costs { Percent }
import ./driver { Driver, down, left }
import ./money { Money, Price }
import ./samples { SmallAmount, SmallQuantity }

// `fields` is what's typed into the form, if the key opens one. A # stands for the step's amount,
// a word in capitals for another of its numbers, and \x15 clears a field.
pub table Action | key: Str | fields: Str {
  choose         | "y"      | ""
  reject         | "n"      | ""
  reopen         | "c"      | ""
  remove         | "d"      | ""
  copy_row       | "v"      | ""
  toggle_extra   | "o"      | ""
  toggle_kind    | "t"      | ""
  move_up        | "K"      | ""
  move_down      | "J"      | ""
  move_in        | ">"      | ""
  move_out       | "<"      | ""
  carry          | "m"      | ""
  undo           | "u"      | ""
  fold           | "\x1b[D" | ""
  unfold         | "\x1b[C" | ""
  add_item       | "a"      | "New;#"
  add_extra      | "e"      | "New;#"
  add_package    | "p"      | "New"
  add_group      | "g"      | "New"
  rename         | "\r"     | "\x15Renamed;"
  reprice        | "\r"     | ";#"
  set_quantity   | "x"      | "QUANTITY"
  set_discount   | "%"      | "DISCOUNT"
  clear_discount | "%"      | "\x15"
  set_budget     | "b"      | "#"
  clear_budget   | "b"      | "\x15"
  set_rates      | "f"      | "FEE;TAX"
}

pub data Step {
  row: u8,
  action: Action,
  amount: SmallAmount,
  has_cents: Bool,
  quantity: SmallQuantity = 2.5,
  discount: Percent = 10,
  rates: Rates = Rates { fee: 12, tax: 8.25 },
  folds_while_carrying: Bool,
  destination: u8,
  goes_ahead: Bool,
}

pub type Steps = List<Step> where it.size <= 10

pub fn Step.price(self) -> Price { Price(Money.units(100 * @amount + Int(@has_cents))) }

fn Step.typed(self) -> Text {
  @action.fields
    .replace("#", @price().text())
    .replace("QUANTITY", @quantity.text())
    .replace("DISCOUNT", @discount.text())
    .replace("FEE", @rates.fee.text())
    .replace("TAX", @rates.tax.text())
}

fn go_to_row(edit screen: Driver, row: u8) {
  screen.press("\x1b[H" + down.repeat(Int(row) % screen.app.visible_rows().size))
}

// Takes the step as far as its warning, if it has one.
pub fn begin(edit screen: Driver, step: Step) {
  go_to_row(edit screen, step.row)
  amount = step.price()
  screen.press(step.action.key)
  for field in step.typed().split(';') {
    if screen.app.form is not none { screen.press("{field}\r") }
  }

  expect screen.app.form is none
  if step.action == :set_budget { expect screen.app.scheme().budget == amount }
  if step.action == :clear_budget { expect screen.app.scheme().budget is none }
  if step.action == :set_rates { expect screen.app.scheme().rates == step.rates }
  if step.action == :reprice and screen.app.current().kind is :item(lot) {
    expect lot.price == amount
  }

  if step.action is :reprice | :set_quantity | :set_discount | :clear_discount | :set_rates {
    expect screen.app.history.held is none
  }

  if step.action == :copy_row { expect screen.app.history.held is none }
  if screen.app.carried is not none {
    if step.folds_while_carrying { screen.press(left + left) }
    go_to_row(edit screen, step.destination)
    screen.press("m")
  }
}
