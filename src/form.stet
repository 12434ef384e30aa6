// What's being typed into a dialog, and how it's read.
import unicode
import extra/tui { Event }
import ./costs { Lot, Quantity, is_within_limit }
import ./money { Price, parse_price, shown }
import ./outline { Id, Name, Node, is_name }
import ./rows { Row }

pub table Addition | noun: Str {
  item             | "item"
  extra            | "optional extra"
  package          | "package"
  group            | "pick-one group"
}

pub type Purpose = add(Addition) | revise | budget

pub table Mistake | message: Str {
  no_name         | "Type a name."
  bad_name        | "A name can't have tabs or other control characters."
  bad_amount      | "Type an amount from 0 up, such as 1250 or 1,250.50."
  too_costly      | "Price times quantity can't be more than 999,999,999,999.99."
}

// A field is none if the form doesn't have it.
pub data Form {
  title: Text,
  purpose: Purpose,
  name: Text?,
  amount: Text?,
  // Whether the amount is as the form opened with it, and the cursor hasn't moved in it.
  is_amount_untouched: Bool = true,
  mistake: Mistake? = none,
}

pub fn Form.to_add(addition: Addition, parent: Name) -> Form {
  Form {
    title: "New {addition.noun} in “{parent}”",
    purpose: :add(addition),
    name: "",
    amount: if addition is :item | :extra { "" } else { none },
  }
}

pub fn Form.to_revise(row: Row) -> Form {
  amount: Text? = if row.kind is :item(lot) { shown(lot.price) } else { none }
  Form { title: "Change “{row.name}”", purpose: :revise, name: row.name, amount }
}

pub fn Form.for_budget(budget: Price?) -> Form {
  amount = if budget is some(limit) { shown(limit) } else { "" }
  Form { title: "Budget (blank for none)", purpose: :budget, name: none, amount }
}

// Call this before the amount's field gets the event, so that a number which is typed or pasted
// straight away takes the old one's place.
pub fn Form.touch_amount(edit self, event: Event) {
  // These only submit the form, or go from field to field.
  if event is :key(:enter | :tab | :up | :down, _) { return }
  if @is_amount_untouched and begins_number(event) { @amount = "" }
  @is_amount_untouched = false
}

fn begins_number(event: Event) -> Bool {
  match event {
    :key(:char(char), :plain) => char is '0'..='9' | '.'
    :paste(text) => text.trim().get(0) is some('0'..='9' | '.')
    else => false
  }
}

pub fn Form.read_name(self) -> Name {
  name = unicode.trim(@name else panic("only a form with a name is asked for it"))
  if name.is_empty() { fail Mistake.no_name }
  if not is_name(name) { fail Mistake.bad_name }
  name
}

// Returns none if the form has no amount, or a budget is left blank.
pub fn Form.read_amount(self) -> Price? {
  typed = try @amount
  if @purpose is :budget and typed.is_blank() { return none }
  parse_price(typed) else fail Mistake.bad_amount
}

// The row's quantity at the price that was typed, or none if the row isn't an item.
pub fn Form.read_lot(self, row: Row) -> Lot? {
  :item(lot) = row.kind else return none
  checked_lot(try @read_amount(), lot.quantity)
}

fn checked_lot(price: Price, quantity: Quantity) -> Lot {
  if not is_within_limit(price, quantity) { fail Mistake.too_costly }
  Lot { price, quantity }
}

pub fn Form.read_node(self, addition: Addition, id: Id) -> Node {
  name = @read_name()
  if @read_amount() is some(price) {
    return Node { id, name, kind: :item(Lot { price }), is_extra: addition == :extra }
  }

  Node { id, name, kind: if addition == :group { :group } else { :package } }
}
