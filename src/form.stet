// What's being typed into a dialog, and how it's read.
import unicode
import extra/tui { Event }
import ./charges { Rates }
import ./costs { Lot, Percent, Quantity, briefly, is_within_limit, parse_percent, parse_quantity }
import ./money { Price, parse_price, shown }
import ./outline { Id, Kind, Name, Node, is_name }
import ./rows { Row }

pub table Addition | noun: Str {
  item             | "item"
  extra            | "optional extra"
  package          | "package"
  group            | "pick-one group"
}

pub type Purpose = add(Addition) | revise | quantity | discount | budget | rates

pub table Field | title: Str {
  name          | "Name"
  amount        | "Amount"
  quantity      | "Quantity"
  discount      | "Discount"
  fee           | "Fee"
  tax           | "Tax"
}

pub table Problem | message: Str {
  no_name         | "Type a name."
  bad_name        | "A name can't have tabs or other control characters."
  bad_amount      | "Type an amount from 0 up, such as 1250 or 1,250.50."
  bad_quantity    | "Type a quantity from 0.01 to 9,999.99, with at most two decimals."
  bad_percent     | "Type a percentage from 0 to 100, with at most two decimals."
  too_costly      | "Price times quantity can't be more than 999,999,999,999.99."
}

pub data Mistake { field: Field, problem: Problem }

pub data Entry {
  field: Field,
  text: Text = "",
  // Whether the text is as the form opened with it, and the cursor hasn't moved in it.
  is_untouched: Bool = true,
}

pub data Form { title: Text, purpose: Purpose, entries: List<Entry>, mistake: Mistake? = none }

pub fn Form.to_add(addition: Addition, parent: Name) -> Form {
  var entries: List<Entry> = [Entry { field: :name }]
  if addition is :item | :extra { entries.push(Entry { field: :amount }) }
  Form { title: "New {addition.noun} in “{parent}”", purpose: :add(addition), entries }
}

pub fn Form.to_revise(row: Row) -> Form {
  var entries: List<Entry> = [Entry { field: :name, text: row.name }]
  if row.kind is :item(lot) {
    entries.push(Entry { field: :amount, text: shown(lot.price) })
  }

  Form { title: "Change “{row.name}”", purpose: :revise, entries }
}

pub fn Form.for_quantity(name: Name, quantity: Quantity) -> Form {
  Form {
    title: "Quantity of “{name}” (blank for 1)",
    purpose: :quantity,
    entries: [Entry { field: :quantity, text: briefly(quantity) }],
  }
}

pub fn Form.for_discount(node: Node) -> Form {
  text = if node.discount is some(percent) { briefly(percent) } else { "" }
  Form {
    title: "Percentage off “{node.name}” (blank to remove)",
    purpose: :discount,
    entries: [Entry { field: :discount, text }],
  }
}

pub fn Form.for_budget(budget: Price?) -> Form {
  text = if budget is some(limit) { shown(limit) } else { "" }
  Form {
    title: "Budget (blank for none)",
    purpose: :budget,
    entries: [Entry { field: :amount, text }],
  }
}

pub fn Form.for_rates(rates: Rates) -> Form {
  Form {
    title: "Fee and tax, as percentages (blank for none)",
    purpose: :rates,
    entries: [rate_entry(:fee, rates.fee), rate_entry(:tax, rates.tax)],
  }
}

fn rate_entry(field: Field, rate: Percent) -> Entry {
  Entry { field, text: if rate == 0 { "" } else { briefly(rate) } }
}

// Call this before the entry's field gets the event, so that a number which is typed or pasted
// straight away takes the old one's place.
pub fn Entry.touch(edit self, event: Event) {
  // These only submit the form, or go from field to field.
  if event is :key(:enter | :tab | :up | :down, _) { return }
  if @field != :name and @is_untouched and begins_number(event) { @text = "" }
  @is_untouched = false
}

fn begins_number(event: Event) -> Bool {
  match event {
    :key(:char(char), :plain) => char is '0'..='9' | '.'
    :paste(text) => text.trim().get(0) is some('0'..='9' | '.')
    else => false
  }
}

pub fn Form.text_in(self, field: Field) -> Str {
  entry = @entries.first_where(each => each.field == field)
    else panic("a form is asked only for its own fields")
  entry.text
}

pub fn Form.read_name(self) -> Name {
  name = unicode.trim(@text_in(:name))
  if name.is_empty() { fail Mistake { field: :name, problem: :no_name } }
  if not is_name(name) { fail Mistake { field: :name, problem: :bad_name } }
  name
}

fn Form.read_amount(self) -> Price {
  parse_price(@text_in(:amount)) else fail Mistake { field: :amount, problem: :bad_amount }
}

pub fn Form.read_budget(self) -> Price? {
  if @text_in(:amount).is_blank() { none } else { @read_amount() }
}

fn Form.read_quantity(self) -> Quantity {
  typed = @text_in(:quantity)
  if typed.is_blank() { return 1 }
  parse_quantity(typed) else fail Mistake { field: :quantity, problem: :bad_quantity }
}

pub fn Form.read_percent(self, field: Field) -> Percent? {
  typed = @text_in(field)
  if typed.is_blank() { return none }
  parse_percent(typed) else fail Mistake { field, problem: :bad_percent }
}

pub fn Form.read_rates(self) -> Rates {
  Rates { fee: @read_percent(:fee) else 0, tax: @read_percent(:tax) else 0 }
}

// The row's lot with the price or the quantity that was typed, or none if the row isn't an item.
pub fn Form.read_lot(self, row: Row) -> Lot? {
  :item(lot) = row.kind else return none
  if @purpose is :quantity { return checked_lot(lot.price, @read_quantity(), :quantity) }
  checked_lot(@read_amount(), lot.quantity, :amount)
}

fn checked_lot(price: Price, quantity: Quantity, changed: Field) -> Lot {
  if not is_within_limit(price, quantity) { fail Mistake { field: changed, problem: :too_costly } }
  Lot { price, quantity }
}

pub fn Form.read_node(self, addition: Addition, id: Id) -> Node {
  name = @read_name()
  kind: Kind = match addition {
    :item | :extra => :item(Lot { price: @read_amount() })
    :package => :package
    :group => :group
  }

  Node { id, name, kind, is_extra: addition == :extra }
}
