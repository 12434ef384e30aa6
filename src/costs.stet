// What an item costs, given its quantity and discount, and how those are typed and shown.
import ./money { Money, Price, parse_price, shown }
import ./outcomes { item_cents }

pub type Count = Decimal(2)
pub type Quantity = Count where 0.01 <= it <= 9_999.99

pub type Rate = Decimal(2)
pub type Percent = Rate where 0 <= it <= 100

// Quantities and percentages are typed as amounts are.
pub fn parse_quantity(typed: Str) -> Quantity? {
  number = try parse_price(typed)
  Quantity.of(Count.units(number.units))
}

pub fn parse_percent(typed: Str) -> Percent? {
  number = try parse_price(typed.trim().trim_suffix("%"))
  Percent.of(Rate.units(number.units))
}

// Writes a number without its spare zeros, as in 14.5.
pub fn briefly<D: Decimal>(number: D) -> Text {
  number.text().without_trailing_zeros().with_commas()
}

// So many of one thing, at a price for each.
pub data Lot { price: Price, quantity: Quantity = 1 } where is_within_limit(price, quantity)

// Whether the price times the quantity, unrounded, is no more than a price may be.
pub fn is_within_limit(price: Price, quantity: Quantity) -> Bool {
  claim result == (price.units * quantity.units <= 999_999_999_999_99 * 100)

  price.mul(quantity, :ceiling) is some(product) and Price.of(product) is not none
}

pub fn Lot.cost(self, discount: Percent?) -> Money {
  claim result.units == item_cents(self, discount)

  // No discount makes an item dearer, or pays the client to take it.
  claim 0 <= result.units <= item_cents(self, none)

  // Each frame prices the whole outline many times, so the usual case is spared a division.
  if @quantity == 1 and discount is none { return @price }
  charged: Rate = 100 - (discount else 0)
  @price.mul_div(@quantity.units * charged.units, 100 * 100_00, :half_up)
    else panic("a lot costs no more than a price may be")
}

// How the cost comes about, or none if there's no more to it than the price.
pub fn Lot.working(self, discount: Percent?) -> Text? {
  if @quantity == 1 and discount is none { return none }
  reduction = if discount is some(percent) { ", less {briefly(percent)}%" } else { "" }
  "{briefly(@quantity)} × {shown(@price)}{reduction}"
}
