// What an item costs.
import ./money { Money, Price }
import ./outcomes { item_cents }

pub type Count = Decimal(2)
pub type Quantity = Count where 0.01 <= it <= 9_999.99

// So many of one thing, at a price for each.
pub data Lot { price: Price, quantity: Quantity = 1 } where is_within_limit(price, quantity)

// Whether the price times the quantity, unrounded, is no more than a price may be.
pub fn is_within_limit(price: Price, quantity: Quantity) -> Bool {
  claim result == (price.units * quantity.units <= 999_999_999_999_99 * 100)

  price.mul(quantity, :ceiling) is some(product) and Price.of(product) is not none
}

pub fn Lot.cost(self) -> Money {
  claim result.units == item_cents(self)

  @price.mul(@quantity, :half_up) else panic("a lot costs no more than a price may be")
}
