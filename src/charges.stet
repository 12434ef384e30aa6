// The designer's fee and the tax, which are added to the cost of any selection.
import ./costs { Percent, briefly }
import ./money { Money }
import ./outcomes { fee_cents, tax_cents, total_cents }

// A rate of 0 isn't set.
pub data Rates { fee: Percent = 0, tax: Percent = 0 }

pub data Bill { subtotal: Money, fee: Money, tax: Money, total: Money }

pub fn Rates.bill(self, subtotal: Money) -> Bill {
  require subtotal >= 0

  claim result.subtotal == subtotal
  claim result.fee.units == fee_cents(self, subtotal.units)
  claim result.tax.units == tax_cents(self, subtotal.units)
  claim result.total.units == total_cents(self, subtotal.units)

  // The client is never charged for what isn't set, even a cent of rounding.
  claim (@fee > 0 or result.fee == 0) and (@tax > 0 or result.tax == 0)

  fee = percent_of(subtotal, @fee)
  tax = percent_of(subtotal + fee, @tax)
  Bill { subtotal, fee, tax, total: subtotal + fee + tax }
}

// Rounding never makes a cheaper selection cost more, so the cheapest one before the fee and tax is
// still the cheapest with them.
pub proof fn order_is_kept(rates: Rates, lower: Int, higher: Int) {
  claim if lower <= higher { total_cents(rates, lower) <= total_cents(rates, higher) }
}

fn percent_of(amount: Money, percent: Percent) -> Money {
  amount.mul_div(percent.units, 100_00, :half_up) else panic("it's no more than the amount")
}

// Names the rates that are set, as in "12% fee and 8.25% tax".
pub fn Rates.described(self) -> Text? {
  var named = List<Text>()
  if @fee > 0 { named.push("{briefly(@fee)}% fee") }
  if @tax > 0 { named.push("{briefly(@tax)}% tax") }
  if named.is_empty() { none } else { named.join(" and ") }
}

test "the tax is on the fee too, once that's rounded, and halves go up" {
  expect Rates { fee: 10, tax: 25 }.bill(0.05)
    == Bill { subtotal: 0.05, fee: 0.01, tax: 0.02, total: 0.08 }
}
