test "a cost is rounded to the cent, and a half goes up" {
  expect Lot { price: 61.35, quantity: 14.5 }.cost(none) == 889.58
  expect Lot { price: 0.05, quantity: 0.5 }.cost(none) == 0.03
  expect Lot { price: 0.49, quantity: 0.01 }.cost(none) == 0
}

test "a discount comes off before the only rounding" {
  expect Lot { price: 61.35, quantity: 14.5 }.cost(25) == 667.18
  expect Lot { price: 0.05 }.cost(50) == 0.03 and Lot { price: 320 }.cost(100) == 0
  expect Lot { price: 999_999_999_999.99 }.cost(0.01) == 999_899_999_999.99
}

test "price times quantity may reach the highest price, but not pass it by any part of a cent" {
  expect is_within_limit(999_999_999_999.99, 1) and is_within_limit(333_333_333_333.33, 3)
  expect not is_within_limit(500_000_000_000, 2)
  expect not is_within_limit(999_999_999_999.99, 9_999.99)

  // This comes to 999,999,999,999.9948.
  expect not is_within_limit(980_392_156_862.74, 1.02)
}

test "a quantity that's shown can be typed back in" (quantity: Quantity) {
  expect parse_quantity(briefly(quantity)) == quantity
}

test "a percentage that's shown can be typed back in, with or without its sign" (percent: Percent) {
  expect parse_percent(briefly(percent) + each("", "%", " % ")) == percent
}

test "what isn't clearly a percentage is refused" {
  expect parse_percent(each("%", "%5", "5%%", "1%0", "8,25", "1e1", ".", "+5")) is none
}
