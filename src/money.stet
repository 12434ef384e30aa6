// Amounts of money, and how they're typed and shown. There's no currency, so any will do.

pub type Money = Decimal(2)

// A price or a budget. The ceiling keeps any outline's total far from overflowing.
pub type Price = Money where 0 <= it <= 999_999_999_999.99

// Reads an amount such as 1250, 1250.5 or 1,250.50.
pub fn parse_price(typed: Str) -> Price? {
  text = typed.trim()
  digits = text.replace(",", "")

  // "12,50" may be meant as 12.50, so a comma counts only where it separates thousands.
  if text != digits and (text != digits.with_commas() or text.starts_with("0")) { return none }

  // "2.500" may be meant as 2,500. Money.read would allow it, and a sign or an exponent too.
  if digits.cut('.').1 is some(cents) and cents.size > 2 { return none }
  if not digits.bytes.all(byte => byte.is_digit() or byte == '.') { return none }
  Price.of(try Money.read(digits))
}

pub fn shown(amount: Money) -> Text { amount.text().with_commas() }

test "an amount is read with or without its commas and cents" {
  expect parse_price(" 1250 ") == 1250 and parse_price("1,250.5") == 1250.50
  expect parse_price("0") == 0 and parse_price(".5") == 0.50 and parse_price("012.") == 12
}

test "what isn't clearly an amount is refused" {
  expect parse_price(each("", "-1", "12,50", "1,2500", "1.999", "ten", "1000000000000")) is none
}

test "an amount that's shown can be typed back in" (price: Price) {
  expect parse_price(shown(price)) == price
}

test "a dot isn't taken for the decimal point where it may separate thousands, nor the reverse" {
  expect parse_price(each("2.500", "1.000", "0,250")) is none
}

test "an amount is accepted only as it would be shown, give or take its commas and spare zeros" {
  pieces: List<Text> = ["", "0", "5", "250", "000", ".", ",", "e", "+", "-"]
  var spellings = pieces
  for _ in 1..5 {
    spellings = spellings.flat_map(start => pieces.map(piece => start + piece))
  }

  for typed in spellings {
    price = parse_price(typed) else continue
    if typed.contains(",") {
      expect shown(price).starts_with(typed)
    } else {
      expect price.text().trim_prefix("0").starts_with(typed[typed.skip(0, "0")..])
    }
  }
}
