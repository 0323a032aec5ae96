// Sums of money, which are exact to the cent, and how they're written.

pub type Usd = Decimal(2)

// The limit is far above any secondhand garment, and keeps every sum well inside an Int.
pub type Amount = Usd where 0 <= it <= 100_000

pub type Percent = Decimal(2)
pub type FeeRate = Percent where 0 <= it <= 100

// Writes an amount with its cents, as in "$1,200.00" or "−$3.05".
pub fn exact(amount: Usd) -> Text {
  claim if amount >= 0 {
    result == "$" + decimal_with_commas(amount.units / 100) + point_and_cents(amount.units)
  } else {
    result == "−$" + decimal_with_commas(-amount.units / 100) + point_and_cents(-amount.units)
  }

  sign = if amount < 0 { "−" } else { "" }
  cents = amount.units.abs()
  "{sign}${(cents / 100).with_commas()}.{(cents % 100).zero_pad(2)}"
}

// Writes an amount as people say it, as in "$30" or "$29.50".
pub fn spoken(amount: Usd) -> Text {
  claim if amount >= 0 {
    result == "$" + decimal_with_commas(amount.units / 100) + any_cents(amount.units)
  }

  text = exact(amount)
  text.strip_suffix(".00") else text
}

// Writes an amount as it's typed in a field, as in "1200" or "29.50".
pub fn plain(amount: Amount) -> Text {
  claim result == decimal(amount.units / 100) + any_cents(amount.units)

  text = "{amount}"
  text.strip_suffix(".00") else text
}

pub spec fn point_and_cents(units: Int) -> [u8] {
  require units >= 0
  claim result == ['.', u8(48 + units % 100 / 10), u8(48 + units % 10)]

  "." + zero_padded(units % 100, 2)
}

pub spec fn any_cents(units: Int) -> [u8] {
  require units >= 0

  if units % 100 == 0 { [] } else { point_and_cents(units) }
}

expect plain(1200) == "1200" and plain(29.50) == "29.50"
expect exact(1200) == "$1,200.00" and exact(-0.05) == "−$0.05"
expect spoken(30) == "$30" and spoken(29.50) == "$29.50" and spoken(0) == "$0"
