// Reads numbers as people type them. What could mean two things is refused, and nothing is rounded.
import ./money { Amount, FeeRate, Percent, Usd }

// Reads "30", "29.5" or "$1,200.00".
pub fn amount(text: Str) -> Amount? {
  trimmed = text.trim()
  Amount.of(Usd.units(try hundredths(trimmed.strip_prefix("$") else trimmed)))
}

// Reads "12.9" or "12.9%".
pub fn rate(text: Str) -> FeeRate? {
  trimmed = text.trim()
  FeeRate.of(Percent.units(try hundredths(trimmed.strip_suffix("%") else trimmed)))
}

// Reads "25, 28" or "25 28". It refuses "90,100", which could be one amount or two.
pub fn amounts(text: Str) -> List<Amount>? {
  var found = List<Amount>()
  for word in text.words() {
    number = word.strip_suffix(",") else word
    if number.has(',') { return none }
    if not number.is_empty() { found.push(try amount(number)) }
  }

  found
}

// A number that's half typed, such as "30." or ".5", reads too, so that the advice doesn't flicker.
fn hundredths(text: Str) -> Int? {
  (whole, after_point) = text.trim().cut('.')
  decimals = after_point else ""
  if decimals.size > 2 or (whole.is_empty() and decimals.is_empty()) { return none }
  "{try without_thousands_commas(whole)}{decimals.pad_end(2, fill: '0')}".parse_digits(10)
}

fn without_thousands_commas(whole: Str) -> Text? {
  digits = whole.replace(",", "")
  if digits == whole or (try digits.parse_digits(10)).with_commas() == whole {
    digits
  } else {
    none
  }
}
