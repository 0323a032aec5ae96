// Reads numbers as people type them. What could mean two things is refused, and nothing is rounded.
// Spaces of any kind at either end are ignored, since a pasted number can have a no-break one.
import unicode
import ./money { Amount, FeeRate, Percent, Usd, any_cents, point_and_cents }

// Reads "30", "29.5" or "$1,200.00".
pub fn amount(text: Str) -> Amount? {
  claim if result is some(it) {
    spells(unicode.trim(text).strip_prefix("$") else unicode.trim(text), it.units)
  }

  trimmed = unicode.trim(text)
  Amount.of(Usd.units(try hundredths(trimmed.strip_prefix("$") else trimmed)))
}

// Reads "12.9" or "12.9%".
pub fn rate(text: Str) -> FeeRate? {
  claim if result is some(it) {
    spells(unicode.trim(text).strip_suffix("%") else unicode.trim(text), it.units)
  }

  trimmed = unicode.trim(text)
  FeeRate.of(Percent.units(try hundredths(trimmed.strip_suffix("%") else trimmed)))
}

// The text is just that many hundredths, with no digit dropped or rounded. A comma only parts
// the thousands, so "29,50" is never taken for 2950.
pub spec fn spells(text: [u8], hundredths: Int) -> Bool {
  (whole, after_point) = text.trim().cut('.')
  (digits, decimals) = (whole.filter(c => c != ','), after_point else [])
  tenths = if decimals.size > 0 { digit_of(decimals[0]) } else { 0 }
  last = if decimals.size > 1 { digit_of(decimals[1]) } else { 0 }

  decimals.size <= 2
    and (whole == digits or whole == decimal_with_commas(value_of_digits(digits, 10)))
    and (every c in digits + decimals { digit_of(c) < 10 })
    and hundredths == value_of_digits(digits, 10) * 100 + tenths * 10 + last
}

// A number that's half typed, such as "30." or ".5", reads too, so that the advice doesn't flicker.
fn hundredths(text: Str) -> Int? {
  claim if result is some(number) { spells(text, number) }

  (whole, after_point) = text.trim().cut('.')
  decimals = after_point else ""
  if decimals.size > 2 or (whole.is_empty() and decimals.is_empty()) { return none }
  zeros = match decimals.size {
    0 => "00"
    1 => "0"
    else => ""
  }

  "{try without_thousands_commas(whole)}{decimals}{zeros}".parse_digits(10)
}

fn without_thousands_commas(whole: Str) -> Text? {
  claim if result is some(digits) { digits.bytes == whole.bytes.filter(c => c != ',') }

  proof replacing_commas_drops_them(whole)
  digits = whole.replace(",", "")
  if digits == whole or (try digits.parse_digits(10)).with_commas() == whole {
    digits
  } else {
    none
  }
}

proof fn replacing_commas_drops_them(text: [u8]) {
  claim text.replace(",", "") == text.filter(c => c != ',')
  decreases text.size

  if text.find_bytes(",") is some(at) {
    replacing_commas_drops_them(text[at + 1..])
    prove text == text[..at] + [','] + text[at + 1..]
    prove every i in 0..at { not appears_at(text, ",", i) and text[i] != ',' }
    filter_all(text[..at], c => c != ',')
  } else {
    prove every i in 0..text.size { not appears_at(text, ",", i) and text[i] != ',' }
    filter_all(text, c => c != ',')
  }
}

// Whatever amount the page writes, in a sentence or on a receipt, reads as that amount.
pub proof fn written_amounts_read_back(written: Amount) {
  claim amount(money.exact(written)) == some(written)
  claim amount(money.spoken(written)) == some(written)

  grouped = decimal_with_commas(written.units / 100)
  amount_reads_as(money.exact(written), grouped, point_and_cents(written.units), written)
  amount_reads_as(money.spoken(written), grouped, any_cents(written.units), written)
}

pub proof fn plain_amounts_read_back(text: Str, written: Amount) {
  require text == money.plain(written)
  claim amount(text) returns _ and amount(text) == some(written)

  amount_reads_as(text, decimal(written.units / 100), any_cents(written.units), written)
}

proof fn amount_reads_as(text: Str, whole: [u8], cents: [u8], written: Amount) {
  require text == "$" + whole + cents or text == whole + cents
  require is_written(whole, cents, written)
  claim amount(text) returns _ and amount(text) == some(written)

  prove unicode.trim(text) == text

  number = text.strip_prefix("$") else text
  number_reads_as(number, whole, cents, written)
}

spec fn is_written(whole: [u8], cents: [u8], written: Amount) -> Bool {
  dollars = written.units / 100
  (whole == decimal(dollars) or whole == decimal_with_commas(dollars))
    and (cents == point_and_cents(written.units) or cents == any_cents(written.units))
}

proof fn number_reads_as(text: Str, whole: [u8], cents: [u8], written: Amount) {
  require text == whole + cents, is_written(whole, cents, written)
  claim hundredths(text) returns _
  claim hundredths(text) == some(written.units)

  dollars = written.units / 100
  (before, after) = text.cut('.')
  dollars_read_back(before, dollars)
  decimals = after else ""
  padded = if decimals.size == 0 { "00".bytes } else { decimals }
  prove padded == [u8(48 + written.units % 100 / 10), u8(48 + written.units % 10)]
  decimal_back(dollars)
  prove (decimal(dollars) + padded).parse_digits(10) == some(written.units)
}

proof fn dollars_read_back(whole: Str, dollars: Int) {
  require 0 <= dollars <= 100_000
  require whole == decimal(dollars) or whole == decimal_with_commas(dollars)
  claim without_thousands_commas(whole) returns _
  claim without_thousands_commas(whole) is some(digits) and digits == decimal(dollars)

  replacing_commas_drops_them(whole)
  decimal_without_commas(dollars)
  number_reads_back(dollars, 0)
}
