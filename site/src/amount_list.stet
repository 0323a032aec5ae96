// A list of amounts in one field, as she types her earlier offers.
import unicode
import ./money { Amount }
import ./typed

// Reads "25, 28" or "25 28". It refuses "90,100", which could be one amount or two. A no-break
// space can mark thousands too, so it only parts two amounts when it follows a comma.
pub fn amounts(text: Str) -> List<Amount>? {
  spec inside = without_ends(text)
  claim (result is none)
    == (has_a_tight_comma(inside)
      or any number in numbers_in(inside) { listed_amount(number) is none })
  claim if result is some(found) { are_read_as(numbers_in(inside), found) }

  parts = without_ends(text).split(',').list()
  if not parts[1..].all(starts_with_a_space) { return none }

  var found = List<Amount>()
  for at, part in parts {
    invariant are_read_as(inside.parts(',')[..at].flat_map(words_in), found)

    prove inside.parts(',')[..at + 1].flat_map(words_in)
      == inside.parts(',')[..at].flat_map(words_in) + words_in(part)

    found.append(try spaced_amounts(part))
  }

  found
}

// Reads what's between two commas.
fn spaced_amounts(part: Str) -> List<Amount>? {
  claim (result is none) == any word in words_in(part) { listed_amount(word) is none }
  claim if result is some(found) { are_read_as(words_in(part), found) }

  var found = List<Amount>()
  spec words = part.word_list()
  for at, word in part.words().list() {
    invariant are_read_as(words[..at].filter(is_number), found)

    if not word.is_blank() { found.push(try typed.amount(word)) }
  }

  found
}

// Adds an amount to the end of a list, and leaves the rest as it was typed.
pub fn with_added(list: Str, added: Amount) -> Text {
  claim if amounts(list) is some(earlier) { amounts(result) == some(earlier + [added]) }
  claim not result.is_blank()

  (kept, number) = (without_ends(list), money.plain(added))
  separator = if kept.is_empty() { "" } else { ", " }
  longer = "{kept}{separator}{number}"

  proof typed.plain_amounts_read_back(number, added)
  prove listed_amount(number) == some(added)
  proof a_number_joins_the_list(kept, number)
  proof there_are_no_new_ends(list, kept, longer)

  longer
}

// It drops the spaces at either end, and a last comma.
fn without_ends(list: Str) -> Str {
  claim unicode.trim(list) == result + (if unicode.trim(list).ends_with(",") { "," } else { "" })

  trimmed = unicode.trim(list)
  trimmed.strip_suffix(",") else trimmed
}

fn starts_with_a_space(text: Str) -> Bool { text.char_list().first() is some(c) and c.is_space() }

// Whether some comma has no space after it.
spec fn has_a_tight_comma(text: [u8]) -> Bool {
  any part in text.parts(',')[1..] {
    not (utf8_chars(part).first() is some(c) and Char(c).is_space())
  }
}

// The words between the commas, apart from any that are blank.
spec fn numbers_in(text: [u8]) -> List<List<u8>> { text.parts(',').flat_map(words_in) }

spec fn words_in(part: [u8]) -> List<List<u8>> { part.word_list().filter(is_number) }

spec fn is_number(word: [u8]) -> Bool {
  any c in utf8_chars(word) { not is_blank_char(c) }
}

spec fn are_read_as(numbers: [List<u8>], found: [Amount]) -> Bool {
  numbers.size == found.size
    and every i, number in numbers { listed_amount(number) == some(found[i]) }
}

spec fn listed_amount(number: [u8]) -> Amount? {
  if number.size <= Size.max_items() and is_utf8(number) { typed.amount(number) } else { none }
}

proof fn a_number_joins_the_list(list: [u8], number: [u8]) {
  require number.size > 0, every c in number { c.is_digit() or c == '.' }

  spec longer = if list.size == 0 { number } else { list + ", " + number }
  claim numbers_in(longer) == numbers_in(list) + [number]
  claim has_a_tight_comma(longer) == has_a_tight_comma(list)

  prove words_in(number) == [number] and words_in(" " + number) == [number]
  prove list + ", " + number == list + [','] + (" " + number)
  parts_join(list, ',', " " + number)
  prove not (" " + number).has(',')
  prove (list + ", " + number).parts(',') == list.parts(',') + [" " + number]
}

// A text that starts as a trimmed list does, and ends on a digit, has nothing to drop.
proof fn there_are_no_new_ends(list: Str, kept: Str, longer: Str) {
  require kept == without_ends(list), kept.bytes.is_prefix_of(longer)
  require longer.size > 0, longer[longer.size - 1].is_digit(), kept.size > 0 or longer[0].is_digit()
  claim without_ends(longer) == longer

  if kept.size > 0 {
    prove utf8_whole(kept, 0)
    prove utf8_point(unicode.trim(list), 0) == utf8_point(kept, 0)
    prove utf8_point(longer, 0) == utf8_point(kept, 0)
  }

  prove unicode.trim(longer) == longer
}
