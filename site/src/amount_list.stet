// A list of amounts in one field, as she types her earlier offers.
import ./money { Amount }
import ./typed

// Reads "25, 28" or "25 28". It refuses "90,100", which could be one amount or two.
pub fn amounts(text: Str) -> List<Amount>? {
  claim (result is none) == any number in numbers_in(text) { listed_amount(number) is none }
  claim if result is some(found) { are_read_as(numbers_in(text), found) }

  var found = List<Amount>()
  spec words = text.word_list()
  for at, word in text.words().list() {
    invariant are_read_as(words[..at].flat_map(number_in), found)

    number = word.strip_suffix(",") else word
    prove number_in(words[at]) == if number.is_empty() { [] } else { [number.bytes] }
    prove words[..at + 1].flat_map(number_in)
      == words[..at].flat_map(number_in) + number_in(words[at])
    prove number.is_empty() or numbers_in(text).has(number.bytes)

    if number.has(',') { return none }
    if not number.is_empty() { found.push(try typed.amount(number)) }
  }

  found
}

// Adds an amount to the end of a list, and leaves the rest as it was typed.
pub fn with_added(list: Str, added: Amount) -> Text {
  claim if amounts(list) is some(earlier) { amounts(result) == some(earlier + [added]) }
  claim not result.is_blank()

  (kept, number) = (list.trim(), money.plain(added))
  separator = if kept.is_empty() { "" } else if kept.ends_with(",") { " " } else { ", " }

  proof typed.plain_amounts_read_back(number, added)
  prove listed_amount(number) == some(added)
  proof trimming_keeps_the_words(list)
  proof a_number_joins_the_list(kept, separator, number)

  "{kept}{separator}{number}"
}

// The words of a list, without the commas after them.
spec fn numbers_in(text: [u8]) -> List<List<u8>> { text.word_list().flat_map(number_in) }

spec fn number_in(word: [u8]) -> List<List<u8>> {
  number = if word.ends_with(",") { word[..word.size - 1] } else { word }
  if number.size == 0 { [] } else { [number] }
}

spec fn are_read_as(numbers: [List<u8>], found: [Amount]) -> Bool {
  numbers.size == found.size
    and every i, number in numbers { listed_amount(number) == some(found[i]) }
}

spec fn listed_amount(number: [u8]) -> Amount? {
  if number.size <= Size.max_items() and is_utf8(number) and not number.has(',') {
    typed.amount(number)
  } else {
    none
  }
}

proof fn a_number_joins_the_list(list: [u8], separator: [u8], number: [u8]) {
  require list.size == 0 or not list[list.size - 1].is_space()
  require separator == if list.size == 0 { "" } else if list.ends_with(",") { " " } else { ", " }
  require number.size > 0, every c in number { not c.is_space() and c != ',' }
  claim numbers_in(list + separator + number) == numbers_in(list) + [number]

  prove numbers_in(number) == [number]

  if list.size > 0 and not list.ends_with(",") {
    a_last_comma_is_no_number(list)
    a_space_parts_words(list + ",", ' ', number)
  }
}

proof fn a_last_comma_is_no_number(text: [u8]) {
  require text.size > 0, not text[text.size - 1].is_space(), not text.ends_with(",")
  claim numbers_in(text + ",") == numbers_in(text)

  if text.find_last_where(c => c.is_space()) is some(at) {
    word = text[at + 1..]
    a_space_parts_words(text[..at], text[at], word + ",")
    one_word(word)
    prove text == text[..at] + [text[at]] + word
  }
}

proof fn a_space_parts_words(before: [u8], space: u8, after: [u8]) {
  require space.is_space()
  claim (before + [space] + after).word_list() == before.word_list() + after.word_list()
  decreases before.size

  if before.size > 0 {
    next = if before[0].is_space() { 1 } else { before.word_end(1) }
    a_space_parts_words(before[next..], space, after)
  }
}

proof fn one_word(word: [u8]) {
  require word.size > 0, every c in word { not c.is_space() }
  claim word.word_list() == [word]
}

proof fn trimming_keeps_the_words(text: [u8]) {
  claim text.trim().word_list() == text.word_list()
  decreases text.size

  if text.size > 0 {
    last = text.size - 1
    if text[0].is_space() {
      trimming_keeps_the_words(text[1..])
    } else if text[last].is_space() {
      trimming_keeps_the_words(text[..last])
      a_space_parts_words(text[..last], text[last], [])
    }
  }
}
