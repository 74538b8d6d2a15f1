// Tells whether a word is a number, or has one. The three questions that are most alike differ so:
//
//                           42    2,5   c/12  ½     A15   5kg
//   is_only_number          yes   yes   no    no    no    no
//   ends_with_bare_number   yes   yes   yes   yes   no    no
//   ends_with_digit         yes   yes   yes   no    yes   no
part of words

pub fn Word.has_digit(self) -> Bool { @key.bytes.any(byte => byte.is_digit()) }

pub fn Word.starts_with_digit(self) -> Bool { @key.bytes.first() is some(byte) and byte.is_digit() }

// A known unit after such a word would be read as its unit.
pub fn Word.ends_with_digit(self) -> Bool { @key.bytes.last() is some(byte) and byte.is_digit() }

// The same, for a text that hasn't been split into words.
pub fn last_word_ends_with_digit(text: Str) -> Bool {
  split_words(text).last()?.ends_with_digit() == true
}

fn is_numeral(c: Char) -> Bool { c is '0'..='9' | '¼'..='¾' | '⅐'..='⅞' }

// Any word after such a word could be its unit. "12-14" and "30x40" count, but the digits of "A15"
// are part of a name.
pub fn Word.ends_with_bare_number(self) -> Bool {
  (rest, number) = unicode.split_suffix_where(@key, is_numeral)
  is_name = rest.bytes is [.., 'a'..='z'] and rest.bytes is not [.., '0'..='9', 'x']
  not number.is_empty() and not is_name
}

// The x is for sizes such as 30x40, and the slash for 1/2 and 37/38.
const number_bytes = ascii_set("0123456789,./x")

// Splits "30x40cm" into "30x40" and "cm".
pub fn number_and_unit(key: Str) -> (Str, Str) {
  at = key.bytes.skip(0, number_bytes)
  (key[..at], key[at..])
}

// Such a word could be the number of a size.
pub fn Word.is_only_number(self) -> Bool {
  @starts_with_digit() and @key.bytes.all(byte => number_bytes.has(byte))
}
