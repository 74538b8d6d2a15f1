// Splits a title into words, and sets each word apart from the punctuation around it.
part numbers

import text_search
import unicode

pub data Word {
  opening: Text,      // brackets and decoration before the word
  core: Text,         // the word as it was typed, which is empty for a dash, a comma or an emoji
  closing: Text,      // brackets and decoration after the word
  key: Text,          // the core in lower case, with its accents
  is_attached: Bool,  // whether it follows the word before with no space, as a comma does
}

pub spec fn Word.spelling(self) -> [u8] { @opening.bytes + @core.bytes + @closing.bytes }

pub spec fn gap(is_attached: Bool) -> [u8] {
  if is_attached { "" } else { " " }
}

// The text that these words make, in this order.
pub spec fn spelled(words: [Word]) -> [u8] {
  claim is_utf8(result)

  last = words.last() else return ""
  if words.size == 1 { return last.spelling() }
  spelled(words[..words.size - 1]) + gap(last.is_attached) + last.spelling()
}

pub proof fn spelled_in_two(words: [Word], at: Int) {
  require 0 < at < words.size
  claim spelled(words) == spelled(words[..at]) + gap(words[at].is_attached) + spelled(words[at..])

  if at < words.size - 1 { spelled_in_two(words[..words.size - 1], at) }
}

fn is_emoji(c: Char) -> Bool {
  c is '\u{2600}'..='\u{27bf}' | '\u{2b00}'..='\u{2bff}' | '\u{1f000}'..='\u{1faff}' | '\u{fe0f}'
    | '\u{200d}'
}

fn is_opening(c: Char) -> Bool { c is '(' | '[' | '*' | '!' or is_emoji(c) }
fn is_pause(c: Char) -> Bool { c is ',' | ';' | '!' }

fn is_closing(c: Char) -> Bool {
  c is ')' | ']' | '*' | '.' | ':' or is_pause(c) or is_emoji(c)
}

fn is_dash(c: Char) -> Bool { c is '-' | '–' | '—' | '|' | '•' | '·' }

fn Word.new(text: Str, is_attached: Bool) -> Word {
  claim result.spelling() == text and result.is_attached == is_attached

  if text.chars.all(is_dash) {
    return Word { opening: text, core: "", closing: "", key: "", is_attached }
  }

  (opening, rest) = unicode.split_prefix_where(text, is_opening)
  prove opening.bytes + rest.bytes == text
  (core, closing) = unicode.split_suffix_where(rest, is_closing)
  prove core.bytes + closing.bytes == rest
  Word { opening, core, closing, key: unicode.name_key(core), is_attached }
}

pub fn Word.text(self) -> Text { "{@opening}{@core}{@closing}" }
pub fn Word.is_separator(self) -> Bool { @core.is_empty() }

// The text so far, with the space before the word at `first` even if that's yet to be added.
spec fn spelled_up_to(words: [Word], first: Size) -> [u8] {
  spelled(words) + gap(is_attached: first == 0 or words.size > first)
}

// The words are those from `before`, and then the text's.
spec fn goes_on_with(words: [Word], before: [Word], text: [u8], first: Size) -> Bool {
  spelled_up_to(words, first) == spelled_up_to(before, first) + text
    and if text.is_empty() { words.size == before.size } else { words.size > before.size }
    and every word in words { not word.spelling().is_empty() }
}

// Adds part of what was typed with no space in it, whose first word has the position `first`.
fn add_word(edit words: List<Word>, text: Str, first: Size) {
  proved require first <= words.size, every word in words { not word.spelling().is_empty() }
  claim goes_on_with(words, old words, text, first)

  if not text.is_empty() { words.push(Word(text, is_attached: words.size > first)) }
}

fn add_brackets(edit words: List<Word>, brackets: Str, first: Size) {
  proved require first <= words.size, every word in words { not word.spelling().is_empty() }
  claim goes_on_with(words, old words, brackets, first)

  for at in 0..brackets.size { add_word(edit words, brackets[at..at + 1], first) }
}

// A comma at the end of a word becomes a word of its own, so that it can be dropped by itself. So
// does each bracket that faces away from its word, as in "Panelas( Oferta )Lisas".
pub fn split_words(title: Str) -> List<Word> {
  // Nothing is lost, added or moved. Only the spacing changes.
  claim spelled(result) == unicode.words(title).join(" ")
  claim every word in result { not word.spelling().is_empty() }

  var words = List<Word>()
  for at, typed in unicode.words(title) {
    invariant words.is_empty() == (at == 0)
    invariant spelled(words) == unicode.words(title)[..at].join(" ")

    (text, pause) = unicode.split_suffix_where(typed, is_pause)
    (closed, rest) = unicode.split_prefix_where(text, c => c is ')' | ']')
    (middle, opened) = unicode.split_suffix_where(rest, c => c is '(' | '[')
    prove text.bytes + pause.bytes == typed
    prove closed.bytes + rest.bytes == text
    prove middle.bytes + opened.bytes == rest
    first = words.size
    add_brackets(edit words, closed, first)
    add_word(edit words, middle, first)
    add_brackets(edit words, opened, first)
    add_word(edit words, pause, first)
  }

  words
}

// Returns true if any punctuation comes between the word at `at` and the one before it.
pub fn is_punctuation_at(words: [Word], at: Size) -> Bool {
  not words[at - 1].closing.is_empty()
    or words[at].is_separator()
    or not words[at].opening.is_empty()
}

pub fn join_words(words: [Word]) -> Text {
  claim result == spelled(words)

  var text = ""
  for at, word in words {
    if at > 0 and not word.is_attached { text.add(" ") }
    text.add(word.text())
  }

  text
}

// No letter or digit is in these ranges: ASCII's space and signs, the middle dot, Unicode's general
// punctuation and its emoji. Only claims use this, so that no slip in the code can change it.
spec fn is_sign(code: Int) -> Bool {
  code is 0x20..=0x2f | 0x3a..=0x40 | 0x5b..=0x60 | 0x7b..=0x7e | 0xb7 | 0x2000..=0x206f
    | 0x2600..=0x27bf | 0x2b00..=0x2bff | 0xfe0f | 0x1f000..=0x1faff
}

// The text's letters and digits in order, along with any other character that isn't such a sign.
pub spec fn letters(text: [u8]) -> List<Int> { utf8_chars(text).filter(code => not is_sign(code)) }

proof fn letters_of_both(a: [u8], b: [u8]) {
  require is_utf8(a), is_utf8(b)
  claim is_utf8(a + b) and letters(a + b) == letters(a) + letters(b)
}

proof fn letters_of_last_word(words: [Word], word: Word) {
  claim letters(spelled(words + [word]))
    == letters(spelled(words)) + letters(word.opening) + letters(word.core) + letters(word.closing)

  before = if words.is_empty() { spelled(words) } else { spelled(words) + gap(word.is_attached) }
  prove spelled(words + [word])
    == before + word.opening.bytes + word.core.bytes + word.closing.bytes
  letters_of_both(spelled(words), gap(word.is_attached))
  prove letters(before) == letters(spelled(words))
  letters_of_both(before, word.opening)
  letters_of_both(before + word.opening.bytes, word.core)
  letters_of_both(before + word.opening.bytes + word.core.bytes, word.closing)
}

// Leaves out brackets, stars and emoji, and at either end of a name all other punctuation too.
fn plain_marks(marks: Str, is_at_end: Bool) -> Text {
  claim letters(result) == letters(marks)

  var plain = ""
  for c in marks.chars {
    invariant letters(plain) + letters(_rest) == letters(marks)

    is_decoration = c is '(' | ')' | '[' | ']' | '*' or is_emoji(c)
    if not is_decoration and not (is_at_end and (is_closing(c) or is_dash(c))) {
      plain.push_char(c)
    }
  }

  plain
}

// Returns "Dr. Oetker" for "(Dr. Oetker)." or "*Dr.* *Oetker*".
pub fn plain_name(words: [Word]) -> Text {
  claim letters(result) == letters(spelled(words))

  var plain = List<Word>()
  for at, typed in words {
    invariant letters(spelled(plain)) == letters(spelled(words[..at]))

    opening = plain_marks(typed.opening, is_at_end: at == 0)
    closing = plain_marks(typed.closing, is_at_end: at == words.size - 1)
    word = Word { ..typed, opening, closing }
    proof letters_of_last_word(words[..at], typed)
    proof letters_of_last_word(plain, word)
    if not word.text().is_empty() { plain.push(word) }
  }

  join_words(plain)
}

pub fn has_letter_or_digit(key: Str) -> Bool {
  key.chars.any(c => unicode.is_letter(c) or c.is_digit())
}

// Returns the words in lower case, without their punctuation.
pub fn key_of(words: [Word]) -> Text {
  words.filter(word => not word.is_separator()).map(word => word.key).join(" ")
}

// Two texts have the same loose key if they differ only in case, accents, spacing or punctuation.
pub fn loose_key(text: Str) -> Text { text_search.fold(key_of(split_words(text))) }

// Returns how many more brackets the text opens than it closes.
pub fn nesting(text: Str) -> Int {
  text.bytes.count(byte => byte is '(' | '[') - text.bytes.count(byte => byte is ')' | ']')
}

// These are about a bracket that has no word in it.
pub fn Word.opens_bracket(self) -> Bool { @is_separator() and nesting(@text()) == 1 }
pub fn Word.closes_bracket(self) -> Bool { @is_separator() and nesting(@text()) == -1 }
pub fn Word.is_bracket(self) -> Bool { @opens_bracket() or @closes_bracket() }

pub fn has_balanced_brackets(words: [Word]) -> Bool {
  text = join_words(words)
  text.count("(") == text.count(")") and text.count("[") == text.count("]")
}

pub fn has_brackets(words: [Word]) -> Bool {
  join_words(words).find_in(ascii_set("()[]")) is not none
}
