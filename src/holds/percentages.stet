// Finds a figure that the words beside it may be about, as in "100% Original" and "Entrega Rápida
// 24h". Without those words it would describe its next neighbor.
import unicode
import ../portuguese { hour_units }
import ../spans { Span }
import ../words { Word }

// Any punctuation parts a figure from its words, except for a colon.
fn is_close(marks: Str) -> Bool { marks is "" | ":" }

// Returns the position of the word that directly follows the one at `at`.
fn next_word(words: [Word], at: Int) -> Int? {
  if not is_close((try words.get(at)).closing) { return none }
  next = if words.get(at + 1)?.text() == ":" { at + 2 } else { at + 1 }
  word = try words.get(next)
  if word.is_separator() or not word.opening.is_empty() { none } else { next }
}

// Returns what follows the number at `at`, which is "%" for "30%", "30 %" and "-30%".
fn unit_at(words: [Word], at: Int) -> Str? {
  (number, unit) =
    unicode.split_prefix_where((try words.get(at)).key, c => c != '%' and not unicode.is_letter(c))
  if number.bytes is not [.., '0'..='9'] { return none }
  if unit.is_empty() { (try words.get(at + 1)).key[..] } else { unit }
}

fn ends_percentage(words: [Word], at: Int) -> Bool {
  word = words.get(at) else return false
  word.key.bytes is [.., '0'..='9', '%']
    or (word.key == "%" and words.get(at - 1)?.ends_with_digit() == true)
}

pub fn follows_percentage(words: [Word], start: Size) -> Bool {
  [start - 1, start - 2].any(at => ends_percentage(words, at) and next_word(words, at) == start)
}

// Returns the position of a percentage that's directly after the words up to `end`.
pub fn percentage_after(words: [Word], end: Size) -> Size? {
  at = try next_word(words, end - 1)
  if (try unit_at(words, at)).starts_with("%") { at } else { none }
}

pub fn precedes_hours(words: [Word], end: Size) -> Bool {
  at = next_word(words, end - 1) else return false
  unit = unit_at(words, at) else return false
  hour_units.has_key(unicode.split_prefix_where(unit, unicode.is_letter).0)
}

// Returns true if a percentage is directly before or after the words from `start` up to `end`.
pub fn is_beside_percentage(words: [Word], start: Size, end: Size) -> Bool {
  follows_percentage(words, start) or percentage_after(words, end) is not none
}

// Sales talk that's needed counts as product, so it's held lest it go as a repetition.
pub fn find_needed_talk(spans: [Span]) -> List<Size> {
  var held = List<Size>()
  for at, span in spans {
    if span.has_needed_talk { held.push(at) }
  }

  held
}
