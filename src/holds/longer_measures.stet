// Finds the words around a size that could be the rest of the same measure.
import ../portuguese { is_letter_size, range_words }
import ../spans { Span }
import ../words { Word }

const signs: List<Text> = ["x", "×", "*", "-", "–", "—", "~", "/"]

// A dash or a comma may just be punctuation, so it links less than these do.
fn is_link(word: Word) -> Bool { range_words.has(word) or word.text() == "*" }

fn may_be_link(word: Word) -> Bool { is_link(word) or word.text() is "-" | "–" | "—" | "," | "." }

// As in "30x", "30cmx", "5-" and "4.".
fn awaits_number(word: Word) -> Bool {
  text = "{word.key}{word.closing}"
  (word.starts_with_digit()
      and signs.any(sign => text.ends_with(sign))
      and not word.opening.ends_with("*"))
    or (word.is_only_number() and word.closing == ".")
}

// As in "x40" and "~10kg".
fn adds_number(word: Word) -> Bool {
  text = "{word.opening}{word.key}"
  not word.closing.starts_with("*")
    and signs.any(sign => text.strip_prefix(sign) is some(rest) and rest.bytes is ['0'..='9', ..])
}

// Returns true if `before` could begin a range, a list or a decimal that the size ends. Storage
// doesn't come in those, and often follows a model's number, as in "iPhone 13 - 128GB".
fn leads_to(before: Word, size: [Word]) -> Bool {
  if is_letter_size(size[0]) { return is_letter_size(before) }
  before.is_only_number()
    and not portuguese.storage_units.has_key(size[size.size - 1].key.last_bytes(2))
}

// Returns true if `next` could be another clothing size after `last`.
fn is_another_size(last: Word, next: Word) -> Bool {
  (last.is_only_number() and next.is_only_number())
    or (is_letter_size(last) and is_letter_size(next))
}

fn continues_unit(next: Word) -> Bool {
  portuguese.size_units.has(next) or portuguese.unit_endings.has(next) or next.key.starts_with("/")
}

// Counts the words before the size that could belong to it, as "5 -" does in "5 - 10kg".
pub fn words_before(words: [Word], size: Span) -> Size {
  before = words.get(size.start - 1) else return 0
  if size.label_size > 0 { return 0 }

  own = words[size.start..size.end]
  if may_be_link(before) and words.get(size.start - 2) is some(far) and leads_to(far, own) {
    return 2
  }

  // "Kit 2 500ml" has two numbers, but "1 000 Litros" has one.
  needs_no_link = is_letter_size(own[0])
    or adds_number(own[0])
    or own[0].key.bytes is ['0', '0'..='9', '0'..='9', ..]
  if awaits_number(before) or (needs_no_link and leads_to(before, own)) { 1 } else { 0 }
}

// Counts those after it, as in "180g m²" and "Tam 34 à 39".
pub fn words_after(words: [Word], size: Span) -> Size {
  next = words.get(size.end) else return 0
  last = words[size.end - 1]
  if words.get(size.end + 1) is some(far) {
    if is_link(next) and far.starts_with_digit() { return 2 }
    if may_be_link(next) and is_another_size(last, far) { return 2 }
  }

  if adds_number(next) or continues_unit(next) or is_another_size(last, next) { 1 } else { 0 }
}

// Finds each size that could be part of a longer measure, and the spans that have the rest of that.
pub fn find_longer_measures(words: [Word], spans: [Span]) -> List<Size> {
  var held = List<Size>()
  for at, size in spans {
    if size.kind is not :fact(:size) { continue }
    start = size.start - words_before(words, size)
    end = size.end + words_after(words, size)
    var first = at, last = at
    while spans[first].start > start { first -= 1 }
    while spans[last].end < end { last += 1 }
    if spans[last].kind is :filler { last = at }  // "Tam 42 12x Sem Juros" has only one size.
    if first == last { continue }

    for part in first..=last { held.push(part) }
  }

  held
}
