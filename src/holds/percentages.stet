// Sales talk or a drop term never leaves a figure behind, which is a percentage beside it or hours
// after it. Without its words, the figure in "100% Original" or "Entrega Rápida 24h" would describe
// its next neighbor. Such words could go in four ways, and a function here stops each:
//
// - as sales talk: is_needed_talk
// - as a repetition of sales talk: find_needed_talk
// - as a drop term: would_leave_figure
// - as a repetition of a drop term: find_terms_with_percentage
import unicode
import ../mentions { Positions, overlaps }
import ../phrases { Phrases }
import ../pieces { Piece }
import ../portuguese { hour_units }
import ../spans { Span, filler_end }
import ../word_list { Mention }
import ../words { Word }

// Any punctuation parts a figure from its words, except for a colon.
fn is_close(marks: Str) -> Bool { marks is "" | ":" }

// Returns the position of the word that directly follows the one at `at`.
fn next_word(words: [Word], at: Int) -> Int? {
  if not is_close((try words.get(at)).closing) { return none }
  next = if words.get(at + 1)?.text() == ":" { at + 2 } else { at + 1 }
  word = try words.get(next)
  if word.is_separator() or not word.opening.is_empty() { none } else { next }
}

// Returns what follows the number at `at`, which is "%" for "30%", "30 %" and "-30%".
fn unit_at(words: [Word], at: Int) -> Str? {
  (number, unit) =
    unicode.split_prefix_where((try words.get(at)).key, c => c != '%' and not unicode.is_letter(c))
  if number.bytes is not [.., '0'..='9'] { return none }
  if unit.is_empty() { (try words.get(at + 1)).key[..] } else { unit }
}

fn ends_percentage(words: [Word], at: Int) -> Bool {
  word = words.get(at) else return false
  word.key.bytes is [.., '0'..='9', '%']
    or (word.key == "%" and words.get(at - 1)?.ends_with_digit() == true)
}

fn follows_percentage(words: [Word], start: Size) -> Bool {
  [start - 1, start - 2].any(at => ends_percentage(words, at) and next_word(words, at) == start)
}

// Returns the position of a percentage that's directly after the words up to `end`.
fn percentage_after(words: [Word], end: Size) -> Size? {
  at = try next_word(words, end - 1)
  if (try unit_at(words, at)).starts_with("%") { at } else { none }
}

fn precedes_hours(words: [Word], end: Size) -> Bool {
  at = next_word(words, end - 1) else return false
  unit = unit_at(words, at) else return false
  hour_units.has_key(unicode.split_prefix_where(unit, unicode.is_letter).0)
}

// Returns true if a percentage is directly before or after the words from `start` up to `end`.
pub fn is_beside_percentage(words: [Word], start: Size, end: Size) -> Bool {
  follows_percentage(words, start) or percentage_after(words, end) is not none
}

// Without its "Desconto", the "10%" of "Algodão Desconto 10%" would describe the cotton. So such
// talk counts as product, and its span is marked with has_needed_talk.
pub fn is_needed_talk(words: [Word], span: Span, sales_talk: Phrases) -> Bool {
  if span.kind is not :filler { return false }
  follows_percentage(words, span.start)
    or precedes_hours(words, span.end)
    or (percentage_after(words, span.end) is some(at) and filler_end(words, at, sales_talk) is none)
}

// If the span is sales talk, it can go without leaving a percentage or hours behind.
pub spec fn leaves_no_figure(span: Span, words: [Word], sales_talk: Phrases) -> Bool {
  if span.kind is :filler {
    if is_needed_talk(words, span, sales_talk) returns is_needed { not is_needed }
  }
}

// Finds the spans with needed talk, which could otherwise go as a product word's repetition does.
pub fn find_needed_talk(spans: [Span]) -> List<Size> {
  var held = List<Size>()
  for at, span in spans {
    if span.has_needed_talk { held.push(at) }
  }

  held
}

// Any drop term may be what a percentage is about, but only sales talk has hours.
pub fn would_leave_figure(mention: Mention, words: [Word], pieces: [Piece]) -> Bool {
  if is_beside_percentage(words, mention.start, mention.end) { return true }
  if not precedes_hours(words, mention.end) { return false }

  last = pieces.partition_point(piece => piece.span.end < mention.end)
  pieces[last].span.has_needed_talk
}

// Finds the pieces of the product with a word of a mention that has a percentage in it or beside
// it.
pub fn find_terms_with_percentage(
  mentions: [Mention],
  words: [Word],
  pieces: [Piece],
) -> List<Size> {
  var in_terms = Positions()
  for mention in mentions {
    if is_beside_percentage(words, mention.start, mention.end)
        or words[mention.start..mention.end].any(word => word.key.has('%')) {
      for at in mention.start..mention.end {
        if not words[at].is_separator() { in_terms.add(at) }
      }
    }
  }

  if in_terms.is_empty() { return [] }

  var held = List<Size>()
  for at, piece in pieces {
    span = piece.span
    if span.kind is :product and overlaps(in_terms, span.start, span.end) { held.push(at) }
  }

  held
}
