// Finds the pieces that have to stay in a title, because taking one out would leave half a name.
import ./facts { Fact, Hints, is_number, number_and_unit, read_size, value_key }
import ./facts_in_phrases { is_known_name }
import ./holds/ambiguous_facts { find_contested }
import ./holds/longer_measures { words_after, words_before }
import ./holds/two_values { find_doubled }
import ./phrases { Phrases }
import ./portuguese { measure_names, pack_units, size_units, two_word_measure_names }
import ./spans { Span }
import ./words { Word, key_of, plain_name }

fn is_punctuation_at(words: [Word], at: Size) -> Bool {
  not words[at - 1].closing.is_empty()
    or words[at].is_separator()
    or not words[at].opening.is_empty()
}

// No list has every shade, so any other word could be the rest of the name, as in "Branco Neve".
fn ends_color_name(words: [Word], next: Span) -> Bool {
  is_punctuation_at(words, next.start)
    or next.kind is :filler | :fact(:brand) | :fact(:size)
    or words[next.start].starts_with_digit()
}

// Nor does any list have every unit, as "Tamanho 14 Onças" shows.
fn may_have_unit_next(words: [Word], size: Span, next: Span) -> Bool {
  words[size.start + size.label_size..size.end] is [value]
    and is_number(value)
    and not is_punctuation_at(words, next.start)
    and next.kind is not :filler | :fact(:brand) | :fact(:color)
}

// Returns "12 x 350 ml" for "12 × 350 ML".
fn times_key(words: [Word]) -> Text { key_of(words).replace("×", "x") }

// It takes a number too, or the size 2XL would be two times a liter.
fn is_measured_in(factor: Str, units: Phrases) -> Bool {
  (number, unit) = number_and_unit(factor.trim())
  not number.is_empty() and units.has_key(unit.trim())
}

// A pack is a count times a weight or a volume, in either order.
fn is_pack(words: [Word]) -> Bool {
  text = times_key(words)
  text.split('x').any(factor => is_measured_in(factor, pack_units))
    and text.split('x').any(factor => not is_measured_in(factor, size_units))
}

// The count is part of the size in "12 x 350ml".
fn has_count_inside(words: [Word], size: Span) -> Bool {
  is_pack(words[size.start + size.label_size..size.end])
}

// The count is outside the size in "2x 5kg", and so is in the piece before it.
fn has_count_before(words: [Word], size: Span) -> Bool {
  size.start > 0
    and times_key(words[size.start - 1..size.start]).bytes is [.., '0'..='9', 'x']
    and is_pack(words[size.start - 1..size.end])
}

// In "5kg x2", it's in the piece after.
fn has_count_after(words: [Word], size: Span) -> Bool {
  size.end < words.size
    and times_key(words[size.end..size.end + 1]).bytes is ['x', '0'..='9', ..]
    and is_pack(words[size.start + size.label_size..size.end + 1])
}

fn is_two_word_name(words: [Word], start: Int) -> Bool {
  start >= 0 and two_word_measure_names.end_of(words, start) is not none
}

// The span goes on from a measure's name in the one before it, with the size or the name's second
// word. Its kind isn't enough, since a size that's tied to the next word counts as product.
fn has_name_before(words: [Word], span: Span, hints: Hints) -> Bool {
  if span.start == 0 { return false }
  if is_two_word_name(words, span.start - 1) {
    return read_size(words, span.start + 1, hints) is not none
  }

  (measure_names.has(words[span.start - 1]) or is_two_word_name(words, span.start - 2))
    and read_size(words, span.start, hints) is not none
}

// The span ends with a size, and a measure's name is next. There's no size in "5G Tela Curva".
fn has_name_after(words: [Word], span: Span, hints: Hints) -> Bool {
  if span.end >= words.size or not measure_names.has(words[span.end]) { return false }
  for start in span.start..span.end {
    if read_size(words, start, hints)?.end == span.end {
      return not is_known_name(words, start, span.end)
    }
  }

  false
}

// The word at `at` is no name or count of the span, nor the span's word that's next to a name.
pub spec fn is_no_name_or_count(at: Int, words: [Word], span: Span, hints: Hints) -> Bool {
  (if has_name_before(words, span, hints) returns is_named {
    not is_named or (at != span.start - 1 and at != span.start)
  })
    and (if has_name_after(words, span, hints) returns is_named {
      not is_named or (at != span.end - 1 and at != span.end)
    })
    and if span.kind is :fact(:size) {
      (if has_count_before(words, span) returns has_count { not has_count or at != span.start - 1 })
        and (if has_count_after(words, span) returns has_count { not has_count or at != span.end })
    }
}

// Returns the positions of the words that make the span a named measure, or give it a count.
pub fn name_and_count(words: [Word], span: Span, hints: Hints) -> List<Size> {
  claim every at: Size {
    result.has(at) or is_no_name_or_count(at, words, span, hints)
  }

  var positions = List<Size>()
  if has_name_before(words, span, hints) { positions.append([span.start - 1, span.start]) }
  if has_name_after(words, span, hints) { positions.append([span.end - 1, span.end]) }
  if span.kind is not :fact(:size) { return positions }

  if has_count_before(words, span) { positions.push(span.start - 1) }
  if has_count_after(words, span) { positions.push(span.end) }
  positions
}

// There's no label in "Lápis de Cor" or "Sem Marca".
pub fn follows_label(words: [Word], at: Size) -> Bool {
  at > 0 and portuguese.is_label(words[at - 1]) and words.get(at - 2)?.key is not "de" | "sem"
}

// A value that the program doesn't know may look like praise, as in "Marca Linda", or like a
// repetition.
fn is_unknown_value(words: [Word], span: Span) -> Bool {
  follows_label(words, span.start)
    and (span.kind is :product
      or (span.kind is :filler and portuguese.praise.has(words[span.start])))
}

// The piece with a size's name or count is held too, or it could be dropped as a repetition.
fn hold_pair(edit held: List<Bool>, first: Size) {
  held[first] = true
  held[first + 1] = true
}

// If the size at `at` could be part of a longer measure, holds each span that has any of that.
fn hold_longer_measure(edit held: List<Bool>, words: [Word], spans: [Span], at: Size) {
  size = spans[at]
  start = size.start - words_before(words, size)
  end = size.end + words_after(words, size)
  var first = at, last = at
  while spans[first].start > start { first -= 1 }
  while spans[last].end < end { last += 1 }
  if spans[last].kind is :filler { last = at }  // "Tam 42 12x Sem Juros" has only one size.
  if first == last { return }

  for part in first..=last { held[part] = true }
}

// "Nº 5" may be part of a name, so its first mention is held, unless the row's size says the same.
fn hold_numbered_sizes(edit held: List<Bool>, words: [Word], spans: [Span], hints: Hints) {
  var settled = Set.of([hints.own_size])
  for at, span in spans {
    if span.kind is not :fact(:size) or not portuguese.number_labels.has(words[span.start]) {
      continue
    }

    value = plain_name(words[span.start + span.label_size..span.end])
    if settled.add(value_key(:size, value)) { held[at] = true }
  }
}

// Returns, for each span, whether it could have been misread.
fn find_doubtful(words: [Word], spans: [Span], hints: Hints) -> List<Bool> {
  claim result.size == spans.size

  var doubtful = find_contested(words, spans, hints)
  hold_numbered_sizes(edit doubtful, words, spans, hints)
  for fact in [Fact.size, Fact.color] {
    for at in find_doubled(fact, words, spans, hints) { doubtful[at] = true }
  }

  for at, span in spans {
    if span.has_needed_talk or is_unknown_value(words, span) { doubtful[at] = true }
    if span.kind is :fact(:size) { hold_longer_measure(edit doubtful, words, spans, at) }
  }

  doubtful
}

// If the span is a named measure or a pack, it's kept, and so is the neighbor that has its name or
// its count. If it's a color whose name may go on, or a number whose unit may be next, it's kept.
spec fn stays_whole(kept: [Bool], words: [Word], spans: [Span], at: Int, hints: Hints) -> Bool {
  span = spans.get(at) else return true
  alone = kept.get(at) == true
  with_previous = alone and kept.get(at - 1) == true
  with_next = alone and kept.get(at + 1) == true
  (if has_name_before(words, span, hints) returns is_named { with_previous or not is_named })
    and (if has_name_after(words, span, hints) returns is_named { with_next or not is_named })
    and match (span.kind, spans.get(at + 1)) {
      (:fact(:size), following) => (if has_count_inside(words, span) returns has_count {
        alone or not has_count
      })
        and (if has_count_before(words, span) returns has_count { with_previous or not has_count })
        and (if has_count_after(words, span) returns has_count { with_next or not has_count })
        and if following is some(next) {
          if may_have_unit_next(words, span, next) returns may_have_unit {
            alone or not may_have_unit
          }
        }
      (:fact(:color), some(next)) => if ends_color_name(words, next) returns has_ended {
        alone or has_ended
      }
      else => true
    }
}

pub spec fn names_stay_whole(kept: [Bool], words: [Word], spans: [Span], hints: Hints) -> Bool {
  opaque
  every at in 0..spans.size { stays_whole(kept, words, spans, at, hints) }
}

pub proof fn keeping_more_is_safe(
  held: [Bool],
  kept: [Bool],
  words: [Word],
  spans: [Span],
  hints: Hints,
) {
  require names_stay_whole(held, words, spans, hints)
  require kept.size == held.size, every at, is_held in held { kept[at] or not is_held }
  claim names_stay_whole(kept, words, spans, hints)
}

// Returns, for each span, whether it's held in the title.
pub fn find_held(words: [Word], spans: [Span], hints: Hints) -> List<Bool> {
  claim result.size == spans.size and names_stay_whole(result, words, spans, hints)

  var held = find_doubtful(words, spans, hints)
  for at, span in spans {
    invariant every done in 0..at { stays_whole(held, words, spans, done, hints) }

    if has_name_before(words, span, hints) { hold_pair(edit held, at - 1) }
    if has_name_after(words, span, hints) { hold_pair(edit held, at) }
    if span.kind is :fact(:color) and spans.get(at + 1) is some(next) {
      if not ends_color_name(words, next) { held[at] = true }
    } else if span.kind is :fact(:size) {
      if spans.get(at + 1) is some(next) and may_have_unit_next(words, span, next) {
        held[at] = true
      }

      if has_count_inside(words, span) { held[at] = true }
      if has_count_before(words, span) { hold_pair(edit held, at - 1) }
      if has_count_after(words, span) { hold_pair(edit held, at) }
    }
  }

  held
}
