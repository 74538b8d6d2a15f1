// Finds the facts that aren't pieces of their own, such as the color of "Preto de Couro". A known
// name only looks like a fact, so there's no color in "Chá Verde" and no size in "5G".
import ./facts {
  Fact, Hints, Value, further, is_times, read_brand, read_color, read_fact, read_size,
}
import ./portuguese { known_names }
import ./spans { Span, fact_span }
import ./words { Word, has_letter_or_digit }

// Returns true if the words from `start` up to `end` are one known name.
pub fn is_known_name(words: [Word], start: Size, end: Size) -> Bool {
  known_names.end_of(words, start) == end
}

// Reads the fact at every word, even in a known name. So "Tam 5kg" is found with its label and
// without it.
pub fn find_everywhere(fact: Fact, words: [Word], hints: Hints) -> List<Span> {
  var found = List<Span>()
  for start in 0..words.size {
    if fact_span(fact, start, read_fact(fact, words, start, hints)) is some(span) {
      found.push(span)
    }
  }

  found
}

// Returns the position of each word of a brand, without its label.
pub fn find_brand_words(words: [Word], hints: Hints) -> Set<Size> {
  var positions = Set<Size>()
  for brand in find_everywhere(:brand, words, hints) {
    for at in brand.start + brand.label_size..brand.end { positions.add(at) }
  }

  positions
}

// A fact that a search came upon. It's leading if the search had passed nothing but signs.
pub data Sighting { start: Size, value: Value, is_leading: Bool }

// Goes through the words of the spans `within`, and passes over each name unless a longer value
// begins at the same word.
fn find_outside_names(
  words: [Word],
  within: [Span],
  name_end: fn(Size) -> Size?,
  read_value: fn(Size) -> Value?,
) -> List<Sighting> {
  var found = List<Sighting>(), at: Size = 0, has_passed_word = false
  for span in within {
    at = max(at, span.start)
    while at < span.end {
      is_leading = not has_passed_word
      has_passed_word = has_passed_word or has_letter_or_digit(words[at].key)
      name = name_end(at)
      if read_value(at) is some(value) and value.end > (name else at) {
        found.push(Sighting { start: at, value, is_leading })
        at = value.end
      } else {
        at = name else (at + 1)
      }
    }
  }

  found
}

// Finds the colors in all of the title. Here a known name wins even over a longer color that the
// row's field gives, so that the name may be a drop term.
pub fn find_colors(words: [Word], hints: Hints) -> List<Sighting> {
  find_outside_names(
    words,
    within: [Span { kind: :product, start: 0, end: words.size }],
    name_end: at => known_names.end_of(words, at),
    read_value: at => {
      if known_names.end_of(words, at) is none { read_color(words, at, hints) } else { none }
    },
  )
}

// A number and a unit of two words, as in "2 Metros Cúbicos", is the longest size with no x in it.
const longest_amount = 3

// read_size doesn't begin after an x, which is usually inside a measure, but not in "M6 x 20mm".
// There it's given just enough words for one amount. Reading all the rest of "1 x 1 x 1 x …" from
// each of its numbers would take quadratic time.
fn read_size_even_after_times(words: [Word], start: Size, hints: Hints) -> Value? {
  if not is_times(words, start - 1) { return read_size(words, start, hints) }

  value = try read_size(words[start..].first_items(longest_amount), 0, hints)
  Value { start: start + value.start, end: start + value.end }
}

// Finds the colors or the sizes that were read as product. Here a brand is a name too.
pub fn find_in_product(fact: Fact, words: [Word], spans: [Span], hints: Hints) -> List<Sighting> {
  find_outside_names(
    words,
    within: spans.filter(span => span.kind is :product),
    name_end: at => further(known_names.end_of(words, at), read_brand(words, at, hints)?.end),
    read_value: at => {
      if fact is :color {
        read_color(words, at, hints)
      } else {
        read_size_even_after_times(words, at, hints)
      }
    },
  )
}
