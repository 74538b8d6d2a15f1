// Finds the pieces that have to stay in a title, because taking one out would leave half a name.
import ./facts { number_and_unit, read_size }
import ./phrases { Phrases }
import ./portuguese { measure_names, pack_units, size_units }
import ./spans { Span }
import ./words { Word, key_of }

// No list has every shade, so any other word could be the rest of the name, as in "Branco Neve".
fn ends_color_name(words: [Word], next: Span) -> Bool {
  first = words[next.start]
  is_punctuation = not words[next.start - 1].closing.is_empty()
    or first.is_separator()
    or not first.opening.is_empty()
  is_punctuation or next.kind is :filler | :fact(:brand) | :fact(:size) or first.starts_with_digit()
}

// Returns "12 x 350 ml" for "12 × 350 ML".
fn times_key(words: [Word]) -> Text { key_of(words).replace("×", "x") }

// It takes a number too, or the size 2XL would be two times a liter.
fn is_measured_in(factor: Str, units: Phrases) -> Bool {
  (number, unit) = number_and_unit(factor.trim())
  not number.is_empty() and units.has_key(unit.trim())
}

// A pack is a count times a weight or a volume, in either order.
fn is_pack(words: [Word]) -> Bool {
  text = times_key(words)
  text.split('x').any(factor => is_measured_in(factor, pack_units))
    and text.split('x').any(factor => not is_measured_in(factor, size_units))
}

// The count is outside the size in "2x 5kg", and so is in the piece before it.
fn has_count_before(words: [Word], size: Span) -> Bool {
  size.start > 0
    and times_key(words[size.start - 1..size.start]).bytes is [.., '0'..='9', 'x']
    and is_pack(words[size.start - 1..size.end])
}

// In "5kg x2", it's in the piece after.
fn has_count_after(words: [Word], size: Span) -> Bool {
  size.end < words.size
    and times_key(words[size.end..size.end + 1]).bytes is ['x', '0'..='9', ..]
    and is_pack(words[size.start + size.label_size..size.end + 1])
}

// The span's kind isn't enough, since a size that's tied to the next word counts as product.
fn is_named_measure(words: [Word], span: Span, size_field: Str) -> Bool {
  span.start > 0
    and measure_names.has(words[span.start - 1])
    and read_size(words, span.start, size_field) is not none
}

// The piece with a size's name or count is held too, or it could be dropped as a repetition.
fn hold_pair(edit held: List<Bool>, first: Size) {
  held[first] = true
  held[first + 1] = true
}

// Returns, for each span, whether it's held in the title.
pub fn find_held(words: [Word], spans: [Span], size_field: Str) -> List<Bool> {
  var held = List.filled(spans.size, false)
  for at, span in spans {
    if is_named_measure(words, span, size_field) { hold_pair(edit held, at - 1) }
    if span.kind is :fact(:color) and spans.get(at + 1) is some(next) {
      if not ends_color_name(words, next) { held[at] = true }
    } else if span.kind is :fact(:size) {
      if is_pack(words[span.start + span.label_size..span.end]) { held[at] = true }
      if has_count_before(words, span) { hold_pair(edit held, at - 1) }
      if has_count_after(words, span) { hold_pair(edit held, at) }
    }
  }

  held
}
