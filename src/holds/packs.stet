// Finds the packs, such as "12 x 350ml", whose size has to stay with its count.
import ../phrases { Phrases }
import ../portuguese { pack_units, size_units }
import ../spans { Span }
import ../words { Word, key_of, number_and_unit }

// Returns "12 x 350 ml" for "12 × 350 ML".
fn times_key(words: [Word]) -> Text { key_of(words).replace("×", "x") }

// It takes a number too, or the size 2XL would be two times a liter.
fn is_measured_in(factor: Str, units: Phrases) -> Bool {
  (number, unit) = number_and_unit(factor.trim())
  not number.is_empty() and units.has_key(unit.trim())
}

// A pack is a count times a weight or a volume, in either order.
fn is_pack(words: [Word]) -> Bool {
  text = times_key(words)
  text.split('x').any(factor => is_measured_in(factor, pack_units))
    and text.split('x').any(factor => not is_measured_in(factor, size_units))
}

// The count is part of the size in "12 x 350ml".
pub fn has_count_inside(words: [Word], size: Span) -> Bool {
  is_pack(words[size.start + size.label_size..size.end])
}

// The count is outside the size in "2x 5kg", and so is in the piece before it.
pub fn has_count_before(words: [Word], size: Span) -> Bool {
  size.start > 0
    and times_key(words[size.start - 1..size.start]).bytes is [.., '0'..='9', 'x']
    and is_pack(words[size.start - 1..size.end])
}

// In "5kg x2", it's in the piece after.
pub fn has_count_after(words: [Word], size: Span) -> Bool {
  size.end < words.size
    and times_key(words[size.end..size.end + 1]).bytes is ['x', '0'..='9', ..]
    and is_pack(words[size.start + size.label_size..size.end + 1])
}

// The span with the count is held too, or it could be dropped as a repetition.
pub fn find_packs(words: [Word], spans: [Span]) -> List<Size> {
  claim every at, span in spans {
    if span.kind is :fact(:size) {
      (if has_count_inside(words, span) returns has_count { not has_count or result.has(at) })
        and (if has_count_before(words, span) returns has_count {
          not has_count or (at > 0 and result.has(at - 1) and result.has(at))
        })
        and (if has_count_after(words, span) returns has_count {
          not has_count or (result.has(at) and result.has(at + 1))
        })
    }
  }

  var held = List<Size>()
  for at, span in spans {
    if span.kind is not :fact(:size) { continue }
    if has_count_inside(words, span) { held.push(at) }
    if has_count_before(words, span) { held.append([at - 1, at]) }
    if has_count_after(words, span) { held.append([at, at + 1]) }
  }

  held
}
