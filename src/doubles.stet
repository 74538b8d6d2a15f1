// Finds out whether a title has two different colors or sizes. One may be inside a phrase, as in
// "Preto de Couro", and so have been read as product.
import ./facts {
  Fact, Hints, Value, further, is_times, read_brand, read_color, read_size, value_key,
}
import ./portuguese { fixed_names }
import ./spans { Span }
import ./words { Word, has_letter_or_digit, plain_name }

// read_size doesn't begin after an x, which is usually inside a measure, but not in "M6 x 20mm".
fn read_any_size(words: [Word], start: Size, hints: Hints) -> Value? {
  if not is_times(words, start - 1) { return read_size(words, start, hints) }

  value = try read_size(words[start..].first_items(3), 0, hints)
  Value { start: start + value.start, end: start + value.end }
}

// Finds the colors or the sizes in the product, except for a leading color and those that are in a
// known name or a brand.
fn find_in_product(fact: Fact, words: [Word], spans: [Span], hints: Hints) -> List<Value> {
  var values = List<Value>(), at: Size = 0, has_product = false
  for span in spans {
    if span.kind is not :product { continue }
    at = max(at, span.start)
    while at < span.end {
      is_leading_color = fact is :color and not has_product
      has_product = has_product or has_letter_or_digit(words[at].key)
      name_end = further(fixed_names.end_of(words, at), read_brand(words, at, hints)?.end)
      found = if fact is :color {
        read_color(words, at, hints)
      } else {
        read_any_size(words, at, hints)
      }

      if found is some(value) and value.end > (name_end else at) {
        if not is_leading_color { values.push(value) }
        at = value.end
      } else {
        at = name_end else (at + 1)
      }
    }
  }

  values
}

// Returns the positions of the spans that give this color or size, if the title has two of them.
pub fn find_doubled(fact: Fact, words: [Word], spans: [Span], hints: Hints) -> List<Size> {
  var positions = List<Size>(), values = List<Value>()
  for at, span in spans {
    if span.kind != :fact(fact) { continue }
    positions.push(at)
    values.push(Value { start: span.start + span.label_size, end: span.end })
  }

  if positions.is_empty() { return [] }

  values.append(find_in_product(fact, words, spans, hints))
  if values.size == 1 { return [] }  // This saves working out its key.

  keys = values.map(value => value_key(fact, plain_name(words[value.start..value.end])))
  if keys.all(key => key == keys[0]) { [] } else { positions }
}
