// Finds out whether a title has two different colors or sizes. One may be inside a phrase, as in
// "Preto de Couro", and so have been read as product.
import ../facts { Fact, Hints, Value, value_key }
import ../facts_in_phrases { find_in_product }
import ../spans { Span }
import ../words { Word, plain_name }

// Returns the positions of the spans that give this color or size, if the title has two of them.
fn find_if_two(fact: Fact, words: [Word], spans: [Span], hints: Hints) -> List<Size> {
  var positions = List<Size>(), values = List<Value>()
  for at, span in spans {
    if span.kind != :fact(fact) { continue }
    positions.push(at)
    values.push(Value { start: span.start + span.label_size, end: span.end })
  }

  if positions.is_empty() { return [] }

  for found in find_in_product(fact, words, spans, hints) {
    // A title that begins with "Rosa" is selling a rose.
    if fact is not :color or not found.is_leading { values.push(found.value) }
  }

  if values.size == 1 { return [] }  // This saves working out its key.

  keys = values.map(value => value_key(fact, plain_name(words[value.start..value.end])))
  if keys.all(key => key == keys[0]) { [] } else { positions }
}

pub fn find_two_values(words: [Word], spans: [Span], hints: Hints) -> List<Size> {
  find_if_two(:size, words, spans, hints) + find_if_two(:color, words, spans, hints)
}
