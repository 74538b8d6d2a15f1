// Finds the measures that have to stay beside their names, as in "Altura 75 cm" and "30cm Altura".
import ../facts { Hints, read_size }
import ../facts_in_phrases { is_known_name }
import ../portuguese { measure_names, two_word_measure_names }
import ../spans { Span }
import ../words { Word }

fn is_two_word_name(words: [Word], start: Int) -> Bool {
  start >= 0 and two_word_measure_names.end_of(words, start) is not none
}

// The span goes on from a measure's name in the one before it, with the size or the name's second
// word. Its kind isn't enough, since a size that's tied to the next word counts as product.
pub fn has_name_before(words: [Word], span: Span, hints: Hints) -> Bool {
  if span.start == 0 { return false }
  if is_two_word_name(words, span.start - 1) {
    return read_size(words, span.start + 1, hints) is not none
  }

  (measure_names.has(words[span.start - 1]) or is_two_word_name(words, span.start - 2))
    and read_size(words, span.start, hints) is not none
}

// The span ends with a size, and a measure's name is next. There's no size in "5G Tela Curva".
pub fn has_name_after(words: [Word], span: Span, hints: Hints) -> Bool {
  if span.end >= words.size or not measure_names.has(words[span.end]) { return false }
  for start in span.start..span.end {
    if read_size(words, start, hints)?.end == span.end {
      return not is_known_name(words, start, span.end)
    }
  }

  false
}

// The span with the name is held too, or it could be dropped as a repetition.
pub fn find_named_measures(words: [Word], spans: [Span], hints: Hints) -> List<Size> {
  claim every at, span in spans {
    (if has_name_before(words, span, hints) returns is_named {
      not is_named or (at > 0 and result.has(at - 1) and result.has(at))
    })
      and (if has_name_after(words, span, hints) returns is_named {
        not is_named or (result.has(at) and result.has(at + 1))
      })
  }

  var held = List<Size>()
  for at, span in spans {
    if has_name_before(words, span, hints) { held.append([at - 1, at]) }
    if has_name_after(words, span, hints) { held.append([at, at + 1]) }
  }

  held
}
