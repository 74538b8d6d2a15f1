// Finds the measures that have to stay beside their names, as in "Altura 75 cm" and "30cm Altura".
import ../facts { Hints, read_size }
import ../facts_in_phrases { is_known_name }
import ../portuguese { names_after_measure, names_before_measure }
import ../spans { Span }
import ../words { Word }

// A measure's name begins before the span, and its size follows. So the span begins with the size,
// or with the name's second word. Its kind isn't enough, since a size that's tied to the next word
// counts as product.
pub fn has_name_before(words: [Word], span: Span, hints: Hints) -> Bool {
  for start in max(span.start - 2, 0)..span.start {
    end = names_before_measure.end_of(words, start) else continue
    if end >= span.start and read_size(words, end, hints) is not none { return true }
  }

  false
}

// The span ends with a size, and a measure's name is next. There's no size in "5G Tela Curva".
pub fn has_name_after(words: [Word], span: Span, hints: Hints) -> Bool {
  if span.end >= words.size or not names_after_measure.has(words[span.end]) { return false }
  for start in span.start..span.end {
    if read_size(words, start, hints)?.end == span.end {
      return not is_known_name(words, start, span.end)
    }
  }

  false
}

// The span with the name is held too, or it could be dropped as a repetition.
pub fn find_named_measures(words: [Word], spans: [Span], hints: Hints) -> List<Size> {
  claim every at, span in spans {
    (if has_name_before(words, span, hints) returns is_named {
      not is_named or (at > 0 and result.has(at - 1) and result.has(at))
    })
      and (if has_name_after(words, span, hints) returns is_named {
        not is_named or (result.has(at) and result.has(at + 1))
      })
  }

  var held = List<Size>()
  for at, span in spans {
    if has_name_before(words, span, hints) { held.append([at - 1, at]) }
    if has_name_after(words, span, hints) { held.append([at, at + 1]) }
  }

  held
}
