// Finds what follows a label, where the program may have misread that or read only some of it.
import ../facts { Hints, value_key }
import ../portuguese
import ../spans { Span }
import ../words { Word, is_punctuation_at, plain_name }

// There's no label in "Lápis de Cor" or "Sem Marca".
pub fn follows_label(words: [Word], at: Size) -> Bool {
  at > 0 and portuguese.is_label(words[at - 1]) and words.get(at - 2)?.key is not "de" | "sem"
}

// A value that the program doesn't know may look like praise, as in "Marca Linda", or like a
// repetition.
fn is_unknown_value(words: [Word], span: Span) -> Bool {
  follows_label(words, span.start)
    and (span.kind is :product
      or (span.kind is :filler and portuguese.praise.has(words[span.start])))
}

pub fn find_unknown_values(words: [Word], spans: [Span]) -> List<Size> {
  var held = List<Size>()
  for at, span in spans {
    if is_unknown_value(words, span) { held.push(at) }
  }

  held
}

// "Nº 5" may be part of a name, so its first mention is held, unless the row's size says the same.
pub fn find_numbered_sizes(words: [Word], spans: [Span], hints: Hints) -> List<Size> {
  var held = List<Size>(), seen = Set<Text>()
  for at, span in spans {
    if span.kind is not :fact(:size) or not portuguese.number_labels.has(words[span.start]) {
      continue
    }

    key = value_key(:size, plain_name(words[span.start + span.label_size..span.end]))
    if key != hints.own_size and seen.add(key) { held.push(at) }
  }

  held
}

// No list has every unit, so any other word could be the number's, as in "Tamanho 14 Onças".
pub fn may_have_unit_next(words: [Word], size: Span, next: Span) -> Bool {
  words[size.start + size.label_size..size.end] is [value]
    and value.is_only_number()
    and not is_punctuation_at(words, next.start)
    and next.kind is not :filler | :fact(:brand) | :fact(:color)
}

pub fn find_unfinished_sizes(words: [Word], spans: [Span]) -> List<Size> {
  claim every at, span in spans {
    if span.kind is :fact(:size) and spans.get(at + 1) is some(next) {
      if may_have_unit_next(words, span, next) returns may_have_unit {
        not may_have_unit or result.has(at)
      }
    }
  }

  var held = List<Size>()
  for at, span in spans {
    if span.kind is :fact(:size)
        and spans.get(at + 1) is some(next)
        and may_have_unit_next(words, span, next) {
      held.push(at)
    }
  }

  held
}
