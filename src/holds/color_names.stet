// Finds the colors whose names may go on into the next word.
import ../spans { Span }
import ../words { Word, is_punctuation_at }

// No list has every shade, so any other word could be the rest of the name, as in "Branco Neve".
pub fn ends_color_name(words: [Word], next: Span) -> Bool {
  is_punctuation_at(words, next.start)
    or next.kind is :filler | :fact(:brand) | :fact(:size)
    or words[next.start].starts_with_digit()
}

pub fn find_unfinished_colors(words: [Word], spans: [Span]) -> List<Size> {
  claim every at, span in spans {
    if span.kind is :fact(:color) and spans.get(at + 1) is some(next) {
      if ends_color_name(words, next) returns has_ended { has_ended or result.has(at) }
    }
  }

  var held = List<Size>()
  for at, span in spans {
    if span.kind is :fact(:color)
        and spans.get(at + 1) is some(next)
        and not ends_color_name(words, next) {
      held.push(at)
    }
  }

  held
}
