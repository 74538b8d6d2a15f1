// Finds the pieces that have to stay in a title, because taking one out would leave half a name.
import ./spans { Span }
import ./words { Word }

// No list has every shade, so any other word could be the rest of the name, as in "Branco Neve".
fn ends_color_name(words: [Word], next: Span) -> Bool {
  first = words[next.start]
  is_punctuation = not words[next.start - 1].closing.is_empty()
    or first.is_separator()
    or not first.opening.is_empty()
  is_punctuation or next.kind is :filler | :fact(:brand) | :fact(:size) or first.starts_with_digit()
}

// Returns, for each span, whether it's held in the title.
pub fn find_held(words: [Word], spans: [Span]) -> List<Bool> {
  var held = List.filled(spans.size, false)
  for at, span in spans {
    if span.kind is :fact(:color) and spans.get(at + 1) is some(next) {
      if not ends_color_name(words, next) { held[at] = true }
    }
  }

  held
}
