// Finds the pieces whose words could also be another fact, as in "Vermelha Royal" when the brand is
// Royal. A piece has only one kind, so dropping it could lose a required fact of the other.
import ../facts { Fact, Hints, Value, read_fact }
import ../spans { Span }
import ../words { Word }

// Returns the fact that could begin at `start`, if the span that's there doesn't allow for it.
fn other_fact(words: [Word], span: Span, start: Size, fact: Fact, hints: Hints) -> Value? {
  is_settled_by_label = span.label_size > 0 and start <= span.start + span.label_size
  if span.kind == :fact(fact) or is_settled_by_label { return none }
  if span.kind is :product and fact is not :brand { return none }

  value = try read_fact(fact, words, start, hints)

  // The product keeps a brand that's wholly inside it, and "Verde" is no color in "Ouro Verde".
  is_inside = value.end <= span.end
  is_all_of_it = start == span.start and value.end == span.end
  if is_inside and span.kind is :product { return none }
  if is_inside and span.kind is :fact(:brand) and not is_all_of_it { return none }
  value
}

// Finds the spans that another fact could have any word of.
pub fn find_ambiguous_facts(words: [Word], spans: [Span], hints: Hints) -> List<Size> {
  var held = List<Size>(), others_end: Size = 0
  for at, span in spans {
    for start in span.start..span.end {
      for fact in Fact.all {
        if other_fact(words, span, start, fact, hints) is some(value) {
          others_end = max(others_end, value.end)
        }
      }
    }

    if span.start < others_end { held.push(at) }
  }

  held
}
