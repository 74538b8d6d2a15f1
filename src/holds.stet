// Finds the pieces that have to stay in a title, even if they're optional or repetitions. Each
// reason has a file in holds/, whose function returns the positions of the spans that it holds.
//
// Two reasons need more than the spans, and come later. holds/stray_units.stet has to know the
// repetitions and abbreviations, and parts.stet holds pieces for the word list's sake.
import ./facts { Hints }
import ./holds/ambiguous_facts { find_ambiguous_facts }
import ./holds/color_names { ends_color_name, find_unfinished_colors }
import ./holds/labels {
  find_numbered_sizes, find_unfinished_sizes, find_unknown_values, may_have_unit_next,
}
import ./holds/longer_measures { find_longer_measures }
import ./holds/named_measures { find_named_measures, has_name_after, has_name_before }
import ./holds/packs { find_packs, has_count_after, has_count_before, has_count_inside }
import ./holds/percentages { find_needed_talk }
import ./holds/two_values { find_two_values }
import ./spans { Span }
import ./words { Word }

fn hold(edit held: List<Bool>, positions: [Size]) {
  claim held.size == old held.size
  claim every at in positions { held.get(at) == true }
  claim every at, was_held in old held { held[at] or not was_held }

  for at in positions { held[at] = true }
}

// Returns, for each span, whether it's held in the title.
pub fn find_held(words: [Word], spans: [Span], hints: Hints) -> List<Bool> {
  claim result.size == spans.size and names_stay_whole(result, words, spans, hints)

  var held = List.filled(spans.size, false)

  // These could have been misread.
  hold(edit held, find_ambiguous_facts(words, spans, hints))
  hold(edit held, find_unknown_values(words, spans))
  hold(edit held, find_numbered_sizes(words, spans, hints))

  // Without one of these, what's left would say something else.
  hold(edit held, find_two_values(words, spans, hints))
  hold(edit held, find_needed_talk(spans))

  // These are part of a longer name or measure, or may be.
  hold(edit held, find_longer_measures(words, spans))
  hold(edit held, find_unfinished_colors(words, spans))
  hold(edit held, find_unfinished_sizes(words, spans))
  hold(edit held, find_named_measures(words, spans, hints))
  hold(edit held, find_packs(words, spans))
  held
}

// The word at `at` is no name or count of the span, nor the span's word that's next to a name.
pub spec fn is_no_name_or_count(at: Int, words: [Word], span: Span, hints: Hints) -> Bool {
  (if has_name_before(words, span, hints) returns is_named {
    not is_named or (at != span.start - 1 and at != span.start)
  })
    and (if has_name_after(words, span, hints) returns is_named {
      not is_named or (at != span.end - 1 and at != span.end)
    })
    and if span.kind is :fact(:size) {
      (if has_count_before(words, span) returns has_count { not has_count or at != span.start - 1 })
        and (if has_count_after(words, span) returns has_count { not has_count or at != span.end })
    }
}

// Returns the positions of the words that make the span a named measure, or give it a count.
pub fn name_and_count(words: [Word], span: Span, hints: Hints) -> List<Size> {
  claim every at: Size {
    result.has(at) or is_no_name_or_count(at, words, span, hints)
  }

  var positions = List<Size>()
  if has_name_before(words, span, hints) { positions.append([span.start - 1, span.start]) }
  if has_name_after(words, span, hints) { positions.append([span.end - 1, span.end]) }
  if span.kind is not :fact(:size) { return positions }

  if has_count_before(words, span) { positions.push(span.start - 1) }
  if has_count_after(words, span) { positions.push(span.end) }
  positions
}

// If the span is a named measure or a pack, it's kept, and so is the neighbor that has its name or
// its count. If it's a color whose name may go on, or a number whose unit may be next, it's kept.
spec fn stays_whole(kept: [Bool], words: [Word], spans: [Span], at: Int, hints: Hints) -> Bool {
  span = spans.get(at) else return true
  alone = kept.get(at) == true
  with_previous = alone and kept.get(at - 1) == true
  with_next = alone and kept.get(at + 1) == true
  (if has_name_before(words, span, hints) returns is_named { with_previous or not is_named })
    and (if has_name_after(words, span, hints) returns is_named { with_next or not is_named })
    and match (span.kind, spans.get(at + 1)) {
      (:fact(:size), following) => (if has_count_inside(words, span) returns has_count {
        alone or not has_count
      })
        and (if has_count_before(words, span) returns has_count { with_previous or not has_count })
        and (if has_count_after(words, span) returns has_count { with_next or not has_count })
        and if following is some(next) {
          if may_have_unit_next(words, span, next) returns may_have_unit {
            alone or not may_have_unit
          }
        }
      (:fact(:color), some(next)) => if ends_color_name(words, next) returns has_ended {
        alone or has_ended
      }
      else => true
    }
}

pub spec fn names_stay_whole(kept: [Bool], words: [Word], spans: [Span], hints: Hints) -> Bool {
  opaque
  every at in 0..spans.size { stays_whole(kept, words, spans, at, hints) }
}

pub proof fn keeping_more_is_safe(
  held: [Bool],
  kept: [Bool],
  words: [Word],
  spans: [Span],
  hints: Hints,
) {
  require names_stay_whole(held, words, spans, hints)
  require kept.size == held.size, every at, is_held in held { kept[at] or not is_held }
  claim names_stay_whole(kept, words, spans, hints)
}
