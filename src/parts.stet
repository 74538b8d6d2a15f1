// Applies the seller's word list to a title's pieces. They've been read without it, so that listing
// a word doesn't change what's a repetition, a color or a variant.
import ./abbreviations { Abbreviations }
import ./facts { Fields, Names, find_brand_words }
import ./pieces { Piece, ends_with_digit }
import ./spans { Vocabulary }
import ./word_list { Mention }
import ./words { Word }

fn find_kept_words(mentions: [Mention]) -> Set<Size> {
  var kept = Set<Size>()
  for mention in mentions {
    if mention.action is not :keep { continue }
    for at in mention.start..mention.end { kept.add(at) }
  }

  kept
}

fn has_any_of(piece: Piece, positions: Set<Size>) -> Bool {
  for at in piece.span.start..piece.span.end {
    if positions.has(at) { return true }
  }

  false
}

// Holds the piece, and abbreviates none of the `fixed` words in it.
fn keep(edit piece: Piece, words: [Word], fixed: Set<Size>, abbreviations: Abbreviations) {
  piece.is_held = true
  if piece.short == piece.text { return }

  // A shorter term may now be abbreviated to a number, which nothing keeps from the next unit.
  short = abbreviations.apply(words[..piece.span.end], piece.span.start, fixed)
  is_new_number = ends_with_digit(short) and not ends_with_digit(piece.short)
  piece.short = if is_new_number { piece.text } else { short }
}

pub fn apply_terms(
  take pieces: List<Piece>,
  words: [Word],
  mentions: [Mention],
  fields: Fields,
  vocabulary: Vocabulary,
) -> List<Piece> {
  if mentions.is_empty() { return pieces }

  kept = find_kept_words(mentions)
  fixed = find_brand_words(words, Names(fields, vocabulary.brands)).union(kept)
  for edit piece in pieces {
    if has_any_of(piece, kept) { keep(edit piece, words, fixed, vocabulary.abbreviations) }
  }

  pieces
}
