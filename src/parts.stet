// Applies the seller's word list to a title's pieces. They've been read without it, so that listing
// a word doesn't change what's a repetition, a color or a variant.
import ./abbreviations { Abbreviations }
import ./facts { Fields, Names, find_brand_words }
import ./mentions { Positions, find_kept_words, overlaps }
import ./pieces { Piece, ends_with_digit }
import ./spans { Vocabulary }
import ./word_list { Mention }
import ./words { Word }

// Holds the piece, and abbreviates none of the `fixed` words in it.
fn keep(edit piece: Piece, words: [Word], fixed: Positions, abbreviations: Abbreviations) {
  piece.is_held = true
  if piece.short == piece.text { return }

  // A shorter term may now be abbreviated to a number, which nothing keeps from the next unit.
  short = abbreviations.apply(words[..piece.span.end], piece.span.start, fixed)
  is_new_number = ends_with_digit(short) and not ends_with_digit(piece.short)
  piece.short = if is_new_number { piece.text } else { short }
}

pub fn apply_terms(
  take pieces: List<Piece>,
  words: [Word],
  mentions: [Mention],
  fields: Fields,
  vocabulary: Vocabulary,
) -> List<Piece> {
  if mentions.is_empty() { return pieces }

  kept = find_kept_words(mentions)
  fixed = find_brand_words(words, Names(fields, vocabulary.brands)).union(kept)
  for edit piece in pieces {
    if overlaps(kept, piece.span.start, piece.span.end) {
      keep(edit piece, words, fixed, vocabulary.abbreviations)
    }
  }

  pieces
}
