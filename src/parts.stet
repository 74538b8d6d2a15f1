// Applies the seller's word list to a title's pieces. They've been read without it, so that listing
// a word doesn't change what's a repetition, a color or a variant.
import ./abbreviations { Abbreviations }
import ./facts { Fields, Names, find_brand_words }
import ./mentions { Positions, find_kept_words, find_loose, overlaps }
import ./pieces { Piece, ends_with_digit }
import ./siblings { Wording }
import ./spans { Span, Vocabulary }
import ./word_list { Mention }
import ./words { Word, join_words, key_of, nesting }

// Holds the piece, and abbreviates none of the `fixed` words in it.
fn keep(edit piece: Piece, words: [Word], fixed: Positions, abbreviations: Abbreviations) {
  piece.is_held = true
  if not piece.is_abbreviated() { return }

  // A shorter term may now be abbreviated to a number, which nothing keeps from the next unit.
  short = abbreviations.apply(words[..piece.span.end], piece.span.start, fixed)
  is_new_number = ends_with_digit(short) and not ends_with_digit(piece.short)
  piece.short = if is_new_number { piece.text } else { short }
}

// Returns the piece's words from `start` up to `end`, which are still read as all of it was.
fn part_of(
  piece: Piece,
  start: Size,
  end: Size,
  words: [Word],
  fixed: Positions,
  abbreviations: Abbreviations,
) -> Piece {
  if start == piece.span.start and end == piece.span.end { return piece }

  text = join_words(words[start..end])
  Piece {
    span: Span { kind: piece.span.kind, start, end },
    kind: piece.kind,
    nesting: nesting(text),
    short: if piece.is_abbreviated() {
      abbreviations.apply(words[..end], start, fixed)
    } else {
      text
    },
    text,
    key: key_of(words[start..end]),
    is_repeat: piece.is_repeat,
    is_held: piece.is_held,
    is_attached: words[start].is_attached,
    whole: piece.whole,
  }
}

// Cuts the pieces wherever one of the `loose` mentions starts or ends.
fn divide(
  pieces: [Piece],
  loose: [Mention],
  words: [Word],
  fixed: Positions,
  abbreviations: Abbreviations,
) -> List<Piece> {
  var mention_at = Map<Size, Mention>(), parts = List<Piece>()
  for mention in loose {
    for at in mention.start..mention.end { mention_at[at] = mention }
  }

  for piece in pieces {
    var start = piece.span.start
    for at in piece.span.start..piece.span.end {
      mention = mention_at.get(at)
      if at + 1 < piece.span.end and mention_at.get(at + 1) == mention { continue }
      parts.push(Piece { ..part_of(piece, start, at + 1, words, fixed, abbreviations), mention })
      start = at + 1
    }
  }

  parts
}

// Returns the pieces with those of keep terms held, and with each mention that may go set apart.
pub fn apply_terms(
  take pieces: List<Piece>,
  words: [Word],
  mentions: [Mention],
  fields: Fields,
  vocabulary: Vocabulary,
) -> List<Piece> {
  if mentions.is_empty() { return pieces }

  names = Names(fields, vocabulary.brands)
  abbreviations = vocabulary.abbreviations
  kept = find_kept_words(mentions)
  fixed = find_brand_words(words, names).union(kept)
  for edit piece in pieces {
    if overlaps(kept, piece.span.start, piece.span.end) {
      keep(edit piece, words, fixed, abbreviations)
    }
  }

  loose = find_loose(mentions, words, pieces, names, fields.size, abbreviations.terms)
  divide(pieces, loose, words, fixed, abbreviations)
}

// Finds the mentions that have to stay for no number to end up beside another word's unit. Of those
// between the two, as in "Tam 42 Leve Lisa G", it's the one that would be dropped last.
fn find_spacers(parts: [Piece]) -> Set<Mention> {
  var spacers = Set<Mention>(), spacer: Mention? = none
  var is_after_number = false, is_spacer_after_number = false
  for part in parts {
    if part.kind is :bracket { continue }
    if spacer is some(mention) and part.mention != mention and part.may_start_with_unit() {
      spacers.add(mention)
      (spacer, is_after_number) = (none, false)
    }

    if part.outlasts_padding() and is_after_number {
      if part.mention is some(mention) {
        keeps_spacer =
          is_spacer_after_number and spacer is some(other) and other.place >= mention.place
        if not keeps_spacer { (spacer, is_spacer_after_number) = (mention, true) }
      } else {
        (spacer, is_after_number) = (none, false)
      }
    }

    // This number may go too, so the spacer is still needed until there's one after it.
    if ends_with_digit(part.text) or (part.is_abbreviated() and ends_with_digit(part.short)) {
      (is_after_number, is_spacer_after_number) = (true, false)
    }
  }

  spacers
}

// Returns the mentions that are left for the step that drops terms, in the title's order.
fn find_droppable(parts: [Piece]) -> List<Mention> {
  var mentions = parts.filter_map(part => if part.outlasts_padding() { part.mention } else { none })
  if mentions.is_empty() { return mentions }

  spacers = find_spacers(parts)
  mentions.dedup()
  mentions.filter(mention => not spacers.has(mention))
}

// A keep term may stop an abbreviation in one row and not in its sibling. So the words are taken
// from the pieces as they were read.
pub fn find_wording(
  pieces: [Piece],
  words: [Word],
  mentions: [Mention],
  fields: Fields,
  vocabulary: Vocabulary,
) -> Wording {
  if mentions.is_empty() { return Wording(pieces) }

  droppable = find_droppable(apply_terms(copy pieces, words, mentions, fields, vocabulary))
  brand_words = find_brand_words(words, Names(fields, vocabulary.brands))
  Wording(divide(pieces, droppable, words, brand_words, vocabulary.abbreviations))
}
