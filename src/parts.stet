// Applies the seller's word list to a title's pieces. They've been read without it, so that listing
// a word doesn't change what's a repetition, a color or a variant.
part sound_parts

import ./abbreviations { Abbreviations }
import ./facts { Hints }
import ./facts_in_phrases { find_brand_words }
import ./holds/percentages { find_terms_with_percentage }
import ./holds/stray_units { find_spacers }
import ./mentions {
  Positions, can_spare, find_kept_words, find_loose, is_kept, is_loose, overlaps,
  parts_no_number_from_unit,
}
import ./pieces { Piece, are_undivided, is_split_of }
import ./siblings { Wording }
import ./spans { Span, covers }
import ./word_list { Mention }
import ./words { Word, join_words, key_of, last_word_ends_with_digit, nesting }

fn hold_all(edit pieces: List<Piece>, positions: [Size]) {
  claim pieces.size == old pieces.size
  claim every at, piece in pieces {
    piece == (old pieces)[at] or piece == Piece { ..(old pieces)[at], is_held: true }
  }

  for at in positions { pieces[at].is_held = true }
}

// Holds the piece, and abbreviates none of the `fixed` words in it.
fn keep(edit piece: Piece, words: [Word], fixed: Positions, abbreviations: Abbreviations) {
  proved require piece.is_approved(words, abbreviations)
  claim piece.is_held and is_same_or_held(piece, old piece)
  claim piece.is_approved(words, abbreviations)
  claim every at in fixed { piece.spells_out(at, words, abbreviations) }

  piece.is_held = true
  if not piece.is_abbreviated() { return }

  // A shorter term may now be abbreviated to a number, which nothing keeps from the next unit.
  short = abbreviations.apply(words[..piece.span.end], piece.span.start, fixed)
  is_new_number = last_word_ends_with_digit(short) and not last_word_ends_with_digit(piece.short)
  piece.short = if is_new_number { piece.text } else { short }
}

// Keeps each piece that has one of the `kept` words.
fn keep_all(
  edit pieces: List<Piece>,
  kept: Positions,
  words: [Word],
  fixed: Positions,
  abbreviations: Abbreviations,
) {
  proved require every piece in pieces { piece.is_approved(words, abbreviations) }
  claim pieces.size == old pieces.size
  claim every at, piece in pieces { is_same_or_held(piece, (old pieces)[at]) }
  claim every piece in pieces { piece.is_approved(words, abbreviations) }
  claim every piece in pieces {
    every at in piece.span.start..piece.span.end {
      if kept.has(at) and fixed.has(at) {
        piece.is_held and piece.spells_out(at, words, abbreviations)
      }
    }
  }

  for edit piece in pieces {
    if overlaps(kept, piece.span.start, piece.span.end) {
      keep(edit piece, words, fixed, abbreviations)
    }
  }
}

// Returns the piece's words from `start` up to `end`, which are still read as all of it was.
fn part_of(
  piece: Piece,
  start: Size,
  end: Size,
  mention: Mention?,
  words: [Word],
  fixed: Positions,
  abbreviations: Abbreviations,
) -> Piece {
  proved require piece.span.start <= start < end <= piece.span.end
  proved require piece.span.start + piece.span.label_size < piece.span.end
  proved require piece.is_cut_from(words) and piece.is_approved(words, abbreviations)
  claim result.span.start == start and result.span.end == end and result.mention == mention
  claim inherits(result, piece, words, fixed, abbreviations)

  if start == piece.span.start and end == piece.span.end { return Piece { ..piece, mention } }

  text = join_words(words[start..end])
  Piece {
    span: Span { kind: piece.span.kind, start, end },
    kind: piece.kind,
    nesting: nesting(text),
    short: if piece.is_abbreviated() {
      abbreviations.apply(words[..end], start, fixed)
    } else {
      text
    },
    text,
    key: key_of(words[start..end]),
    is_repeat: piece.is_repeat,
    is_held: piece.is_held,
    is_attached: words[start].is_attached,
    whole: piece.whole,
    mention,
  }
}

// Where mentions start or end, and which of them each word is in.
data Marks { edges: Positions, by_word: Map<Size, Mention> }

fn Marks.new(mentions: [Mention]) -> Marks {
  claim every edge in result.edges { is_edge(edge, mentions) }
  claim every at, mention in result.by_word {
    mentions.has(mention) and mention.start <= at < mention.end and result.edges.has(mention.end)
  }

  var edges = Positions(), by_word = Map<Size, Mention>()
  for mention in mentions {
    edges.add(mention.start)
    edges.add(mention.end)
    for at in mention.start..mention.end { by_word[at] = mention }
  }

  Marks { edges, by_word }
}

// Cuts the pieces wherever one of the `loose` mentions starts or ends.
fn divide(
  pieces: [Piece],
  loose: [Mention],
  words: [Word],
  fixed: Positions,
  abbreviations: Abbreviations,
) -> List<Piece> {
  proved require is_split_of(pieces, words) and are_undivided(pieces)
  proved require every piece in pieces { piece.is_approved(words, abbreviations) }
  claim covers(result.map(part => part.span), words.size)
  claim every part in result { comes_from(part, pieces, loose, words, fixed, abbreviations) }

  marks = Marks(loose)
  var parts = List<Piece>()
  for piece in pieces {
    var start = piece.span.start
    for at in piece.span.start..piece.span.end {
      invariant piece.span.start <= start <= at and (start == at or at < piece.span.end)
      invariant start == piece.span.start or start == piece.span.end or marks.edges.has(start)
      invariant covers(parts.map(part => part.span), start)

      // No mention starts or ends inside the part that's under way.
      invariant every inside in start + 1..=at { not marks.edges.has(inside) }

      // Each finished part is already what the claim asks for.
      invariant every part in parts { comes_from(part, pieces, loose, words, fixed, abbreviations) }

      if at + 1 < piece.span.end and not marks.edges.has(at + 1) { continue }
      mention = marks.by_word.get(start)
      part = part_of(piece, start, at + 1, mention, words, fixed, abbreviations)
      prove if mention is some(own) { marks.edges.has(own.end) and own.end > at }
      parts.push(part)
      start = at + 1
    }
  }

  parts
}

// Returns the pieces with those of keep terms held, and with each mention that may go set apart.
pub fn apply_terms(
  take pieces: List<Piece>,
  words: [Word],
  mentions: [Mention],
  hints: Hints,
  abbreviations: Abbreviations,
) -> List<Piece> {
  proved require is_split_of(pieces, words) and are_undivided(pieces)
  proved require every piece in pieces { piece.is_approved(words, abbreviations) }
  claim covers(result.map(part => part.span), words.size)
  claim every part in result {
    is_sound(part, old pieces, words, mentions, hints, abbreviations)
  }

  if mentions.is_empty() { return pieces }

  loose = find_loose(mentions, words, pieces, hints, abbreviations.terms)
  kept = find_kept_words(mentions)
  fixed = find_brand_words(words, hints).union(kept)
  hold_all(edit pieces, find_terms_with_percentage(mentions, words, pieces))
  keep_all(edit pieces, kept, words, fixed, abbreviations)
  parts = divide(pieces, loose, words, fixed, abbreviations)
  prove every part in parts {
    is_sound(part, old pieces, words, mentions, hints, abbreviations)
  } by {
    part_is_sound(part, pieces, old pieces, loose, words, mentions, hints, fixed, abbreviations)
  }

  parts
}

// Returns the mentions that are left for the step that drops terms, in the title's order.
fn find_droppable(parts: [Piece]) -> List<Mention> {
  var mentions = parts.filter_map(part => if part.outlasts_padding() { part.mention } else { none })
  if mentions.is_empty() { return mentions }

  spacers = find_spacers(parts)
  mentions.dedup()
  mentions.filter(mention => not spacers.has(mention))
}

// A keep term may stop an abbreviation in one row and not in its sibling. So the words are taken
// from the pieces as they were read.
pub fn find_wording(
  pieces: [Piece],
  words: [Word],
  mentions: [Mention],
  hints: Hints,
  abbreviations: Abbreviations,
) -> Wording {
  proved require is_split_of(pieces, words) and are_undivided(pieces)
  proved require every piece in pieces { piece.is_approved(words, abbreviations) }

  if mentions.is_empty() { return Wording(pieces) }

  droppable = find_droppable(apply_terms(copy pieces, words, mentions, hints, abbreviations))
  brand_words = find_brand_words(words, hints)
  Wording(divide(pieces, droppable, words, brand_words, abbreviations))
}
