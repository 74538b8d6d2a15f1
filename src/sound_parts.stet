// Says what makes a part sound. apply_terms is proved to make no other kind.
part of parts

// `pieces` are as they were read, and `mentions` are those of all of the row's terms.
pub spec fn is_sound(
  part: Piece,
  pieces: [Piece],
  words: [Word],
  mentions: [Mention],
  hints: Hints,
  abbreviations: Abbreviations,
) -> Bool {
  opaque
  is_part_of(part, pieces)
    and part.is_cut_from(words)
    and parts_no_number_from_unit(words, part.span.start)
    and part.is_approved(words, abbreviations)
    and holds_kept_words(part, words, mentions, abbreviations)
    and if part.mention is some(mention) {
      mention.start <= part.span.start
        and part.span.end <= mention.end
        and is_loose(mention, mentions, words, pieces, hints)
    }
}

// It's all or some of the piece that it names, is read in the same way, and is held if that is. A
// fact is always all of it.
pub spec fn is_part_of(part: Piece, pieces: [Piece]) -> Bool {
  whole = pieces.get(part.whole) else return false
  whole.span.start <= part.span.start
    and part.span.end <= whole.span.end
    and part.kind == whole.kind
    and part.is_repeat == whole.is_repeat
    and (part.is_held or not whole.is_held)
    and if whole.span.kind is :fact(_) { is_same_or_held(part, whole) }
}

// If it's held, less of it may be abbreviated.
spec fn is_same_or_held(piece: Piece, was: Piece) -> Bool {
  piece == was or piece == Piece { ..was, is_held: true, short: piece.short }
}

// If it has a word of a keep term, it's held, and that word isn't abbreviated.
spec fn holds_kept_words(
  piece: Piece,
  words: [Word],
  mentions: [Mention],
  abbreviations: Abbreviations,
) -> Bool {
  every at in piece.span.start..piece.span.end {
    if is_kept(at, mentions) { piece.is_held and piece.spells_out(at, words, abbreviations) }
  }
}

// The rest of this file is only for the proof.

// The part is all or some of the piece's words, and inherits how they were read.
spec fn inherits(
  part: Piece,
  piece: Piece,
  words: [Word],
  fixed: Positions,
  abbreviations: Abbreviations,
) -> Bool {
  piece.span.start <= part.span.start
    and part.span.start + part.span.label_size < part.span.end <= piece.span.end
    and part.is_cut_from(words)
    and part.is_approved(words, abbreviations)
    and (part.whole, part.kind) == (piece.whole, piece.kind)
    and (part.is_repeat, part.is_held) == (piece.is_repeat, piece.is_held)
    and (if (part.span.start, part.span.end) == (piece.span.start, piece.span.end) {
      part == Piece { ..piece, mention: part.mention }
    })
    and every at in fixed {
      if piece.spells_out(at, words, abbreviations) { part.spells_out(at, words, abbreviations) }
    }
}

spec fn is_edge(at: Int, mentions: [Mention]) -> Bool {
  any mention in mentions { at == mention.start or at == mention.end }
}

// The part is cut from the piece only where one of the mentions starts or ends, and lies within the
// one that it's marked with.
spec fn is_cut_at_edges(part: Piece, piece: Piece, mentions: [Mention]) -> Bool {
  (part.span.start == piece.span.start or is_edge(part.span.start, mentions))
    and (part.span.end == piece.span.end or is_edge(part.span.end, mentions))
    and if part.mention is some(mention) {
      mentions.has(mention) and mention.start <= part.span.start and part.span.end <= mention.end
    }
}

spec fn comes_from(
  part: Piece,
  pieces: [Piece],
  mentions: [Mention],
  words: [Word],
  fixed: Positions,
  abbreviations: Abbreviations,
) -> Bool {
  opaque
  pieces.get(part.whole) is some(piece)
    and inherits(part, piece, words, fixed, abbreviations)
    and is_cut_at_edges(part, piece, mentions)
}

// `held` is `pieces` with those of keep terms held.
proof fn part_is_sound(
  part: Piece,
  held: [Piece],
  pieces: [Piece],
  loose: [Mention],
  words: [Word],
  mentions: [Mention],
  hints: Hints,
  fixed: Positions,
  abbreviations: Abbreviations,
) {
  require words.size <= Size.max_items()
  require is_split_of(pieces, words), held.size == pieces.size
  require every at, piece in held { is_same_or_held(piece, pieces[at]) }
  require every piece in pieces { piece.mention is none }
  require every piece in held { holds_kept_words(piece, words, mentions, abbreviations) }
  require every at: Size { fixed.has(at) or not is_kept(at, mentions) }
  require every mention in loose { is_loose(mention, mentions, words, pieces, hints) }
  require comes_from(part, held, loose, words, fixed, abbreviations)
  claim is_sound(part, pieces, words, mentions, hints, abbreviations)

  whole = pieces[part.whole]
  prove inherits(part, held[part.whole], words, fixed, abbreviations)
  prove is_cut_at_edges(part, whole, loose)
  prove if whole.span.kind is :fact(_) {
    every mention in loose {
      mention.end <= whole.span.start or whole.span.end <= mention.start
    }
  } by {
    prove every mention in loose {
      first = max(mention.start, whole.span.start)
      first >= mention.end or can_spare(whole, first, words, hints)
    }
  }

  prove is_part_of(part, pieces)
  prove holds_kept_words(part, words, mentions, abbreviations)
}
