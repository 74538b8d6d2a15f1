// Says what makes an edit safe. trim_titles is proved to make no other kind.
part of edits

// `words` and `pieces` are those of the listing's original title.
pub spec fn is_safe_edit(
  change: Edit,
  words: [Word],
  pieces: [Piece],
  listing: Listing,
  rules: Rules,
) -> Bool {
  opaque
  follows_word_list(change.parts, pieces, words, listing, rules)
    and is_made_of_parts(change)
    and keeps_what_matters(change, listing, rules)
    and keeps_names_whole(change, pieces, words, listing.hints(rules))
    and talk_leaves_no_figure(pieces, words, rules.vocabulary)
    and repeats_are_allowed(pieces, words)
    and repeats_are_still_said(change, pieces, words)
    and removals_are_sound(change, listing)
}

// The parts are the pieces, cut where a drop term's mention may go. Those of keep terms are held.
spec fn follows_word_list(
  parts: [Piece],
  pieces: [Piece],
  words: [Word],
  listing: Listing,
  rules: Rules,
) -> Bool {
  opaque
  covers(parts.map(part => part.span), words.size)
    and (every part in parts { is_part_of(part, pieces) })
    and if rules.word_list.mentions(listing.category, words) returns mentions {
      every part in parts {
        is_sound(
          part,
          pieces,
          words,
          mentions,
          listing.hints(rules),
          rules.vocabulary.abbreviations,
        )
      }
    }
}

spec fn Edit.keeps(self, at: Int) -> Bool { @forms.get(at) is some(:as_typed | :abbreviated) }

spec fn Edit.lists_as_dropped(self, part: Piece) -> Bool {
  part.mention is some(mention) and @dropped.has(mention)
}

// All of the piece is still there, except for any drop terms.
spec fn Edit.keeps_piece(self, piece: Piece) -> Bool {
  every at, part in @parts {
    part.whole != piece.whole or @keeps(at) or @lists_as_dropped(part)
  }
}

// The new title is exactly the parts that weren't dropped, in order, with nothing else.
spec fn is_made_of_parts(change: Edit) -> Bool {
  change.forms.size == change.parts.size and change.title == written(change.parts, change.forms)
}

spec fn Edit.lists_as_removed(self, piece: Piece) -> Bool {
  any removed in @removed {
    piece.kind == :fact(removed.fact) and removed.value == piece.value
  }
}

// A part of the product stays, unless it's in a mention that's listed as dropped. So does a fact,
// unless it's optional and is listed as removed. A held part stays even if it's optional or a
// repetition.
spec fn may_be_dropped(piece: Piece, change: Edit, listing: Listing, rules: Rules) -> Bool {
  if change.lists_as_dropped(piece) { return true }
  if piece.is_held { return false }
  if piece.is_repeat { return true }
  match piece.kind {
    :filler | :separator | :bracket => true
    :product => false
    :fact(fact) => change.lists_as_removed(piece)
      and if rules.categories.requires(listing.category, fact) returns is_required {
        not is_required
      }
  }
}

spec fn keeps_what_matters(change: Edit, listing: Listing, rules: Rules) -> Bool {
  every at, part in change.parts {
    change.keeps(at) or may_be_dropped(part, change, listing, rules)
  }
}

// A name or a count is in the piece next to its size. Both are kept, so they're written side by
// side. No mention that may go has a word of either, as is_loose says.
spec fn keeps_names_whole(change: Edit, pieces: [Piece], words: [Word], hints: Hints) -> Bool {
  kept = pieces.map(piece => change.keeps_piece(piece))
  names_stay_whole(kept, words, pieces.map(piece => piece.span), hints)
}

// An earlier piece says what each repetition does. It's still in the title but for any drop terms,
// or is a removed fact.
spec fn repeats_are_still_said(change: Edit, pieces: [Piece], words: [Word]) -> Bool {
  every at, piece in pieces {
    if piece.is_repeat {
      any first in 0..at {
        not pieces[first].is_repeat
          and says(pieces[first], piece, words)
          and (change.keeps_piece(pieces[first]) or change.lists_as_removed(pieces[first]))
      }
    }
  }
}

// The fact was in the title and no longer is, and its field doesn't say something else.
spec fn has_left(removed: Removed, change: Edit, listing: Listing) -> Bool {
  field = listing.fields.get(removed.fact)
  any at, piece in change.parts {
    piece.kind == :fact(removed.fact)
      and piece.value == removed.value
      and not change.keeps(at)
      and (field.is_empty() or if value_key(removed.fact, field) returns key { key == piece.key })
  }
}

// Each fact has one field, so it mustn't be removed with two values.
spec fn removals_are_sound(change: Edit, listing: Listing) -> Bool {
  every removed in change.removed {
    has_left(removed, change, listing)
      and every other in change.removed { other.fact != removed.fact or other == removed }
  }
}

// What holds for each part holds for the pieces that they make up.
proof fn parts_keep_pieces(
  change: Edit,
  words: [Word],
  pieces: [Piece],
  listing: Listing,
  rules: Rules,
) {
  require is_split_of(pieces, words), are_undivided(pieces), repeats_are_sound(pieces, words)
  require every part in change.parts { is_part_of(part, pieces) }
  require keeps_what_matters(change, listing, rules)
  claim repeats_are_still_said(change, pieces, words)
  claim every piece in pieces { change.keeps_piece(piece) or not piece.is_held }
}
