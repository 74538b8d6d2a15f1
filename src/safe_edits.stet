// Says what makes an edit safe. trim_titles is proved to make no other kind.
part of trim

// `words` and `pieces` are those of the listing's original title.
spec fn is_safe_edit(
  change: Edit,
  words: [Word],
  pieces: [Piece],
  listing: Listing,
  rules: Rules,
) -> Bool {
  opaque
  is_made_of_pieces(change, pieces)
    and keeps_what_matters(change, pieces, listing, rules)
    and keeps_names_whole(change, pieces, words, listing.fields.size)
    and repeats_are_allowed(pieces, words)
    and repeats_are_still_said(change, pieces, words)
    and removals_are_sound(change, pieces, listing)
}

spec fn Edit.keeps(self, at: Int) -> Bool { @forms.get(at) is some(:as_typed | :abbreviated) }

// The new title is exactly the pieces that weren't dropped, in order, with nothing else.
spec fn is_made_of_pieces(change: Edit, pieces: [Piece]) -> Bool {
  change.forms.size == pieces.size and change.title == written(pieces, change.forms)
}

spec fn Edit.lists_as_removed(self, piece: Piece) -> Bool {
  any removed in @removed {
    piece.kind == :fact(removed.fact) and removed.value == piece.value
  }
}

// A piece of the product stays. So does a fact, unless it's optional and is listed as removed. A
// held piece stays even if it's optional or a repetition.
spec fn may_be_dropped(piece: Piece, change: Edit, listing: Listing, rules: Rules) -> Bool {
  if piece.is_held { return false }
  if piece.is_repeat { return true }
  match piece.kind {
    :filler | :separator | :bracket => true
    :product => false
    :fact(fact) => change.lists_as_removed(piece)
      and if rules.required.includes(listing.category, fact) returns is_required { not is_required }
  }
}

spec fn keeps_what_matters(change: Edit, pieces: [Piece], listing: Listing, rules: Rules) -> Bool {
  every at, piece in pieces {
    change.keeps(at) or may_be_dropped(piece, change, listing, rules)
  }
}

// A name or a count is in the piece next to its size. Both are kept, so they're written side by
// side.
spec fn keeps_names_whole(change: Edit, pieces: [Piece], words: [Word], size_field: Str) -> Bool {
  kept = change.forms.map(form => form is not :dropped)
  names_stay_whole(kept, words, pieces.map(piece => piece.span), size_field)
}

// An earlier piece says what each repetition does. It's still in the title, or is a removed fact.
spec fn repeats_are_still_said(change: Edit, pieces: [Piece], words: [Word]) -> Bool {
  every at, piece in pieces {
    if piece.is_repeat {
      any first in 0..at {
        not pieces[first].is_repeat
          and pieces[first].says(piece, words)
          and (change.keeps(first) or change.lists_as_removed(pieces[first]))
      }
    }
  }
}

// The fact was in the title and no longer is, and its field doesn't say something else.
spec fn has_left(removed: Removed, change: Edit, pieces: [Piece], listing: Listing) -> Bool {
  field = listing.fields.get(removed.fact)
  any at, piece in pieces {
    piece.kind == :fact(removed.fact)
      and piece.value == removed.value
      and not change.keeps(at)
      and (field.is_empty() or if value_key(removed.fact, field) returns key { key == piece.key })
  }
}

// Each fact has one field, so it mustn't be removed with two values.
spec fn removals_are_sound(change: Edit, pieces: [Piece], listing: Listing) -> Bool {
  every removed in change.removed {
    has_left(removed, change, pieces, listing)
      and every other in change.removed { other.fact != removed.fact or other == removed }
  }
}
