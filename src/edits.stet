// Shortens one title, or says why it can't be shortened safely.
part safe_edits

import ./cuts { Cut, Draft, Limit, fits }
import ./facts { Hints, fact_sets, value_key }
import ./holds { keeping_more_is_safe, names_stay_whole }
import ./listings { Listing, Rules }
import ./parts { apply_terms, is_part_of, is_sound }
import ./pieces {
  Form, Piece, are_undivided, is_split_of, split_title, talk_leaves_no_figure, written,
}
import ./removals { Removed, removals }
import ./repetitions { repeats_are_allowed, repeats_are_sound, says }
import ./spans { covers }
import ./taken { Taken }
import ./variants { Variants }
import ./word_list { Mention }
import ./words { Word, split_words }

pub data Edit {
  title: Text,
  dropped: List<Mention>,  // of drop terms, in the original title's order
  removed: List<Removed>,
  parts: ProofOnly<List<Piece>>,  // the original title's pieces, cut where a mention may go
  forms: ProofOnly<List<Form>>,   // what became of each part of the original title
}

pub type Refusal = no_product | too_long(shortest: Text) | not_distinct(candidate: Text)

pub type Outcome = fits | shortened(Edit) | left_whole(Refusal)

// Returns `cut` if its title is free, or else a cut that keeps one more piece or mention and is.
fn distinct_cut(draft: Draft, cut: Cut, original: Str, limit: Limit, taken: Taken) -> Cut? {
  claim if result is some(chosen) {
    chosen.facts == cut.facts
      and taken.is_free(draft.write(chosen), original)
      and (fits(draft.write(chosen), limit) or not fits(draft.write(cut), limit))
  }

  if taken.is_free(draft.write(cut), original) { return cut }

  for spared in draft.steps_to_spare(cut) {
    other = draft.deepen(Cut { depth: cut.depth, spared, facts: copy cut.facts }, limit)
    title = draft.write(other)
    if fits(title, limit) and taken.is_free(title, original) { return other }
  }

  none
}

fn make_edit(
  draft: Draft,
  cut: Cut,
  take removed: List<Removed>,
  listing: Listing,
  rules: Rules,
) -> Edit {
  proved require removals(cut.facts, draft.pieces, listing, rules) == removed
  claim result.title == draft.write(cut)
  claim every mention in result.dropped { draft.mentions.has(mention) }
  claim result.parts == draft.pieces and is_made_of_parts(result)
  claim keeps_what_matters(result, listing, rules)
  claim removals_are_sound(result, listing)

  Edit {
    title: draft.write(cut),
    dropped: draft.dropped(cut),
    removed,
    parts: proof_only(draft.pieces),
    forms: proof_only(draft.forms(cut)),
  }
}

// `pieces` and `hints` are the listing's own. Without a word list, each piece is one part.
fn find_parts(
  listing: Listing,
  take pieces: List<Piece>,
  hints: Hints,
  rules: Rules,
) -> List<Piece> {
  proved require hints == listing.hints(rules)
  proved require is_split_of(pieces, split_words(listing.title)) and are_undivided(pieces)
  proved require every piece in pieces {
    piece.is_approved(split_words(listing.title), rules.vocabulary.abbreviations)
  }

  claim follows_word_list(result, old pieces, split_words(listing.title), listing, rules)

  if rules.word_list.is_empty() { return pieces }

  words = split_words(listing.title)
  mentions = rules.word_list.mentions(listing.category, words)
  apply_terms(pieces, words, mentions, hints, rules.vocabulary.abbreviations)
}

// `row` is the listing's position, and `droppable` has the mentions of drop terms that may go.
pub fn shorten(
  listing: Listing,
  row: Size,
  droppable: [Mention],
  rules: Rules,
  variants: Variants,
  taken: Taken,
) -> Outcome {
  claim result is not :fits
  claim if result is :shortened(change) {
    every mention in change.dropped { droppable.has(mention) }
  }

  claim if result is :shortened(change) {
    fits(change.title, listing.limit(rules)) and taken.is_free(change.title, listing.title)
  }

  claim if result is :shortened(change) {
    is_safe_edit(change, split_words(listing.title), listing.pieces(rules), listing, rules)
  }

  hints = listing.hints(rules)
  pieces = split_title(listing.title, hints, rules.vocabulary)
  if not pieces.any(piece => piece.names_product()) { return :left_whole(:no_product) }

  limit = listing.limit(rules)
  spec as_read = pieces
  draft = Draft(find_parts(listing, pieces, hints, rules), droppable)
  var shortest = copy listing.title, clash: Text? = none
  for facts in fact_sets {
    removed = removals(facts, draft.pieces, listing, rules) else continue
    if variants.would_confuse(row, facts) { continue }

    lightest = draft.deepen(draft.cut_without(facts), limit)
    title = draft.write(lightest)
    if not fits(title, limit) {
      if title.char_count() < shortest.char_count() { shortest = title }
    } else if distinct_cut(draft, lightest, listing.title, limit, taken) is some(cut) {
      change = make_edit(draft, cut, removed, listing, rules)
      proof parts_keep_pieces(change, split_words(listing.title), as_read, listing, rules)
      proof keeping_more_is_safe(
        as_read.map(piece => piece.is_held),
        as_read.map(piece => change.keeps_piece(piece)),
        split_words(listing.title),
        as_read.map(piece => piece.span),
        hints,
      )
      return :shortened(change)
    } else if clash is none {
      clash = title
    }
  }

  :left_whole(if clash is some(title) { :not_distinct(title) } else { :too_long(shortest) })
}
