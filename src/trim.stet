// Shortens the overlong titles of a whole catalog.
part safe_edits

import ./comparisons { Comparisons }
import ./cuts { Cut, Draft, Limit, fits }
import ./facts { Fact, Hints, fact_sets, value_key }
import ./holds { keeping_more_is_safe, names_stay_whole }
import ./listings { Listing, Rules }
import ./parts { apply_terms, is_part_of, is_sound }
import ./pieces {
  Form, Piece, are_undivided, is_split_of, split_title, talk_leaves_no_figure, written,
}
import ./repetitions { repeats_are_allowed, repeats_are_sound, says }
import ./siblings { find_shared_mentions, is_shared }
import ./spans { covers }
import ./stock { Stock }
import ./taken { Taken }
import ./variants { Variants }
import ./word_list { Mention }
import ./words { Word, loose_key, split_words }

pub data Removed { fact: Fact, value: Text }

pub data Edit {
  title: Text,
  dropped: List<Mention>,  // of drop terms, in the original title's order
  removed: List<Removed>,
  parts: ProofOnly<List<Piece>>,  // the original title's pieces, cut where a mention may go
  forms: ProofOnly<List<Form>>,   // what became of each part of the original title
}

pub type Refusal = no_product | too_long(shortest: Text) | not_distinct(candidate: Text)

pub type Outcome = fits | shortened(Edit) | left_whole(Refusal)

spec fn final_title(listing: Listing, outcome: Outcome) -> Str {
  if outcome is :shortened(change) { change.title } else { listing.title }
}

// Returns `cut` if its title is free, or else a cut that keeps one more piece or mention and is.
fn distinct_cut(draft: Draft, cut: Cut, original: Str, limit: Limit, taken: Taken) -> Cut? {
  claim if result is some(chosen) {
    chosen.facts == cut.facts
      and taken.is_free(draft.write(chosen), original)
      and (fits(draft.write(chosen), limit) or not fits(draft.write(cut), limit))
  }

  if taken.is_free(draft.write(cut), original) { return cut }

  for spared in draft.steps_to_spare(cut) {
    other = draft.deepen(Cut { depth: cut.depth, spared, facts: copy cut.facts }, limit)
    title = draft.write(other)
    if fits(title, limit) and taken.is_free(title, original) { return other }
  }

  none
}

// Another row's brand may be an ordinary word here, as Tigre is in "Tigre Pelúcia".
fn is_vouched_for(brand: Str, pieces: [Piece], listing: Listing, stock: Stock) -> Bool {
  pieces.any(piece => piece.kind is :fact(:brand) and piece.span.label_size > 0)
    or stock.has(listing.category, brand)
}

// Returns the fact's value, if the title may do without it.
fn removable(fact: Fact, pieces: [Piece], listing: Listing, rules: Rules) -> Removed? {
  claim if result is some(removed) {
    removed.fact == fact
      and not rules.required.includes(listing.category, fact)
      and every piece in pieces {
        if piece.states(fact) { piece.value == removed.value }
      }
      and every piece in pieces {
        if piece.kind == :fact(fact) { not piece.is_held }
      }
  }

  if rules.required.includes(listing.category, fact) { return none }
  if pieces.any(piece => piece.kind == :fact(fact) and piece.is_held) { return none }

  // If there are two, as in "Blusa Azul Gola Branca", their places say what each one describes.
  [piece] = pieces.filter(piece => piece.states(fact))[..] else return none

  field = listing.fields.get(fact)
  if not field.is_empty() and value_key(fact, field) != piece.key { return none }
  if fact is :brand
      and field.is_empty()
      and not is_vouched_for(piece.value, pieces, listing, rules.stock) {
    return none
  }

  Removed { fact, value: piece.value }
}

// Returns the values of all of these facts, or none if any of them has to stay.
fn removals(facts: [Fact], pieces: [Piece], listing: Listing, rules: Rules) -> List<Removed>? {
  claim if result is some(removed) {
    removed.size == facts.size
      and every at, fact in facts { removable(fact, pieces, listing, rules) == removed[at] }
  }

  var removed = List<Removed>()
  for fact in facts { removed.push(try removable(fact, pieces, listing, rules)) }

  removed
}

fn make_edit(
  draft: Draft,
  cut: Cut,
  take removed: List<Removed>,
  listing: Listing,
  rules: Rules,
) -> Edit {
  proved require removals(cut.facts, draft.pieces, listing, rules) == removed
  claim result.title == draft.write(cut)
  claim every mention in result.dropped { draft.mentions.has(mention) }
  claim result.parts == draft.pieces and is_made_of_parts(result)
  claim keeps_what_matters(result, listing, rules)
  claim removals_are_sound(result, listing)

  Edit {
    title: draft.write(cut),
    dropped: draft.dropped(cut),
    removed,
    parts: proof_only(draft.pieces),
    forms: proof_only(draft.forms(cut)),
  }
}

// `pieces` and `hints` are the listing's own. Without a word list, each piece is one part.
fn find_parts(
  listing: Listing,
  take pieces: List<Piece>,
  hints: Hints,
  rules: Rules,
) -> List<Piece> {
  proved require hints == listing.hints(rules)
  proved require is_split_of(pieces, split_words(listing.title)) and are_undivided(pieces)
  proved require every piece in pieces {
    piece.is_approved(split_words(listing.title), rules.vocabulary.abbreviations)
  }

  claim follows_word_list(result, old pieces, split_words(listing.title), listing, rules)

  if rules.word_list.is_empty() { return pieces }

  words = split_words(listing.title)
  mentions = rules.word_list.mentions(listing.category, words)
  apply_terms(pieces, words, mentions, hints, rules.vocabulary.abbreviations)
}

// `row` is the listing's position, and `droppable` has the mentions of drop terms that may go.
fn shorten(
  listing: Listing,
  row: Size,
  droppable: [Mention],
  rules: Rules,
  variants: Variants,
  taken: Taken,
) -> Outcome {
  claim result is not :fits
  claim if result is :shortened(change) {
    every mention in change.dropped { droppable.has(mention) }
  }

  claim if result is :shortened(change) {
    fits(change.title, listing.limit(rules)) and taken.is_free(change.title, listing.title)
  }

  claim if result is :shortened(change) {
    is_safe_edit(change, split_words(listing.title), listing.pieces(rules), listing, rules)
  }

  hints = listing.hints(rules)
  pieces = split_title(listing.title, hints, rules.vocabulary)
  if not pieces.any(piece => piece.names_product()) { return :left_whole(:no_product) }

  limit = listing.limit(rules)
  spec as_read = pieces
  draft = Draft(find_parts(listing, pieces, hints, rules), droppable)
  var shortest = copy listing.title, clash: Text? = none
  for facts in fact_sets {
    removed = removals(facts, draft.pieces, listing, rules) else continue
    if variants.would_confuse(row, facts) { continue }

    lightest = draft.deepen(draft.cut_without(facts), limit)
    title = draft.write(lightest)
    if not fits(title, limit) {
      if title.char_count() < shortest.char_count() { shortest = title }
    } else if distinct_cut(draft, lightest, listing.title, limit, taken) is some(cut) {
      change = make_edit(draft, cut, removed, listing, rules)
      proof parts_keep_pieces(change, split_words(listing.title), as_read, listing, rules)
      proof keeping_more_is_safe(
        as_read.map(piece => piece.is_held),
        as_read.map(piece => change.keeps_piece(piece)),
        split_words(listing.title),
        as_read.map(piece => piece.span),
        hints,
      )
      return :shortened(change)
    } else if clash is none {
      clash = title
    }
  }

  :left_whole(if clash is some(title) { :not_distinct(title) } else { :too_long(shortest) })
}

// No other row can be given a title that already fits its own.
spec fn are_reserved(listings: [Listing], rules: Rules, taken: Taken) -> Bool {
  every listing in listings {
    if fits(listing.title, listing.limit(rules)) { taken.holds(listing.title, listing.title) }
  }
}

// Returns an outcome for each listing. If two want the same title, the earlier one gets it.
fn trim_in_order(
  listings: [Listing],
  droppable: [List<Mention>],
  rules: Rules,
  variants: Variants,
  reserved: Taken,
) -> List<Outcome> {
  require droppable.size == listings.size
  proved require are_reserved(listings, rules, reserved)
  claim result.size == listings.size
  claim every at, listing in listings {
    (result[at] is :fits) == fits(listing.title, listing.limit(rules))
  }

  claim every at, listing in listings {
    if result[at] is :shortened(change) {
      fits(change.title, listing.limit(rules))
        and is_safe_edit(change, split_words(listing.title), listing.pieces(rules), listing, rules)
        and every mention in change.dropped { droppable[at].has(mention) }
    }
  }

  // An edited title can only clash with one that's left whole.
  claim every at, listing in listings {
    if result[at] is :shortened(change) {
      every other in 0..listings.size {
        if listings[other].title != listing.title and result[other] is not :left_whole(_) {
          final_title(listings[other], result[other]) != change.title
        }
      }
    }
  }

  var taken = copy reserved, outcomes = List<Outcome>()
  for at, listing in listings {
    invariant outcomes.size == at
    invariant are_reserved(listings, rules, taken)
    invariant every done in 0..at {
      (outcomes[done] is :fits) == fits(listings[done].title, listings[done].limit(rules))
    }

    invariant every done in 0..at {
      if outcomes[done] is :shortened(change) {
        fits(change.title, listings[done].limit(rules))
          and taken.holds(change.title, listings[done].title)
      }
    }

    invariant every done, earlier in listings[..at] {
      if outcomes[done] is :shortened(change) {
        is_safe_edit(change, split_words(earlier.title), earlier.pieces(rules), earlier, rules)
      }
    }

    invariant every done, outcome in outcomes {
      if outcome is :shortened(change) {
        every mention in change.dropped { droppable[done].has(mention) }
      }
    }

    invariant every done in 0..at {
      if outcomes[done] is :shortened(change) { taken.is_free(change.title, listings[done].title) }
    }

    outcome: Outcome = if fits(listing.title, listing.limit(rules)) {
      :fits
    } else {
      shorten(listing, at, droppable[at], rules, variants, taken)
    }

    if outcome is :shortened(change) { taken.add(change.title, listing.title) }
    outcomes.push(outcome)
  }

  outcomes
}

// Returns the titles that were left whole, though a row with room for them was given one that looks
// the same. That row has to have a higher limit, so with one limit there are none.
fn find_clashes(listings: [Listing], outcomes: [Outcome], rules: Rules) -> List<Text> {
  require outcomes.size == listings.size
  claim every at, listing in listings {
    if outcomes[at] is :shortened(change) and fits(change.title, listing.limit(rules)) {
      every other in 0..listings.size {
        if outcomes[other] is :left_whole(_) and listings[other].title == change.title {
          result.has(change.title)
        }
      }
    }
  }

  highest = listings.map(listing => listing.limit(rules)).max() else return []
  var whole = List<Text>()
  for at, listing in listings {
    invariant every done in 0..at {
      if outcomes[done] is :left_whole(_) and fits(listings[done].title, highest) {
        whole.has(listings[done].title)
      }
    }

    if outcomes[at] is :left_whole(_) and fits(listing.title, highest) { whole.push(listing.title) }
  }

  if whole.is_empty() { return [] }

  // For each loose key, the highest limit of a row that was given it.
  var given = Map<Text, Limit>()
  for at, listing in listings {
    invariant every done in 0..at {
      if outcomes[done] is :shortened(change) {
        given.get(loose_key(change.title)) is some(room) and listings[done].limit(rules) <= room
      }
    }

    if outcomes[at] is :shortened(change) {
      limit = listing.limit(rules)
      edit room = given.get_or_insert(loose_key(change.title), limit)
      room = max(room, limit)
    }
  }

  whole.filter(title => given.get(loose_key(title)) is some(room) and fits(title, room))
}

// Returns an outcome for each listing.
pub fn trim_titles(listings: [Listing], rules: Rules) -> List<Outcome> {
  claim result.size == listings.size

  // The titles that are over their own limits are edited or reported, and no others are.
  claim every at, listing in listings {
    (result[at] is :fits) == (listing.title.char_count() <= listing.limit(rules))
  }

  // Every edited title fits, and is safe in each of the ways that safe_edits.stet lists.
  claim every at, listing in listings {
    if result[at] is :shortened(change) { change.title.char_count() <= listing.limit(rules) }
  }

  claim every at, listing in listings {
    if result[at] is :shortened(change) {
      is_safe_edit(change, split_words(listing.title), listing.pieces(rules), listing, rules)
    }
  }

  // No mention is dropped if a sibling lacks any of its words.
  claim every at, _ in listings {
    if result[at] is :shortened(change) {
      every mention in change.dropped {
        wordings = Comparisons(listings, rules).wordings
        is_shared(mention, wordings[at], wordings)
      }
    }
  }

  // Two different titles never become identical.
  claim every a in 0..listings.size {
    every b in 0..listings.size {
      if listings[a].title != listings[b].title {
        final_title(listings[a], result[a]) != final_title(listings[b], result[b])
      }
    }
  }

  var reserved = Taken()
  for at, listing in listings {
    invariant are_reserved(listings[..at], rules, reserved)

    if fits(listing.title, listing.limit(rules)) { reserved.add(listing.title, listing.title) }
  }

  Comparisons { profiles, wordings } = Comparisons(listings, rules)
  droppable = find_shared_mentions(wordings)
  variants = Variants(profiles)

  // It takes a pass to learn which titles are left whole. If another row was given one, it's
  // reserved and the pass is made again. A reserved title never clashes, so this comes to an end.
  loop {
    invariant are_reserved(listings, rules, reserved)

    outcomes = trim_in_order(listings, droppable, rules, variants, reserved)
    clashes = find_clashes(listings, outcomes, rules)
    if clashes.is_empty() { return outcomes }
    for title in clashes { reserved.add(title, title) }
  }
}
