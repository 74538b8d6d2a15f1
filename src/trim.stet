// Goes through a whole catalog, and settles which row gets a title that more than one could have.

import ./comparisons { Comparisons }
import ./cuts { Limit, fits }
import ./edits { Outcome, is_safe_edit, shorten }
import ./listings { Listing, Rules }
import ./siblings { find_shared_mentions, is_shared }
import ./taken { Taken }
import ./variants { Variants }
import ./word_list { Mention }
import ./words { loose_key, split_words }

spec fn final_title(listing: Listing, outcome: Outcome) -> Str {
  if outcome is :shortened(change) { change.title } else { listing.title }
}

// No other row can be given a title that already fits its own.
spec fn are_reserved(listings: [Listing], rules: Rules, taken: Taken) -> Bool {
  every listing in listings {
    if fits(listing.title, listing.limit(rules)) { taken.holds(listing.title, listing.title) }
  }
}

// Returns an outcome for each listing. If two want the same title, the earlier one gets it.
fn trim_in_order(
  listings: [Listing],
  droppable: [List<Mention>],
  rules: Rules,
  variants: Variants,
  reserved: Taken,
) -> List<Outcome> {
  require droppable.size == listings.size
  proved require are_reserved(listings, rules, reserved)
  claim result.size == listings.size
  claim every at, listing in listings {
    (result[at] is :fits) == fits(listing.title, listing.limit(rules))
  }

  claim every at, listing in listings {
    if result[at] is :shortened(change) {
      fits(change.title, listing.limit(rules))
        and is_safe_edit(change, split_words(listing.title), listing.pieces(rules), listing, rules)
        and every mention in change.dropped { droppable[at].has(mention) }
    }
  }

  // An edited title can only clash with one that's left whole.
  claim every at, listing in listings {
    if result[at] is :shortened(change) {
      every other in 0..listings.size {
        if listings[other].title != listing.title and result[other] is not :left_whole(_) {
          final_title(listings[other], result[other]) != change.title
        }
      }
    }
  }

  var taken = copy reserved, outcomes = List<Outcome>()
  for at, listing in listings {
    invariant outcomes.size == at
    invariant are_reserved(listings, rules, taken)
    invariant every done in 0..at {
      (outcomes[done] is :fits) == fits(listings[done].title, listings[done].limit(rules))
    }

    invariant every done in 0..at {
      if outcomes[done] is :shortened(change) {
        fits(change.title, listings[done].limit(rules))
          and taken.holds(change.title, listings[done].title)
      }
    }

    invariant every done, earlier in listings[..at] {
      if outcomes[done] is :shortened(change) {
        is_safe_edit(change, split_words(earlier.title), earlier.pieces(rules), earlier, rules)
      }
    }

    invariant every done, outcome in outcomes {
      if outcome is :shortened(change) {
        every mention in change.dropped { droppable[done].has(mention) }
      }
    }

    invariant every done in 0..at {
      if outcomes[done] is :shortened(change) { taken.is_free(change.title, listings[done].title) }
    }

    outcome: Outcome = if fits(listing.title, listing.limit(rules)) {
      :fits
    } else {
      shorten(listing, at, droppable[at], rules, variants, taken)
    }

    if outcome is :shortened(change) { taken.add(change.title, listing.title) }
    outcomes.push(outcome)
  }

  outcomes
}

// Returns the titles that were left whole, though a row with room for them was given one that looks
// the same. That row has to have a higher limit, so with one limit there are none.
fn find_clashes(listings: [Listing], outcomes: [Outcome], rules: Rules) -> List<Text> {
  require outcomes.size == listings.size
  claim every at, listing in listings {
    if outcomes[at] is :shortened(change) and fits(change.title, listing.limit(rules)) {
      every other in 0..listings.size {
        if outcomes[other] is :left_whole(_) and listings[other].title == change.title {
          result.has(change.title)
        }
      }
    }
  }

  highest = listings.map(listing => listing.limit(rules)).max() else return []
  var whole = List<Text>()
  for at, listing in listings {
    invariant every done in 0..at {
      if outcomes[done] is :left_whole(_) and fits(listings[done].title, highest) {
        whole.has(listings[done].title)
      }
    }

    if outcomes[at] is :left_whole(_) and fits(listing.title, highest) { whole.push(listing.title) }
  }

  if whole.is_empty() { return [] }

  // For each loose key, the highest limit of a row that was given it.
  var given = Map<Text, Limit>()
  for at, listing in listings {
    invariant every done in 0..at {
      if outcomes[done] is :shortened(change) {
        given.get(loose_key(change.title)) is some(room) and listings[done].limit(rules) <= room
      }
    }

    if outcomes[at] is :shortened(change) {
      limit = listing.limit(rules)
      edit room = given.get_or_insert(loose_key(change.title), limit)
      room = max(room, limit)
    }
  }

  whole.filter(title => given.get(loose_key(title)) is some(room) and fits(title, room))
}

// Returns an outcome for each listing.
pub fn trim_titles(listings: [Listing], rules: Rules) -> List<Outcome> {
  claim result.size == listings.size

  // The titles that are over their own limits are edited or reported, and no others are.
  claim every at, listing in listings {
    (result[at] is :fits) == (listing.title.char_count() <= listing.limit(rules))
  }

  // Every edited title fits, and is safe in each of the ways that safe_edits.stet lists.
  claim every at, listing in listings {
    if result[at] is :shortened(change) { change.title.char_count() <= listing.limit(rules) }
  }

  claim every at, listing in listings {
    if result[at] is :shortened(change) {
      is_safe_edit(change, split_words(listing.title), listing.pieces(rules), listing, rules)
    }
  }

  // No mention is dropped if a sibling lacks any of its words.
  claim every at, _ in listings {
    if result[at] is :shortened(change) {
      every mention in change.dropped {
        wordings = Comparisons(listings, rules).wordings
        is_shared(mention, wordings[at], wordings)
      }
    }
  }

  // Two different titles never become identical.
  claim every a in 0..listings.size {
    every b in 0..listings.size {
      if listings[a].title != listings[b].title {
        final_title(listings[a], result[a]) != final_title(listings[b], result[b])
      }
    }
  }

  var reserved = Taken()
  for at, listing in listings {
    invariant are_reserved(listings[..at], rules, reserved)

    if fits(listing.title, listing.limit(rules)) { reserved.add(listing.title, listing.title) }
  }

  Comparisons { profiles, wordings } = Comparisons(listings, rules)
  droppable = find_shared_mentions(wordings)
  variants = Variants(profiles)

  // It takes a pass to learn which titles are left whole. If another row was given one, it's
  // reserved and the pass is made again. A reserved title never clashes, so this comes to an end.
  loop {
    invariant are_reserved(listings, rules, reserved)

    outcomes = trim_in_order(listings, droppable, rules, variants, reserved)
    clashes = find_clashes(listings, outcomes, rules)
    if clashes.is_empty() { return outcomes }
    for title in clashes { reserved.add(title, title) }
  }
}
