// Shortens the overlong titles of a whole catalog.
import ./cuts { Cut, Draft, Limit, fits }
import ./facts { Fields }
import ./pieces { split_title }
import ./spans { Vocabulary }
import ./taken { Taken }

pub data Listing { title: Text, fields: Fields = Fields {} }
pub data Rules { limit: Limit, vocabulary: Vocabulary = Vocabulary {} }
pub data Edit { title: Text }

pub type Refusal = no_product | too_long(shortest: Text) | not_distinct(candidate: Text)

pub type Outcome = fits | shortened(Edit) | left_whole(Refusal)

// Returns `cut` if its title is free, or else a cut that keeps one more piece and is.
fn distinct_cut(draft: Draft, cut: Cut, original: Str, limit: Limit, taken: Taken) -> Cut? {
  if taken.is_free(draft.write(cut), original) { return cut }

  for spared in draft.pieces_to_spare(cut) {
    other = draft.deepen(Cut { ..cut, spared }, limit)
    title = draft.write(other)
    if fits(title, limit) and taken.is_free(title, original) { return other }
  }

  none
}

fn shorten(listing: Listing, rules: Rules, taken: Taken) -> Outcome {
  draft = Draft(split_title(listing.title, listing.fields, rules.vocabulary))
  if not draft.pieces.any(piece => piece.kind is :product) { return :left_whole(:no_product) }

  lightest = draft.deepen(Cut {}, rules.limit)
  title = draft.write(lightest)
  if not fits(title, rules.limit) { return :left_whole(:too_long(title)) }

  cut = distinct_cut(draft, lightest, listing.title, rules.limit, taken)
    else return :left_whole(:not_distinct(title))
  :shortened(Edit { title: draft.write(cut) })
}

// Returns an outcome for each listing. If two want the same title, the earlier one gets it.
pub fn trim_titles(listings: [Listing], rules: Rules) -> List<Outcome> {
  // A title that's left whole is too long to equal an edited one, so it needn't be reserved.
  var taken = Taken()
  for listing in listings {
    if fits(listing.title, rules.limit) { taken.add(listing.title, listing.title) }
  }

  var outcomes = List<Outcome>()
  for listing in listings {
    outcome: Outcome = if fits(listing.title, rules.limit) {
      :fits
    } else {
      shorten(listing, rules, taken)
    }

    if outcome is :shortened(change) { taken.add(change.title, listing.title) }
    outcomes.push(outcome)
  }

  outcomes
}
