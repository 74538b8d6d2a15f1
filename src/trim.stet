// Shortens the overlong titles of a whole catalog.
import ./cuts { Cut, Draft, Limit, fits }
import ./facts { Fact, Fields, fact_sets, value_key }
import ./pieces { Piece, split_title }
import ./required { RequiredFacts }
import ./spans { Vocabulary }
import ./taken { Taken }
import ./variants { Profile, Variants }

pub data Listing { title: Text, category: Text = "", fields: Fields = Fields {} }
pub data Rules { limit: Limit, vocabulary: Vocabulary, required: RequiredFacts }
pub data Removed { fact: Fact, value: Text }
pub data Edit { title: Text, removed: List<Removed> }

pub type Refusal = no_product | too_long(shortest: Text) | not_distinct(candidate: Text)

pub type Outcome = fits | shortened(Edit) | left_whole(Refusal)

// Returns `cut` if its title is free, or else a cut that keeps one more piece and is.
fn distinct_cut(draft: Draft, cut: Cut, original: Str, limit: Limit, taken: Taken) -> Cut? {
  if taken.is_free(draft.write(cut), original) { return cut }

  for spared in draft.pieces_to_spare(cut) {
    other = draft.deepen(Cut { depth: cut.depth, spared, facts: copy cut.facts }, limit)
    title = draft.write(other)
    if fits(title, limit) and taken.is_free(title, original) { return other }
  }

  none
}

// Returns the fact's value, if the title may do without it.
fn removable(fact: Fact, pieces: [Piece], listing: Listing, required: RequiredFacts) -> Removed? {
  if required.includes(listing.category, fact) { return none }

  // If there are two, as in "Blusa Azul Gola Branca", their places say what each one describes.
  [piece] = pieces.filter(piece => piece.states(fact))[..] else return none

  field = listing.fields.get(fact)
  if not field.is_empty() and value_key(fact, field) != piece.key { return none }
  Removed { fact, value: piece.value }
}

fn Listing.pieces(self, rules: Rules) -> List<Piece> {
  split_title(@title, @fields, rules.vocabulary)
}

fn shorten(listing: Listing, rules: Rules, variants: Variants, taken: Taken) -> Outcome {
  draft = Draft(listing.pieces(rules))
  if not draft.pieces.any(piece => piece.kind is :product) { return :left_whole(:no_product) }

  profile = Profile(draft.pieces)
  optional = Fact.all.filter_map(fact => removable(fact, draft.pieces, listing, rules.required))
  var shortest = copy listing.title, clash: Text? = none
  for facts in fact_sets {
    if not facts.all(fact => optional.any(each => each.fact == fact)) { continue }
    if variants.would_confuse(profile, facts) { continue }

    lightest = draft.deepen(draft.cut_without(facts), rules.limit)
    title = draft.write(lightest)
    if not fits(title, rules.limit) {
      if title.char_count() < shortest.char_count() { shortest = title }
    } else if distinct_cut(draft, lightest, listing.title, rules.limit, taken) is some(cut) {
      removed = optional.filter(each => facts.has(each.fact))
      return :shortened(Edit { title: draft.write(cut), removed })
    } else if clash is none {
      clash = title
    }
  }

  :left_whole(if clash is some(title) { :not_distinct(title) } else { :too_long(shortest) })
}

// Returns an outcome for each listing. If two want the same title, the earlier one gets it.
pub fn trim_titles(listings: [Listing], rules: Rules) -> List<Outcome> {
  // A title that's left whole is too long to equal an edited one, so it needn't be reserved.
  var taken = Taken()
  for listing in listings {
    if fits(listing.title, rules.limit) { taken.add(listing.title, listing.title) }
  }

  variants = Variants(listings.map(listing => Profile(listing.pieces(rules))))
  var outcomes = List<Outcome>()
  for listing in listings {
    outcome: Outcome = if fits(listing.title, rules.limit) {
      :fits
    } else {
      shorten(listing, rules, variants, taken)
    }

    if outcome is :shortened(change) { taken.add(change.title, listing.title) }
    outcomes.push(outcome)
  }

  outcomes
}
