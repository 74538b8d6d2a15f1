// Tells the seller what was done to each overlong title.
import printf
import ./catalog { Catalog }
import ./categories { Categories }
import ./edits { Outcome, Refusal }
import ./listings { Listing }
import ./removals { Removed }
import ./word_list { Mention }
import ./words { plain_name, split_words }

fn shown(title: Str) -> Text {
  "{printf.replace_control_chars(title)} ({title.char_count()})"
}

fn reason(refusal: Refusal) -> Text {
  match refusal {
    :no_product => "it names no product"
    :too_long(shortest) => "the shortest safe title is still too long: {shown(shortest)}"
    :not_distinct(candidate) => "it would look like another product's title: {shown(candidate)}"
  }
}

fn dropped_lines(dropped: [Mention], title: Str) -> List<Text> {
  if dropped.is_empty() { return [] }

  words = split_words(title)
  dropped.map(mention => {
    "  dropped: {printf.replace_control_chars(plain_name(words[mention.start..mention.end]))}"
  })
}

fn removal(removed: Removed, listing: Listing, catalog: Catalog) -> Text {
  place = if not catalog.has_column(removed.fact) {
    "NOT SAVED, as there's no such column"
  } else if listing.fields.get(removed.fact).is_empty() {
    "copied to its field"
  } else {
    "already in its field"
  }

  "  {removed.fact.portuguese_name}: {printf.replace_control_chars(removed.value)} ({place})"
}

fn limit_note(listing: Listing, categories: Categories) -> Text {
  if categories.limit(listing.category) is some(limit) { " (limit {limit})" } else { "" }
}

pub fn report(catalog: Catalog, categories: Categories, outcomes: [Outcome]) -> Text {
  require outcomes.size == catalog.sheet.rows.size

  var lines = List<Text>()
  for at, listing in catalog.listings() {
    row = "row {catalog.sheet.rows[at].number}"
    was = "  was: {shown(listing.title)}"
    match outcomes[at] {
      :fits => {}
      :shortened(change) => {
        lines.append(["{row}: shortened{limit_note(listing, categories)}", was])
        lines.push("  now: {shown(change.title)}")
        lines.append(dropped_lines(change.dropped, listing.title))
        for removed in change.removed { lines.push(removal(removed, listing, catalog)) }
      }
      :left_whole(refusal) => {
        lines.append(["{row}: LEFT WHOLE{limit_note(listing, categories)}", was])
        lines.push("  why: {reason(refusal)}")
        if not categories.knows(listing.category) {
          lines.push("  note: its category's required facts aren't listed, so all facts were kept")
        }
      }
    }
  }

  fitting = outcomes.count(outcome => outcome is :fits)
  shortened = outcomes.count(outcome => outcome is :shortened(_))
  left_whole = outcomes.count(outcome => outcome is :left_whole(_))
  lines.push("{fitting} already fit, {shortened} shortened, {left_whole} left whole")
  lines.join("\n")
}
