// Tells the seller what was done to each overlong title.
import printf
import ./sheet { Row }
import ./trim { Listing, Outcome, Refusal }

fn shown(title: Str) -> Text {
  "{printf.replace_control_chars(title)} ({title.char_count()})"
}

fn reason(refusal: Refusal) -> Text {
  match refusal {
    :no_product => "it names no product"
    :too_long(shortest) => "the shortest safe title is still too long: {shown(shortest)}"
    :not_distinct(candidate) => "it would look like another product's title: {shown(candidate)}"
  }
}

fn entry(row: Row, listing: Listing, outcome: Outcome) -> List<Text> {
  was = "  was: {shown(listing.title)}"
  match outcome {
    :fits => []
    :shortened(change) => ["row {row.number}: shortened", was, "  now: {shown(change.title)}"]
    :left_whole(refusal) => ["row {row.number}: LEFT WHOLE", was, "  why: {reason(refusal)}"]
  }
}

pub fn report(rows: [Row], listings: [Listing], outcomes: [Outcome]) -> Text {
  require rows.size == listings.size, rows.size == outcomes.size

  var lines = List<Text>()
  for at, row in rows { lines.append(entry(row, listings[at], outcomes[at])) }

  fitting = outcomes.count(outcome => outcome is :fits)
  shortened = outcomes.count(outcome => outcome is :shortened(_))
  left_whole = outcomes.count(outcome => outcome is :left_whole(_))
  lines.push("{fitting} already fit, {shortened} shortened, {left_whole} left whole")
  lines.join("\n")
}
