// Prepares a catalog's rows for finding their variants and siblings.
import ./facts { Fact }
import ./listings { Listing, Rules }
import ./parts { find_wording }
import ./pieces { split_title }
import ./readings { find_mixed, find_readings }
import ./siblings { Wording }
import ./variants { Profile }
import ./word_list { Mention }
import ./words { Word, split_words }

// For each row, what its title says in each of its readings.
pub data Comparisons {
  profiles: List<List<Profile>> = [],
  wordings: List<List<Wording>> = [],  // Without a word list, a row has none.
}

// `mixed` has the facts whose field is filled in only some of the catalog's rows.
fn describe(listing: Listing, mixed: [Fact], rules: Rules) -> (List<Profile>, List<Wording>) {
  has_terms = not rules.word_list.is_empty()
  words: List<Word> = if has_terms { split_words(listing.title) } else { [] }
  mentions: List<Mention> = if has_terms {
    rules.word_list.mentions(listing.category, words)
  } else {
    []
  }

  var profiles = List<Profile>(), wordings = List<Wording>()
  for reading in find_readings(listing.title, listing.fields, mixed, rules.vocabulary.brands) {
    pieces = split_title(listing.title, reading.hints, rules.vocabulary)
    profiles.push(Profile(pieces, reading.basis))
    if not has_terms { continue }

    wording = find_wording(pieces, words, mentions, reading.hints, rules.vocabulary.abbreviations)
    wordings.push(Wording { ..wording, basis: reading.basis })
  }

  (profiles, wordings)
}

pub fn Comparisons.new(listings: [Listing], rules: Rules) -> Comparisons {
  claim result.wordings.size == listings.size

  mixed = find_mixed(listings.map(listing => listing.fields))
  var all = Comparisons {}
  for listing in listings {
    (profiles, wordings) = describe(listing, mixed, rules)
    all.profiles.push(profiles)
    all.wordings.push(wordings)
  }

  all
}
