// A row's fields affect how its title is read: "M" is a size if the field says so, and is otherwise
// a product word. So two rows that don't have the same fields filled are also compared as if they
// did, and this finds the readings for that.
import ./facts { Fact, Fields, Names, is_model_or_clothing_size, read_fact }
import ./phrases { Phrases }
import ./portuguese { doubtful_colors, doubtful_letter_sizes, is_unit }
import ./words { Word, split_words }

// For each fact, whether the row's field is empty, and whether a reading supposes the opposite.
pub data Basis { is_empty: [Bool; 3] = [true; 3], is_reversed: [Bool; 3] = [false; 3] }

// A field is only supposed to be empty, or filled, to match a row where it really is.
pub fn Basis.is_comparable(self, other: Basis) -> Bool {
  // Rows as they are can always be compared.
  claim if @is_reversed == [false; 3] and other.is_reversed == [false; 3] { result }

  [0, 1, 2].all(at => {
    @is_empty[at] != other.is_empty[at] or not (@is_reversed[at] or other.is_reversed[at])
  })
}

pub data Reading { fields: Fields, basis: Basis }

// Returns the facts whose field is filled in some rows and empty in others.
pub fn find_mixed(rows: [Fields]) -> List<Fact> {
  Fact.all.filter(fact => 0 < rows.count(fields => fields.get(fact).is_empty()) < rows.size)
}

// Returns the title's last word that an empty field could have made this fact, or else "".
fn likely_value(fact: Fact, words: [Word]) -> Str {
  for at, word in reverse words {
    is_after_number = words.get(at - 1)?.ends_with_digit() == true
    is_likely = match fact {
      :brand => false  // Every known brand is recognized already.
      :size => is_model_or_clothing_size(word)
        or (doubtful_letter_sizes.has(word) and not (is_after_number and is_unit(word)))
      :color => doubtful_colors.has(word)
    }

    if is_likely { return word.core }
  }

  ""
}

fn is_read_alike(fact: Fact, words: [Word], one: Fields, other: Fields, brands: Phrases) -> Bool {
  names = Names(one, brands)
  other_names = Names(other, brands)
  for at in 0..words.size {
    if read_fact(fact, words, at, names, one.size)
        != read_fact(fact, words, at, other_names, other.size) {
      return false
    }
  }

  true
}

// Returns the row as it is, and then with each set of the `mixed` fields reversed, of those that
// make a difference to its title.
pub fn find_readings(title: Str, fields: Fields, mixed: [Fact], brands: Phrases) -> List<Reading> {
  claim result.size > 0 and result[0].fields == fields and result[0].basis.is_reversed == [false; 3]

  is_empty = [fields.brand.is_empty(), fields.size.is_empty(), fields.color.is_empty()]
  var readings: List<Reading> = [Reading { fields, basis: Basis { is_empty } }]
  if mixed.is_empty() { return readings }

  words = split_words(title)
  for fact in mixed {
    value = if fields.get(fact).is_empty() { likely_value(fact, words) } else { "" }
    reversed = fields.replacing(fact, value)
    if reversed == fields or is_read_alike(fact, words, fields, reversed, brands) { continue }

    for earlier in copy readings {
      var basis = earlier.basis
      basis.is_reversed[Int(fact)] = true
      readings.push(Reading { fields: earlier.fields.replacing(fact, value), basis })
    }
  }

  readings
}
