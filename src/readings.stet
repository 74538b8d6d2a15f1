// A row's fields affect how its title is read: "M" is a size if the field says so, and is otherwise
// a product word. So two rows that don't have the same fields filled are also compared as if they
// did, and this finds the readings for that.
import ./facts { Fact, Fields, Hints, is_model_or_clothing_size, read_fact }
import ./phrases { Phrases }
import ./portuguese { doubtful_colors, doubtful_letter_sizes, is_unit }
import ./words { Word, split_words }

// Whether one of a row's fields is empty, and whether a reading supposes the opposite.
pub data FieldBasis { is_empty: Bool = true, is_reversed: Bool = false }

// A field is only supposed to be empty, or filled, to match a row where it really is.
fn FieldBasis.is_comparable(self, other: FieldBasis) -> Bool {
  @is_empty != other.is_empty or not (@is_reversed or other.is_reversed)
}

// What a reading goes by, for each of the row's fields.
pub data Basis {
  brand: FieldBasis = FieldBasis {},
  size: FieldBasis = FieldBasis {},
  color: FieldBasis = FieldBasis {},
}

fn Basis.new(fields: Fields) -> Basis {
  Basis {
    brand: FieldBasis { is_empty: fields.brand.is_empty() },
    size: FieldBasis { is_empty: fields.size.is_empty() },
    color: FieldBasis { is_empty: fields.color.is_empty() },
  }
}

fn Basis.reversing(self, fact: Fact) -> Basis {
  var basis = self
  match fact {
    :brand => basis.brand.is_reversed = true
    :size => basis.size.is_reversed = true
    :color => basis.color.is_reversed = true
  }

  basis
}

pub spec fn Basis.is_as_typed(self) -> Bool {
  not (@brand.is_reversed or @size.is_reversed or @color.is_reversed)
}

pub fn Basis.is_comparable(self, other: Basis) -> Bool {
  // Rows as they are can always be compared.
  claim if @is_as_typed() and other.is_as_typed() { result }

  @brand.is_comparable(other.brand)
    and @size.is_comparable(other.size)
    and @color.is_comparable(other.color)
}

// One way to read a row's title.
pub data Reading { hints: Hints, basis: Basis }

// Returns the facts whose field is filled in some rows and empty in others.
pub fn find_mixed(rows: [Fields]) -> List<Fact> {
  Fact.all.filter(fact => 0 < rows.count(fields => fields.get(fact).is_empty()) < rows.size)
}

// Returns the title's last word that an empty field could have made this fact, or else "".
fn likely_value(fact: Fact, words: [Word]) -> Str {
  for at, word in reverse words {
    is_after_number = words.get(at - 1)?.ends_with_digit() == true
    is_likely = match fact {
      :brand => false  // Every known brand is recognized already.
      :size => is_model_or_clothing_size(word)
        or (doubtful_letter_sizes.has(word) and not (is_after_number and is_unit(word)))
      :color => doubtful_colors.has(word)
    }

    if is_likely { return word.core }
  }

  ""
}

fn is_read_alike(fact: Fact, words: [Word], one: Hints, other: Hints) -> Bool {
  for at in 0..words.size {
    if read_fact(fact, words, at, one) != read_fact(fact, words, at, other) { return false }
  }

  true
}

// Returns the row as it is, and then with each set of the `mixed` fields reversed, of those that
// make a difference to its title.
pub fn find_readings(title: Str, fields: Fields, mixed: [Fact], brands: Phrases) -> List<Reading> {
  claim result.size > 0 and result[0].hints.fields == fields and result[0].basis.is_as_typed()

  var readings: List<Reading> = [Reading { hints: Hints(fields, brands), basis: Basis(fields) }]
  if mixed.is_empty() { return readings }

  words = split_words(title)
  for fact in mixed {
    value = if fields.get(fact).is_empty() { likely_value(fact, words) } else { "" }
    if value == fields.get(fact) { continue }
    reversed = Hints(fields.replacing(fact, value), brands)
    if is_read_alike(fact, words, readings[0].hints, reversed) { continue }

    for at in 0..readings.size {
      hints = Hints(readings[at].hints.fields.replacing(fact, value), brands)
      readings.push(Reading { hints, basis: readings[at].basis.reversing(fact) })
    }
  }

  readings
}
