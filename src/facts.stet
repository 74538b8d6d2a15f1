// Recognizes a brand, a size or a color in a title.
import ./phrases { Phrases }
import ./portuguese { colors, doubtful_colors, size_units }
import ./words { Word, loose_key, number_and_unit }

// Each fact has an attribute column, with its name in Portuguese or English.
pub table Fact | portuguese_name: Str {
  brand        | "marca"
  size         | "tamanho"
  color        | "cor"
}

pub fn Fact.names(self) -> [Str; 2] { [@portuguese_name, @name] }

// Every set of facts, in the order to try removing them. Fewer is better, and the brand is the
// most useful.
pub const fact_sets: List<List<Fact>> = [
  [],
  [:color],
  [:size],
  [:brand],
  [:size, :color],
  [:brand, :color],
  [:brand, :size],
  [:brand, :size, :color],
]

// A row's attribute fields. One that's empty, or has no column, is "".
pub data Fields { brand: Text = "", size: Text = "", color: Text = "" }

pub fn Fields.get(self, fact: Fact) -> Str {
  match fact {
    :brand => @brand
    :size => @size
    :color => @color
  }
}

pub fn Fields.replacing(self, fact: Fact, value: Str) -> Fields {
  match fact {
    :brand => Fields { ..self, brand: value }
    :size => Fields { ..self, size: value }
    :color => Fields { ..self, color: value }
  }
}

// Where a fact's value lies. In "Cor Azul", it starts after the label.
pub data Value { start: Size, end: Size }

// Returns what's compared to tell whether two values are the same, as "Preta" and "preto" are.
pub fn value_key(fact: Fact, value: Str) -> Text {
  key = loose_key(value)
  match fact {
    :brand => key
    :size => key.replace(" ", "")
    :color => key.split(' ').map(word => portuguese.masculine_color(word)).join(" ")
  }
}

pub fn further(a: Size?, b: Size?) -> Size? {
  if a is some(x) and b is some(y) { max(x, y) } else { a else b }
}

// A row's fields, made ready for reading its title. `known_brands` has every row's brand.
pub type Hints {
  pub readonly fields: Fields,
  known_brands: read Phrases,
  own_brand: Phrases?,
  pub readonly own_size: Text,  // as its value_key
  own_color: Phrases,
}

pub fn Hints.new(take fields: Fields, known_brands: Phrases) -> Hints {
  claim result.fields == old fields and result.own_size == value_key(:size, result.fields.size)

  own_brand: Phrases? = if fields.brand.is_blank() { none } else { Phrases.only(fields.brand) }
  own_size = value_key(:size, fields.size)
  own_color = Phrases.only(fields.color)
  Hints { fields, known_brands, own_brand, own_size, own_color }
}

const no_brands = Phrases.empty()
const no_hints = Hints(Fields {}, no_brands)

// A row that has a brand of its own is believed, since any other in its title is probably what the
// product is made for.
pub fn read_brand(words: [Word], start: Size, hints: Hints) -> Value? {
  claim if result is some(value) { start <= value.start < value.end <= words.size }

  first = portuguese.brand_labels.end_of(words, start) else start
  end = if hints.own_brand is some(brand) {
    brand.end_of(words, first)
  } else {
    hints.known_brands.end_of(words, first)
  }

  Value { start: first, end: try end }
}

// Reads "Azul", "Azul Marinho" or "Azul/Branco".
fn color_end(words: [Word], start: Size, is_labeled: Bool) -> Size? {
  claim if result is some(last) { start < last <= words.size }

  word = try words.get(start)
  if not word.key.split('/').all(part => colors.has_key(part) or doubtful_colors.has_key(part)) {
    return none
  }

  if doubtful_colors.has(word) and not is_labeled { return none }
  var end: Size = start + 1
  while portuguese.shades.end_of(words, end) is some(next) { end = next }
  end
}

pub fn read_color(words: [Word], start: Size, hints: Hints) -> Value? {
  claim if result is some(value) { start <= value.start < value.end <= words.size }

  first = portuguese.color_labels.end_of(words, start) else start
  var end =
    try further(color_end(words, first, first > start), hints.own_color.end_of(words, first))
  while words.get(end)?.key is "e" | "/" | "com" and color_end(words, end + 1, true) is some(next) {
    end = next
  }

  Value { start: first, end }
}

// Returns true if the words are one color that the program knows, and nothing else.
pub fn is_known_color(words: [Word]) -> Bool { read_color(words, 0, no_hints)?.end == words.size }

pub fn is_times(words: [Word], at: Int) -> Bool { words.get(at)?.key is "x" | "×" }

// An x with no number after it isn't a times sign, so 667XL isn't in liters, or 1000XM in meters.
pub fn is_model_or_clothing_size(word: Word) -> Bool {
  (number, unit) = number_and_unit(word.key)
  word.starts_with_digit() and number.ends_with("x") and size_units.has_key(unit)
}

// Reads "500ml", "1,5 Litros" or "30 cm x 40 cm".
fn measure_end(words: [Word], start: Size) -> Size? {
  claim if result is some(last) { start < last <= words.size }

  // Reading again from the middle of a chain would take quadratic time.
  if is_times(words, start - 1) { return none }

  var at = start, end: Size? = none
  while words.get(at) is some(word) and word.starts_with_digit() {
    at += 1
    if not word.is_only_number() {
      (_, unit) = number_and_unit(word.key)
      if not size_units.has_key(unit) or is_model_or_clothing_size(word) { break }
      end = at
    } else if size_units.end_of(words, at) is some(next) {
      at = next
      end = at
    }

    if not is_times(words, at) { break }
    at += 1
  }

  end
}

// "Nº 42" and "Nº 2XL" are sizes, but no garment is a "Nº 667" or a "Nº 60XL".
fn is_numbered_model(words: [Word], at: Size) -> Bool {
  digits = words[at].key.bytes.skip(0, ascii_set("0123456789"))
  at > 0
    and portuguese.number_labels.has(words[at - 1])
    and digits > if is_model_or_clothing_size(words[at]) { 1 } else { 2 }
}

// Without a label, 42 could be a model or a count, and G could be a phone's name.
fn clothing_size_end(words: [Word], start: Size, is_labeled: Bool, hints: Hints) -> Size? {
  word = try words.get(start)
  if portuguese.letter_sizes.has(word) { return start + 1 }
  if is_numbered_model(words, start) and hints.own_size != value_key(:size, word.core) {
    return none
  }

  is_size = if portuguese.doubtful_letter_sizes.has(word) or is_model_or_clothing_size(word) {
    is_labeled or hints.own_size == value_key(:size, word.core)
  } else {
    is_labeled and word.is_only_number()
  }

  if is_size { start + 1 } else { none }
}

pub fn read_size(words: [Word], start: Size, hints: Hints) -> Value? {
  claim if result is some(value) { start <= value.start < value.end <= words.size }

  first = portuguese.size_labels.end_of(words, start) else start
  end = measure_end(words, first) else clothing_size_end(words, first, first > start, hints)
  Value { start: first, end: try end }
}

pub fn read_fact(fact: Fact, words: [Word], start: Size, hints: Hints) -> Value? {
  match fact {
    :brand => read_brand(words, start, hints)
    :size => read_size(words, start, hints)
    :color => read_color(words, start, hints)
  }
}
