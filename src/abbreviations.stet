// The seller's approved abbreviations.
import ./phrases { Phrases }
import ./portuguese { is_unit }
import ./sheet { Sheet }
import ./words { Word, has_brackets, join_words, key_of, split_words }

pub type Abbreviations { pub readonly terms: Phrases = Phrases.empty() }

pub fn Abbreviations.empty() -> Abbreviations { Abbreviations {} }

pub fn Abbreviations.read(bytes: [u8]) -> Abbreviations {
  sheet = Sheet.read(bytes)
  term_column = sheet.column(["termo", "palavra", "term", "word"])
  short_column = sheet.column(["abreviacao", "abreviatura", "abbreviation"])

  var terms = Phrases.empty(), approved = Map<Text, Text>()
  for row in sheet.rows {
    if row.is_blank() { continue }
    term = split_words(row.cell(term_column))
    short = join_words(split_words(row.cell(short_column)))
    if key_of(term).is_empty() or key_of(split_words(short)).is_empty() {
      fail row.problem("it needs both a term and its abbreviation")
    }

    if term.any(word => word.has_digit()) { fail row.problem("a number can't be abbreviated") }
    if approved.get_or_insert(key_of(term), short) != short {
      fail row.problem("{join_words(term)} already has another abbreviation")
    }

    terms.add(join_words(term), short)
  }

  Abbreviations { terms }
}

// "Kit 2 Grande" mustn't become "Kit 2 G", which says 2 grams.
fn would_invent_unit(words: [Word], at: Size, short: Str) -> Bool {
  at > 0
    and words[at - 1].ends_with_digit()
    and not is_unit(words[at])
    and split_words(short).first() is some(first)
    and is_unit(first)
}

// Returns one word that stands for the term at `start`, and where the term ends.
fn Abbreviations.replacement(self, words: [Word], start: Size) -> (Word, Size)? {
  found = try @terms.find(words, start)
  term = words[start..found.end]
  if term.size > 1 and has_brackets(term) { return none }
  if would_invent_unit(words, start, found.meaning) { return none }

  closing = term[term.size - 1].closing
  core = if closing.starts_with(".") { found.meaning.trim_suffix(".") } else { found.meaning[..] }
  word = Word { ..term[0], core, closing }
  if word.text().char_count() >= join_words(term).char_count() { return none }
  (word, found.end)
}

// Writes the words from `start` on, with each approved term abbreviated.
pub fn Abbreviations.apply(self, words: [Word], start: Size = 0) -> Text {
  var short = List<Word>(), at = start
  while at < words.size {
    (word, end) = @replacement(words, at) else (words[at], at + 1)
    short.push(word)
    at = end
  }

  join_words(short)
}
