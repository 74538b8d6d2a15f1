// The seller's approved abbreviations.
import ./phrases { Phrases }
import ./portuguese { is_unit }
import ./sheet { Sheet }
import ./words { Word, has_brackets, join_words, key_of, spelled, split_words }

pub type Abbreviations { pub readonly terms: Phrases = Phrases.empty() }

pub fn Abbreviations.empty() -> Abbreviations { Abbreviations {} }

pub fn Abbreviations.read(bytes: [u8]) -> Abbreviations {
  term_headings = ["termo", "palavra", "term", "word"]
  sheet = Sheet.read(bytes, term_headings)
  term_column = sheet.column(term_headings)
  short_column = sheet.column(["abreviacao", "abreviatura", "abbreviation"])

  var terms = Phrases.empty(), approved = Map<Text, Text>()
  for row in sheet.rows {
    if row.is_blank() { continue }
    term = split_words(row.cell(term_column))
    short = join_words(split_words(row.cell(short_column)))
    if key_of(term).is_empty() or key_of(split_words(short)).is_empty() {
      fail row.problem("it needs both a term and its abbreviation")
    }

    if term.any(word => word.has_digit()) { fail row.problem("a number can't be abbreviated") }
    if approved.get_or_insert(key_of(term), short) != short {
      fail row.problem("{join_words(term)} already has another abbreviation")
    }

    terms.add(join_words(term), short)
  }

  Abbreviations { terms }
}

// `word` is the approved abbreviation of `term`, inside the term's own punctuation. A period that
// they both end with is written once. A number is never abbreviated.
spec fn Abbreviations.approves(self, word: Word, term: [Word]) -> Bool {
  [first, ..] = term else return false
  word.opening == first.opening
    and word.is_attached == first.is_attached
    and word.closing == term[term.size - 1].closing
    and not term.any(each => each.has_digit())
    and any meaning: Text {
      @terms.defines(term, meaning)
        and (meaning == word.core
          or (meaning == word.core.bytes + "." and word.closing.starts_with(".")))
    }
}

// `short` has all of the words in order, except that an approved term may be abbreviated.
// No such term has the word at `typed`, which is -1 if any word will do.
spec fn Abbreviations.allow_words(self, short: [Word], words: [Word], typed: Int) -> Bool {
  last = short.last() else return words.is_empty()
  any start in 0..words.size {
    @allow_words(short[..short.size - 1], words[..start], typed)
      and (words[start..] == [last]
        or (@approves(last, words[start..]) and not (start <= typed < words.size)))
  }
}

pub spec fn Abbreviations.allow(self, text: Str, words: [Word], typed: Int) -> Bool {
  any short: List<Word> { text == spelled(short) and @allow_words(short, words, typed) }
}

// "Kit 2 Grande" mustn't become "Kit 2 G", which says 2 grams.
fn would_invent_unit(words: [Word], at: Size, short: Str) -> Bool {
  at > 0
    and words[at - 1].ends_with_digit()
    and not is_unit(words[at])
    and split_words(short).first() is some(first)
    and is_unit(first)
}

// Returns one word that stands for the term at `start`, and where the term ends.
fn Abbreviations.replacement(self, words: [Word], start: Size, fixed: Set<Size>) -> (Word, Size)? {
  claim if result is some((short, end)) {
    start < end <= words.size
      and @approves(short, words[start..end])
      and every at in fixed { at < start or end <= at }
  }

  found = try @terms.find(words, start)
  term = words[start..found.end]
  if term.any(word => word.has_digit()) { return none }
  if term.size > 1 and has_brackets(term) { return none }
  if would_invent_unit(words, start, found.meaning) { return none }

  for at in start..found.end {
    if fixed.has(at) { return none }
  }

  closing = term[term.size - 1].closing
  core = if closing.starts_with(".") { found.meaning.trim_suffix(".") } else { found.meaning[..] }
  word = Word { ..term[0], core, closing }
  if word.text().char_count() >= join_words(term).char_count() { return none }
  (word, found.end)
}

// Writes the words from `start` on, with each approved term abbreviated, except for any term that
// has a word at one of the `fixed` positions.
pub fn Abbreviations.apply(self, words: [Word], start: Size = 0, fixed: Set<Size> = Set()) -> Text {
  require start <= words.size
  claim @allow(result, words[start..], typed: -1)
  claim every typed in fixed { @allow(result, words[start..], typed - start) }

  var short = List<Word>(), at = start
  while at < words.size {
    invariant start <= at <= words.size and @allow_words(short, words[start..at], typed: -1)
    invariant every typed in fixed { @allow_words(short, words[start..at], typed - start) }

    (word, end) = @replacement(words, at, fixed) else (words[at], at + 1)
    short.push(word)
    at = end
  }

  join_words(short)
}
