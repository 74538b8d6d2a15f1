// A dictionary of phrases, which can be looked for at any place in a title.
import text_search
import ./words { Word, split_words }

// Case doesn't matter, and a title may leave a phrase's accents out. It may not add any, so "Pará"
// isn't taken for "para".
pub type Phrases {
  meanings: Map<Text, Text> = Map(),
  words_at: List<Set<Text>> = [],  // the phrases' first words, their second words, and so on
}

pub data Found { end: Size, meaning: Text }

// Makes a dictionary from a list of phrases that are separated by commas or line breaks. A comma
// inside a word, as in "2,4g", is part of that word.
pub fn Phrases.listed(list: Str) -> Phrases {
  var phrases = Phrases {}
  for line in list.lines() {
    for phrase in "{line} ".split_text(", ") { phrases.add(phrase) }
  }

  phrases
}

pub fn Phrases.empty() -> Phrases { Phrases {} }

pub fn Phrases.only(phrase: Str) -> Phrases {
  var phrases = Phrases {}
  phrases.add(phrase)
  phrases
}

pub fn Phrases.add(edit self, phrase: Str, meaning: Str = "") {
  words = split_words(phrase)
  if words.all(word => word.is_separator()) { return }

  var key = ""
  for at, word in words {
    key.add("{word.key} ")
    if at == @words_at.size { @words_at.push(Set()) }
    @words_at[at].add(word.key)
    @words_at[at].add(text_search.fold(word.key))
  }

  // A phrase that's really spelled without accents wins over one whose accents were left out.
  _ = @meanings.get_or_insert(text_search.fold(key), meaning)
  @meanings[key] = meaning
}

spec fn lookup_key(words: [Word]) -> [u8] {
  last = words.last() else return ""
  lookup_key(words[..words.size - 1]) + last.key.bytes + " "
}

// These words are one of the phrases, and have this meaning.
pub spec fn Phrases.defines(self, words: [Word], meaning: Str) -> Bool {
  any key, value in @meanings { key == lookup_key(words) and value == meaning }
}

// Finds the longest phrase that begins at `start`.
pub fn Phrases.find(self, words: [Word], start: Size) -> Found? {
  claim if result is some(found) { start < found.end <= words.size }
  claim if result is some(found) { @defines(words[start..found.end], found.meaning) }

  var key = "", longest: Found? = none
  for at in start..words.size {
    invariant start > words.size or key == lookup_key(words[start..at])

    if @words_at.get(at - start)?.has(words[at].key) != true { break }
    key.add(words[at].key)
    key.add(" ")
    if @meanings.get(key) is some(meaning) { longest = Found { end: at + 1, meaning } }
  }

  longest
}

pub fn Phrases.end_of(self, words: [Word], start: Size) -> Size? { @find(words, start)?.end }

pub fn Phrases.has_key(self, key: Str) -> Bool { @meanings.has("{key} ") }
pub fn Phrases.has(self, word: Word) -> Bool { @has_key(word.key) }
