// The seller's list of the terms that may go and those that must stay.
import text_search
import unicode
import ./phrases { Phrases }
import ./sheet { Sheet }
import ./words { Word, join_words, loose_key, split_words }

pub table Action | portuguese_name: Str {
  drop           | "descartar"
  keep           | "manter"
}

// `place` is the row of the file, which orders the drop terms.
data Line { action: Action, place: Size }

// A listed term in a title. It's the words from `start` up to `end`.
pub data Mention { start: Size, end: Size, action: Action, place: Size } where start < end

pub type WordList {
  lines: Map<(Text, Text), Line> = Map(),   // by category and term, with "" for every category
  spellings: Map<Text, Set<Text>> = Map(),  // the terms that a title may mean by each spelling
  phrases: Phrases = Phrases.empty(),
}
  claim every typed, terms in @spellings {
    every term in terms { is_spelling_of(typed, term) }
  }

// A title may leave out a term's accents.
spec fn is_spelling_of(typed: Str, term: Str) -> Bool {
  typed == term or typed == text_search.fold(term)
}

pub fn WordList.empty() -> WordList { WordList {} }
pub fn WordList.is_empty(self) -> Bool { @lines.is_empty() }

fn term_key(words: [Word]) -> Text { words.map(word => word.key).join(" ") }

// Punctuation at either end is no part of a term. Returns none if there's nothing else.
fn read_term(cell: Str) -> List<Word>? {
  words = split_words(cell)
  first = try words.find_where(word => not word.is_separator())
  last = try words.find_last_where(word => not word.is_separator())
  copy words[first..last + 1]
}

fn read_action(cell: Str) -> Action? {
  name = unicode.name_key(cell)
  Action.all.first_where(action => name == action.name or name == action.portuguese_name)
}

// Returns false if the category already has the other action for this term.
fn WordList.add(edit self, category: Str, term: [Word], line: Line) -> Bool {
  key = term_key(term)
  @phrases.add(join_words(term))
  @spellings.get_or_insert(key, Set()).add(key)
  @spellings.get_or_insert(text_search.fold(key), Set()).add(key)
  @lines.get_or_insert((loose_key(category), key), line).action == line.action
}

pub fn WordList.read(bytes: [u8]) -> WordList {
  term_headings = ["termo", "term"]
  sheet = Sheet.read(bytes, term_headings)
  term_column = sheet.column(term_headings)
  action_column = sheet.column(["acao", "action"])
  category_column = sheet.find_column(["categoria", "category"])

  var list = WordList {}
  for row in sheet.rows {
    if row.is_blank() { continue }
    term = read_term(row.cell(term_column)) else fail row.problem("it needs a term")
    action = read_action(row.cell(action_column))
      else fail row.problem("its action isn't descartar or manter")
    category = if category_column is some(column) { row.cell(column) } else { "" }
    if not list.add(category, term, Line { action, place: row.number }) {
      fail row.problem("{join_words(term)} is listed both to drop and to keep")
    }
  }

  list
}

// A category's own line for a term replaces the one that's for every row.
fn WordList.line(self, category_key: Str, term: Str) -> Line? {
  @lines.get((category_key, term)) else @lines.get(("", term))
}

// The words are a term with this action, on the category's own line or else on one for every row.
spec fn WordList.gives(self, action: Action, category_key: Str, words: [Word]) -> Bool {
  any term: Text {
    is_spelling_of(term_key(words), term)
      and if @lines.get((category_key, term)) is some(own) {
        own.action == action
      } else {
        @lines.get(("", term))?.action == action
      }
  }
}

// Words without accents can be more than one term. Keeping is safer than dropping, and after that a
// term that's really spelled so wins.
fn WordList.line_for(self, category_key: Str, words: [Word]) -> Line? {
  claim if result is some(line) { @gives(line.action, category_key, words) }

  typed = term_key(words)
  terms = try @spellings.get(typed)
  lines = terms.filter_map(term => @line(category_key, term))
  if lines.first_where(line => line.action is :keep) is some(line) { return line }
  @line(category_key, typed) else lines.min_by(line => line.place)
}

// Finds every mention of a term, even those that overlap. The leftmost come first, and then the
// longest.
pub fn WordList.mentions(self, category: Str, words: [Word]) -> List<Mention> {
  claim every mention in result {
    mention.end <= words.size
      and @gives(mention.action, loose_key(category), words[mention.start..mention.end])
  }

  claim if @is_empty() { result.is_empty() }

  category_key = loose_key(category)
  var mentions = List<Mention>()
  for start in 0..words.size {
    var last_end = words.size
    while @phrases.end_of(words[..last_end], start) is some(end) {
      if @line_for(category_key, words[start..end]) is some(line) {
        mentions.push(Mention { start, end, action: line.action, place: line.place })
      }

      last_end = end - 1
    }
  }

  mentions
}
