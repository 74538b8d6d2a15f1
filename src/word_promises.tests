// Checks the rules of the word list on generated catalogs. The results are judged as plain text,
// with no help from the splitter.
import ./promises/helpers/shop { Shop, bela_shop, best_title }
import ./trim { Listing }

// There are so few of these that terms overlap and rows are siblings.
type Token = leve | lisa | forte
type Shelf = kitchen | garden

data Line { first: Token, second: Token?, is_keep: Bool, shelf: Shelf? }

fn Line.term(self) -> List<Token> {
  if @second is some(second) { [@first, second] } else { [@first] }
}

fn Line.text(self) -> Text {
  term = @term().map(token => token.name).join(" ")
  "{term};{if @is_keep { "keep" } else { "drop" }};{@shelf?.name else ""}\n"
}

data Row { tokens: List<Token>, shelf: Shelf }
data Found { start: Int, end: Int, place: Int }

fn Found.has(self, at: Int) -> Bool { @start <= at < @end }

// `place` is that of the line that counts for the row.
fn Row.mentions(self, lines: [Line]) -> List<Found> {
  var found = List<Found>()
  for start in 0..@tokens.size {
    for end in [start + 2, start + 1] {
      if end > @tokens.size { continue }
      term = @tokens[start..end]
      place = lines.find_where(line => line.term() == term and line.shelf == @shelf)
        else lines.find_where(line => line.term() == term and line.shelf is none)
        else continue
      found.push(Found { start, end, place })
    }
  }

  found
}

fn Row.loose(self, lines: [Line]) -> List<Found> {
  all = @mentions(lines)
  keeps = all.filter(found => lines[found.place].is_keep)
  var loose = List<Found>()
  for found in all {
    if not (keeps + loose).any(other => other.start < found.end and found.start < other.end) {
      loose.push(found)
    }
  }

  loose
}

fn Row.without(self, gone: [Found]) -> List<Token> {
  List
    .filled_by(@tokens.size, at => at)
    .filter(at => not gone.any(found => found.has(at)))
    .map(at => @tokens[at])
}

fn Row.rest(self, lines: [Line]) -> Set<Token> { Set.of(@without(@loose(lines))) }

// Its size, which is required, keeps each title apart from the others.
fn Row.title(self, number: Int, gone: [Found] = []) -> Text {
  "Jarra{@without(gone).map(token => " {token.name}").join("")} {number}kg"
}

type SmallLimit = Int where 1 <= it <= 40

test "terms go just as a plain model says" (
  drawn_rows: List<Row>,
  drawn_lines: List<Line>,
  limit: SmallLimit,
) {
  set_time_limit(120s)

  // A word that follows itself is a repetition, and a list with both actions for a term is refused.
  var rows = copy drawn_rows, lines = List<Line>()
  for edit row in rows { row.tokens.dedup() }
  for line in drawn_lines {
    if not lines.has(Line { ..line, is_keep: not line.is_keep }) { lines.push(line) }
  }

  listings = List.filled_by(rows.size, at => {
    Listing { title: rows[at].title(at), category: rows[at].shelf.name }
  })

  outcomes = Shop { words: lines.map(line => line.text()).join("") }.trim(listings, limit)
  rests = rows.map(row => row.rest(lines))
  for at, row in rows {
    var gone = List<Found>()
    for found in row.loose(lines).sorted_by(each => (each.place, -each.start)) {
      is_needed = List.filled_by(rows.size, other => other).any(other => {
        rests[other] == rests[at]
          and row.tokens[found.start..found.end].any(token => not rows[other].tokens.has(token))
      })

      if not is_needed and row.title(at, gone).size > limit { gone.push(found) }
    }

    expect best_title(listings[at], outcomes[at]) == row.title(at, gone)
    if outcomes[at] is :shortened(change) {
      expect change.dropped.map(each => each.start - 1) == gone.map(each => each.start).sorted()
    }
  }
}

// A phrase may leave whole, unless it `must_stay`. Either way it's never cut, unless it `may_part`.
table Phrase | text: Str            | must_stay: Bool | may_part: Bool {
  light      | "Leve"               | false           | false
  male       | "Masculino"          | false           | true
  large      | "Grande"             | false           | true
  steel      | "Aço Inoxidável"     | false           | true
  oil_free   | "Sem Óleo"           | false           | false
  leather    | "Alça de Couro"      | false           | false
  bottles    | "6 Garrafas"         | false           | false
  power      | "1200 W"             | false           | false
  code       | "A15"                | false           | false
  model      | "667XL"              | true            | false
  pack       | "2x 5kg"             | true            | false
  screen     | "Tela 7 pol"         | true            | false
  brand      | "Casa Bela"          | true            | false
  color      | "Azul Marinho"       | true            | false
  sealed     | "(Novo Lacrado)"     | false           | false
  spaced     | "( Fino Liso )"      | false           | true
  talk       | "(Oferta, Promoção)" | false           | false
  praise     | "Linda"              | false           | false
  again      | "Jarra"              | false           | false
  dash       | "-"                  | false           | true
}

// Some of the title's own words, so that every drawn term is mentioned.
data Excerpt { start: u8, size: u8 }

fn Excerpt.of(self, words: [Str]) -> Text {
  words[Int(@start) % words.size..].first_items(1 + Int(@size) % 3).join(" ")
}

fn bare(text: Str) -> Text { text.replace("(", "").replace(")", "").replace(",", "") }

fn bare_words(text: Str) -> List<Text> {
  bare(text).words().filter(word => word != "-").map(word => "{word}")
}

fn title_of(phrases: [Phrase]) -> Text { "Jarra" + phrases.map(each => " {each.text}").join("") }

// `terms` are listed with `action`, where they have any word.
fn lines_of(terms: [Text], action: Str) -> Text {
  terms.filter(term => not bare_words(term).is_empty()).map(term => "{term};{action}\n").join("")
}

test "no list of drop terms harms a title" (drawn: List<Phrase>, excerpts: List<Excerpt>) {
  var phrases = List<Phrase>()
  for phrase in drawn { phrases.push_unique(phrase) }

  title = title_of(phrases)
  terms = excerpts.map(excerpt => excerpt.of(title.words().list()))
  shop = Shop { ..bela_shop, words: lines_of(terms, "drop") }
  short = shop.barest(title, category: "all are required")
  words = bare_words(short)
  expect short.starts_with("Jarra") and short.count("(") == short.count(")")
  expect not short.contains("( )") and not "{short} ".contains("A15 G ")
  for phrase in phrases {
    has_left = not phrase.must_stay and not bare_words(phrase.text).any(word => words.has(word))
    expect phrase.may_part or has_left or short.contains(phrase.text)
  }

  // Whatever would have stayed without the list is still there, or is in a term.
  listed = bare_words(
    terms.join(" ")
      .replace("Masculino", "Masc.")
      .replace("Grande", "G Grande")
      .replace("Aço", "Inox")
  )
  for word in bare_words(bela_shop.barest(title, category: "all are required")) {
    expect words.has(word) or listed.has(word)
  }
}

test "every word of a keep term stays as it was typed, whatever else is listed" (
  phrases: List<Phrase>,
  kept: Excerpt,
  excerpts: List<Excerpt>,
) {
  title = title_of(phrases)
  term = kept.of(title.words().list())
  others = excerpts
    .map(excerpt => excerpt.of(title.words().list()))
    .filter(other => bare_words(other) != bare_words(term))
  shop = Shop { ..bela_shop, words: lines_of([term], "keep") + lines_of(others, "drop") }
  short = shop.barest(title)
  expect bare_words(term).is_empty() or short.contains(term.trim_chars(ascii_set("-(), ")))
}
