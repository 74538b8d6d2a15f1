// Compares the word list's rules with a slow, plain model of them, which shares none of their code.
import ../listings { Listing }
import ./helpers/shop { Shop, best_title }

// There are so few of these that terms overlap and rows are siblings.
type Token = leve | lisa | forte
type Shelf = kitchen | garden

data Line { first: Token, second: Token?, is_keep: Bool, shelf: Shelf? }

fn Line.term(self) -> List<Token> {
  if @second is some(second) { [@first, second] } else { [@first] }
}

fn Line.text(self) -> Text {
  term = @term().map(token => token.name).join(" ")
  "{term};{if @is_keep { "keep" } else { "drop" }};{@shelf?.name else ""}\n"
}

data Row { tokens: List<Token>, shelf: Shelf }
data Found { start: Int, end: Int, place: Int }

fn Found.has(self, at: Int) -> Bool { @start <= at < @end }

// `place` is that of the line that counts for the row.
fn Row.mentions(self, lines: [Line]) -> List<Found> {
  var found = List<Found>()
  for start in 0..@tokens.size {
    for end in [start + 2, start + 1] {
      if end > @tokens.size { continue }
      term = @tokens[start..end]
      place = lines.find_where(line => line.term() == term and line.shelf == @shelf)
        else lines.find_where(line => line.term() == term and line.shelf is none)
        else continue
      found.push(Found { start, end, place })
    }
  }

  found
}

fn Row.loose(self, lines: [Line]) -> List<Found> {
  all = @mentions(lines)
  keeps = all.filter(found => lines[found.place].is_keep)
  var loose = List<Found>()
  for found in all {
    if not (keeps + loose).any(other => other.start < found.end and found.start < other.end) {
      loose.push(found)
    }
  }

  loose
}

fn Row.without(self, gone: [Found]) -> List<Token> {
  List
    .filled_by(@tokens.size, at => at)
    .filter(at => not gone.any(found => found.has(at)))
    .map(at => @tokens[at])
}

fn Row.rest(self, lines: [Line]) -> Set<Token> { Set.of(@without(@loose(lines))) }

// Its size, which is required, keeps each title apart from the others.
fn Row.title(self, number: Int, gone: [Found] = []) -> Text {
  "Jarra{@without(gone).map(token => " {token.name}").join("")} {number}kg"
}

type SmallLimit = Int where 1 <= it <= 40

test "terms go just as a plain model says" (
  drawn_rows: List<Row>,
  drawn_lines: List<Line>,
  limit: SmallLimit,
) {
  set_time_limit(120s)

  // A word that follows itself is a repetition, and a list with both actions for a term is refused.
  var rows = copy drawn_rows, lines = List<Line>()
  for edit row in rows { row.tokens.dedup() }
  for line in drawn_lines {
    if not lines.has(Line { ..line, is_keep: not line.is_keep }) { lines.push(line) }
  }

  listings = List.filled_by(rows.size, at => {
    Listing { title: rows[at].title(at), category: rows[at].shelf.name }
  })

  outcomes = Shop { words: lines.map(line => line.text()).join("") }.trim(listings, limit)
  rests = rows.map(row => row.rest(lines))
  for at, row in rows {
    var gone = List<Found>()
    for found in row.loose(lines).sorted_by(each => (each.place, -each.start)) {
      is_needed = List.filled_by(rows.size, other => other).any(other => {
        rests[other] == rests[at]
          and row.tokens[found.start..found.end].any(token => not rows[other].tokens.has(token))
      })

      if not is_needed and row.title(at, gone).size > limit { gone.push(found) }
    }

    expect best_title(listings[at], outcomes[at]) == row.title(at, gone)
    if outcomes[at] is :shortened(change) {
      expect change.dropped.map(each => each.start - 1) == gone.map(each => each.start).sorted()
    }
  }
}
