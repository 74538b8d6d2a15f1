// Reads a CSV file that a person keeps, and changes cells without disturbing the rest.
import csv
import ./words { loose_key }

// What's wrong with an input file, in words for the user.
pub data Problem { message: Text }

pub data Row {
  number: Size,  // as a spreadsheet shows it
  cells: List<Text>,
}

// A row may leave off its last cells, which are then empty.
pub fn Row.cell(self, column: Size) -> Str { @cells.get(column) else "" }

pub fn Row.is_blank(self) -> Bool { @cells.all(cell => cell.is_blank()) }

pub fn Row.problem(self, message: Str) -> Problem {
  Problem { message: "row {@number}: {message}" }
}

pub type Sheet {
  text: Text,
  separator: csv.Separator,
  headings: List<Text>,
  pub readonly rows: List<Row>,
}

fn read_rows(text: Str, separator: csv.Separator) -> List<Row> {
  var reader = csv.reader(text, separator), rows = List<Row>()
  while reader.next() {
    rows.push(Row { number: reader.row_number, cells: reader.row })
  }

  rows
}

// People type inch marks, as in TV 50", without quoting the cell.
fn repaired(typed: Str, separator: csv.Separator) -> Text {
  csv.repair(typed, separator, csv.Leniency { quotes: :allow_bare })
}

fn headings_by(separator: csv.Separator, typed: Str) -> List<Text> {
  text = repaired(typed, separator)
  var reader = csv.reader(text, separator)
  has_header = reader.next() catch _ { false }
  if has_header { reader.row.map(loose_key) } else { [] }
}

// Commas in a heading or the lines of a long cell can mislead the guess. So the separator is the
// one that sets a known heading apart from others, if any does.
fn find_separator(typed: Str, known: [Str]) -> csv.Separator {
  guess = csv.guess_separator(typed)
  candidates: List<csv.Separator> = [guess, ',', ';', '\t']
  for separator in candidates {
    headings = headings_by(separator, typed)
    if headings.size > 1 and headings.any(heading => known.has(heading)) { return separator }
  }

  guess
}

// `known` has the names of a column that the file should have.
pub fn Sheet.read(bytes: [u8], known: [Str]) -> Sheet {
  typed = bytes.utf8() else fail Problem { message: "it isn't UTF-8, so save it as CSV UTF-8" }
  separator = find_separator(typed, known)
  text = repaired(typed, separator)
  var rows = read_rows(text, separator) catch e { fail Problem { message: "{e}" } }
  if rows.is_empty() { fail Problem { message: "it's empty" } }

  headings = rows.remove(0).cells.map(loose_key)
  for row in rows {
    // This usually means that a title was split at a comma, and so the columns have slipped.
    if row.cells.size > headings.size { fail row.problem("it has more cells than the header") }
  }

  Sheet { text, separator, headings, rows }
}

// Finds the column that has one of these headings, which are in lower case and without accents.
pub fn Sheet.find_column(self, names: [Str]) -> Size? {
  if @headings.count(heading => names.has(heading)) > 1 {
    fail Problem { message: "more than one column is named {names.join(" or ")}" }
  }

  @headings.find_where(heading => names.has(heading))
}

pub fn Sheet.column(self, names: [Str]) -> Size {
  @find_column(names) else fail Problem { message: "no column is named {names.join(" or ")}" }
}

pub fn Sheet.with_changes(self, changes: [csv.Change]) -> Text {
  // A writer for people would add an apostrophe to some titles, and push them over the limit.
  csv.with_changes(@text, csv.Writer.for_programs(@separator), changes) catch _ {
    panic("the text has been read once, and only its own rows are changed")
  }
}
