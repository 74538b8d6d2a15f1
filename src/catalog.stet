// The seller's catalog: the listings that it holds, and the same file with their edits made.
import csv
import unicode
import ./edits { Edit, Outcome }
import ./facts { Fact, Fields }
import ./listings { Listing }
import ./phrases { Phrases }
import ./sheet { Row, Sheet }
import ./stock { Stock }

pub type Catalog {
  pub readonly sheet: Sheet,
  title_column: Size,
  category_column: Size?,
  fact_columns: Map<Fact, Size>,
}

pub fn Catalog.read(bytes: [u8]) -> Catalog {
  title_headings = ["titulo", "title"]
  sheet = Sheet.read(bytes, title_headings)
  var fact_columns = Map<Fact, Size>()
  for fact in Fact.all {
    if sheet.find_column(fact.names()) is some(column) { fact_columns[fact] = column }
  }

  title_column = sheet.column(title_headings)
  category_column = sheet.find_column(["categoria", "category"])
  Catalog { sheet, title_column, category_column, fact_columns }
}

pub fn Catalog.has_column(self, fact: Fact) -> Bool { @fact_columns.has(fact) }

fn Catalog.field(self, row: Row, fact: Fact) -> Text {
  column = @fact_columns.get(fact) else return ""
  unicode.trim(row.cell(column))
}

fn Catalog.category(self, row: Row) -> Str {
  if @category_column is some(column) { row.cell(column) } else { "" }
}

// Returns every brand that some row's field names.
pub fn Catalog.brands(self) -> Phrases {
  var brands = Phrases.empty()
  for row in @sheet.rows { brands.add(@field(row, :brand)) }
  brands
}

pub fn Catalog.stock(self) -> Stock {
  var stock = Stock.empty()
  for row in @sheet.rows { stock.add(@category(row), @field(row, :brand)) }
  stock
}

pub fn Catalog.listings(self) -> List<Listing> {
  claim result.size == @sheet.rows.size
  claim every at, row in @sheet.rows { result[at].title == row.cell(@title_column) }
  claim every at, row in @sheet.rows {
    every fact: Fact { result[at].fields.get(fact) == @field(row, fact) }
  }

  @sheet.rows.map(row => Listing {
    title: row.cell(@title_column),
    category: @category(row),
    fields: Fields {
      brand: @field(row, :brand),
      size: @field(row, :size),
      color: @field(row, :color),
    },
  })
}

// An edit changes its row's title, and fills each removed fact's field if there's only space in it.
spec fn Catalog.is_asked_for(self, change: csv.Change, row: Row, edited: Edit) -> Bool {
  change == :set(row.number, @title_column, edited.title) or any removed in edited.removed {
    @fact_columns.get(removed.fact) is some(column)
      and unicode.trim(row.cell(column)).is_empty()
      and change == :set(row.number, column, removed.value)
  }
}

fn Catalog.row_changes(self, row: Row, edited: Edit) -> List<csv.Change> {
  claim every change: csv.Change { result.has(change) == @is_asked_for(change, row, edited) }

  var changes: List<csv.Change> = [:set(row.number, @title_column, edited.title)]
  for removed in edited.removed {
    if @fact_columns.get(removed.fact) is some(column) and @field(row, removed.fact).is_empty() {
      changes.push(:set(row.number, column, removed.value))
    }
  }

  changes
}

fn Catalog.changes(self, outcomes: [Outcome]) -> List<csv.Change> {
  require outcomes.size == @sheet.rows.size

  // Every edit is saved with its removed facts, and no other cell is touched.
  claim every change: csv.Change {
    result.has(change) == any at, row in @sheet.rows {
      outcomes[at] is :shortened(edited) and @is_asked_for(change, row, edited)
    }
  }

  var changes = List<csv.Change>()
  for at, row in @sheet.rows {
    if outcomes[at] is :shortened(edited) { changes.append(@row_changes(row, edited)) }
  }

  changes
}

pub fn Catalog.with_edits(self, outcomes: [Outcome]) -> Text {
  @sheet.with_changes(@changes(outcomes))
}
