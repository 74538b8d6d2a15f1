// The seller's catalog: the listings that it holds, and the same file with their edits made.
import csv
import unicode
import ./facts { Fact, Fields }
import ./phrases { Phrases }
import ./sheet { Row, Sheet }
import ./trim { Listing, Outcome }

pub type Catalog { pub readonly sheet: Sheet, title_column: Size, fact_columns: Map<Fact, Size> }

pub fn Catalog.read(bytes: [u8]) -> Catalog {
  sheet = Sheet.read(bytes)
  var fact_columns = Map<Fact, Size>()
  for fact in Fact.all {
    if sheet.find_column(fact.names()) is some(column) { fact_columns[fact] = column }
  }

  Catalog { title_column: sheet.column(["titulo", "title"]), fact_columns, sheet }
}

fn Catalog.field(self, row: Row, fact: Fact) -> Text {
  column = @fact_columns.get(fact) else return ""
  unicode.trim(row.cell(column))
}

// Returns every brand that some row's field names.
pub fn Catalog.brands(self) -> Phrases {
  var brands = Phrases.empty()
  for row in @sheet.rows { brands.add(@field(row, :brand)) }
  brands
}

pub fn Catalog.listings(self) -> List<Listing> {
  @sheet.rows.map(row => Listing {
    title: row.cell(@title_column),
    fields: Fields {
      brand: @field(row, :brand),
      size: @field(row, :size),
      color: @field(row, :color),
    },
  })
}

pub fn Catalog.with_edits(self, outcomes: [Outcome]) -> Text {
  require outcomes.size == @sheet.rows.size

  var changes = List<csv.Change>()
  for at, row in @sheet.rows {
    :shortened(change) = outcomes[at] else continue
    changes.push(:set(row.number, @title_column, change.title))
  }

  @sheet.with_changes(changes)
}
