// The seller's catalog: the listings that it holds, and the same file with their edits made.
import csv
import unicode
import ./facts { Fact, Fields }
import ./phrases { Phrases }
import ./sheet { Row, Sheet }
import ./trim { Listing, Outcome }

pub type Catalog {
  pub readonly sheet: Sheet,
  title_column: Size,
  category_column: Size?,
  fact_columns: Map<Fact, Size>,
}

pub fn Catalog.read(bytes: [u8]) -> Catalog {
  sheet = Sheet.read(bytes)
  var fact_columns = Map<Fact, Size>()
  for fact in Fact.all {
    if sheet.find_column(fact.names()) is some(column) { fact_columns[fact] = column }
  }

  title_column = sheet.column(["titulo", "title"])
  category_column = sheet.find_column(["categoria", "category"])
  Catalog { sheet, title_column, category_column, fact_columns }
}

pub fn Catalog.has_column(self, fact: Fact) -> Bool { @fact_columns.has(fact) }

fn Catalog.field(self, row: Row, fact: Fact) -> Text {
  column = @fact_columns.get(fact) else return ""
  unicode.trim(row.cell(column))
}

// Returns every brand that some row's field names.
pub fn Catalog.brands(self) -> Phrases {
  var brands = Phrases.empty()
  for row in @sheet.rows { brands.add(@field(row, :brand)) }
  brands
}

pub fn Catalog.listings(self) -> List<Listing> {
  @sheet.rows.map(row => Listing {
    title: row.cell(@title_column),
    category: if @category_column is some(column) { row.cell(column) } else { "" },
    fields: Fields {
      brand: @field(row, :brand),
      size: @field(row, :size),
      color: @field(row, :color),
    },
  })
}

pub fn Catalog.with_edits(self, outcomes: [Outcome]) -> Text {
  require outcomes.size == @sheet.rows.size

  var changes = List<csv.Change>()
  for at, row in @sheet.rows {
    :shortened(change) = outcomes[at] else continue
    changes.push(:set(row.number, @title_column, change.title))
    for removed in change.removed {
      if @fact_columns.get(removed.fact) is some(column) and @field(row, removed.fact).is_empty() {
        changes.push(:set(row.number, column, removed.value))
      }
    }
  }

  @sheet.with_changes(changes)
}
