// The seller's catalog: the listings that it holds, and the same file with their edits made.
import csv
import ./sheet { Sheet }
import ./trim { Listing, Outcome }

pub type Catalog { pub readonly sheet: Sheet, title_column: Size }

pub fn Catalog.read(bytes: [u8]) -> Catalog {
  sheet = Sheet.read(bytes)
  Catalog { title_column: sheet.column(["titulo", "title"]), sheet }
}

pub fn Catalog.listings(self) -> List<Listing> {
  @sheet.rows.map(row => Listing { title: row.cell(@title_column) })
}

pub fn Catalog.with_edits(self, outcomes: [Outcome]) -> Text {
  require outcomes.size == @sheet.rows.size

  var changes = List<csv.Change>()
  for at, row in @sheet.rows {
    :shortened(change) = outcomes[at] else continue
    changes.push(:set(row.number, @title_column, change.title))
  }

  @sheet.with_changes(changes)
}
