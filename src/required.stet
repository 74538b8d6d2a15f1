// The facts that each category's titles have to keep.
import ./facts { Fact }
import ./sheet { Sheet }
import ./words { loose_key }

pub type RequiredFacts { by_category: Map<Text, List<Fact>> = Map() }

pub fn RequiredFacts.empty() -> RequiredFacts { RequiredFacts {} }

// A category that's listed twice requires the facts of both rows.
pub fn RequiredFacts.read(bytes: [u8]) -> RequiredFacts {
  category_headings = ["categoria", "category"]
  sheet = Sheet.read(bytes, category_headings)
  category_column = sheet.column(category_headings)
  facts_column = sheet.column(["obrigatorios", "required"])

  var by_category = Map<Text, List<Fact>>()
  for row in sheet.rows {
    if row.is_blank() { continue }
    category = loose_key(row.cell(category_column))
    names = row.cell(facts_column).split_in(ascii_set(",;|/ ")).map(loose_key)
    if category.is_empty() or names.all(name => name.is_empty()) {
      fail row.problem("it needs both a category and its required facts")
    }

    edit required = by_category.get_or_insert(category, [])
    for name in names {
      if name is "" | "e" | "produto" | "product" { continue }  // The product is always kept.
      fact = Fact.all.first_where(fact => fact.names().has(name))
        else fail row.problem("{name} isn't marca, produto, tamanho or cor")
      required.push_unique(fact)
    }
  }

  RequiredFacts { by_category }
}

pub fn RequiredFacts.knows(self, category: Str) -> Bool { @by_category.has(loose_key(category)) }

// A category that isn't listed, perhaps because it's misspelled, requires everything.
pub fn RequiredFacts.includes(self, category: Str, fact: Fact) -> Bool {
  required = @by_category.get(loose_key(category)) else return true
  required.has(fact)
}
