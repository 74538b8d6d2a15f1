// The facts that each category's titles have to keep, and any limit of its own.
import unicode
import ./cuts { Limit }
import ./facts { Fact }
import ./sheet { Row, Sheet }
import ./words { loose_key }

pub type Categories { required: Map<Text, List<Fact>> = Map(), limits: Map<Text, Limit> = Map() }

pub fn Categories.empty() -> Categories { Categories {} }

// A blank cell sets no limit.
fn read_limit(row: Row, column: Size) -> Limit? {
  typed = unicode.trim(row.cell(column))
  if typed.is_empty() { return none }
  if typed.to_int() is some(number) and Limit.of(number) is some(limit) { return limit }
  fail row.problem("the limit has to be a whole number of at least 1, but it's {typed}")
}

// A category that's listed twice requires the facts of both rows, and has the smaller limit.
pub fn Categories.read(bytes: [u8]) -> Categories {
  category_headings = ["categoria", "category"]
  sheet = Sheet.read(bytes, category_headings)
  category_column = sheet.column(category_headings)
  facts_column = sheet.column(["obrigatorios", "required"])
  limit_column = sheet.find_column(["limite", "limit"])

  var required = Map<Text, List<Fact>>(), limits = Map<Text, Limit>()
  for row in sheet.rows {
    if row.is_blank() { continue }
    category = loose_key(row.cell(category_column))
    names = row.cell(facts_column).split_in(ascii_set(",;|/ ")).map(loose_key)
    if category.is_empty() or names.all(name => name.is_empty()) {
      fail row.problem("it needs both a category and its required facts")
    }

    edit facts = required.get_or_insert(category, [])
    for name in names {
      if name is "" | "e" | "produto" | "product" { continue }  // The product is always kept.
      fact = Fact.all.first_where(fact => fact.names().has(name))
        else fail row.problem("{name} isn't marca, produto, tamanho or cor")
      facts.push_unique(fact)
    }

    if limit_column is some(column) and read_limit(row, column) is some(limit) {
      edit smallest = limits.get_or_insert(category, limit)
      smallest = min(smallest, limit)
    }
  }

  Categories { required, limits }
}

pub fn Categories.knows(self, category: Str) -> Bool { @required.has(loose_key(category)) }

// A category that isn't listed, perhaps because it's misspelled, requires everything.
pub fn Categories.requires(self, category: Str, fact: Fact) -> Bool {
  facts = @required.get(loose_key(category)) else return true
  facts.has(fact)
}

// Returns the category's own limit, if it has one.
pub fn Categories.limit(self, category: Str) -> Limit? {
  if @limits.is_empty() { return none }  // This saves working out the key.
  @limits.get(loose_key(category))
}
