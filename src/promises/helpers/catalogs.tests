// Draws whole catalog files, and checks the main rules on what the program makes of them.
import csv
import ./shop { Category, Shop, arno_shop }
import ./titles { Part, SmallLimit }

// What an attribute field holds, for each of the three columns.
pub table Field | brand: Str | size: Str    | color: Str {
  empty         | ""         | ""           | ""
  blank         | " "        | "\t"         | "\u{a0}"
  same          | "Arno"     | "1,5 Litros" | "Preta"
  respelled     | " ARNO"    | "1,5litros"  | "preto"
  other         | "Mondial"  | "2 kg"       | "Verde"
}

pub fn Field.says(self, part: Part) -> Bool {
  self is :same | :respelled and part is :arno | :liters | :black
}

pub data Item {
  parts: List<Part>,
  category: Category = :nothing,
  brand: Field = :empty,
  size: Field = :empty,
  color: Field = :empty,
  own_cell: Text = "",  // what the seller keeps in a column of their own
  follows_blank_line: Bool = false,
}

fn Item.title(self) -> Text { "Jarra" + @parts.map(part => " {part.text}").join("") }

// The cells by their headings. The seller's own headings are easily taken for a fact's.
fn Item.cells(self) -> Map<Text, Text> {
  Map.of_pairs([
    ("cor interna", @own_cell),
    ("titulo", @title()),
    ("categoria", @category.name),
    ("marca", @brand.brand),
    ("tamanho", @size.size),
    ("cor", @color.color),
    ("tamanho da caixa", ""),
  ])
}

fn Item.field(self, column: Str) -> Field {
  match column {
    "marca" => @brand
    "tamanho" => @size
    else => @color
  }
}

// The title is some of the item's parts, each whole and in order, so no number has lost its unit.
fn Item.can_become(self, title: Str) -> Bool {
  var rest: Text = "{title} "
  for part in [Part.again] + @parts {
    rest = rest.strip_prefix("{part.text} ") else rest.strip_prefix("{part.short} ") else rest
  }

  rest.is_empty()
}

pub table Separator | byte: csv.Separator {
  comma             | ','
  semicolon         | ';'
  tab               | '\t'
}

pub data Layout { separator: Separator = :comma, rotation: u8 = 0, lacks_size_column: Bool = false }

fn Layout.headings(self) -> List<Text> {
  all = Item { parts: [] }.cells().keys()
  first = Int(@rotation) % all.size
  (all[first..] + all[..first]).filter(heading => heading != "tamanho" or not @lacks_size_column)
}

fn Layout.row(self, cells: Map<Text, Text>) -> List<Text> {
  @headings().map(heading => cells.get(heading) else "")
}

fn Layout.line(self, row: [Text]) -> Text {
  var writer = csv.Writer.for_programs(@separator.byte)
  writer.write_row(row)
  writer.take_text()
}

pub fn catalog_of(items: [Item], layout: Layout = Layout {}) -> Text {
  var text = layout.line(layout.headings())
  for item in items {
    if item.follows_blank_line { text.add("\r\n") }
    text.add(layout.line(layout.row(item.cells())))
  }

  for category in Category.all {
    for brand in ["Arno", "Oster"] {
      cells = Map<Text, Text>.of_pairs([("categoria", category.name), ("marca", brand)])
      text.add(layout.line(layout.row(cells)))
    }
  }

  text
}

// The required facts may give a category's limit in any number of lines.
pub data LimitLine { category: Category, limit: SmallLimit }

// Checks the edited title, and returns the cells that should go with it.
fn checked_cells(item: Item, title: Str, layout: Layout, limit: Int) -> Map<Text, Text> {
  expect title.char_count() <= limit and title.starts_with("Jarra") and item.can_become(title)

  var cells = item.cells(), removed = Map<Text, Part>()
  cells["titulo"] = title
  for part in item.parts {
    if part.column == "padding" or part.is_in(title) { continue }
    expect part.column != "product" and not item.category.required.contains(part.column)
    expect removed.get_or_insert(part.column, part) == part  // A field has room for only one.
    if not layout.headings().has(part.column) { continue }

    field = item.field(part.column)
    if field is :empty | :blank { cells[part.column] = part.text } else { expect field.says(part) }
  }

  cells
}

pub fn check_catalog(items: [Item], layout: Layout, default_limit: Int, lines: [LimitLine] = []) {
  categories = lines.map(line => "{line.category.name};produto;{line.limit}\n").join("")
  (text, outcomes) =
    Shop { ..arno_shop, categories }.trim_file(catalog_of(items, layout), default_limit)
  var rows = csv.rows(text, layout.separator.byte)
  headings = rows.remove(0)
  expect headings == layout.headings() and rows.size == items.size + 2 * Category.all.size

  column = headings.find("titulo") else panic("it has titles")
  for at, item in items {
    title = rows[at][column]
    own_limits = lines.filter(line => line.category == item.category).map(line => Int(line.limit))
    limit = own_limits.min() else default_limit
    expect (outcomes[at] is :fits) == (item.title().char_count() <= limit)
    is_edited = outcomes[at] is :shortened(_)
    cells = if is_edited { checked_cells(item, title, layout, limit) } else { item.cells() }
    expect rows[at] == layout.row(cells)

    for other in 0..at {
      if items[other].title() != item.title() { expect rows[other][column] != title }
    }
  }
}
