// The main rules hold for any catalog, and no file makes the program panic or hang.
import csv
import tasks
import ./helpers/catalogs { Item, Layout, LimitLine, Separator, catalog_of, check_catalog }
import ./helpers/shop { arno_shop, catalog_file }
import ./helpers/titles { Part, SmallLimit }

test "every rule holds, whatever the catalog" (
  items: List<Item>,
  layout: Layout,
  limit: SmallLimit,
) {
  check_catalog(items, layout, limit)
}

test "every rule holds, whatever each category's limit" (
  items: List<Item>,
  limit: SmallLimit,
  lines: List<LimitLine>,
) {
  check_catalog(items, Layout {}, limit, lines)
}

fn is_color_before_word(part: Part, parts: [Part]) -> Bool {
  part.column == "cor"
    and parts.find(part) is some(at)
    and parts.get(at + 1) is some(:steel | :male | :female | :fabric | :lidless | :again)
}

test "a lone title is shortened whenever its abbreviated essentials fit" (parts: List<Part>) {
  var distinct = List<Part>()
  for part in parts { distinct.push_unique(part) }

  // Two facts of one kind both stay, and a second "Jarra" may be part of a phrase.
  var essentials = distinct.filter(part => match part.column {
    "padding" => part is :again
    "product" => true
    else => distinct.count(other => other.column == part.column) > 1
      or is_color_before_word(part, distinct)
  })

  // So does a dash before a digit, unless one of its neighbors goes.
  if distinct.find(:dash) is some(at) and distinct.get(at + 1) is some(next) {
    has_neighbors = essentials.has(next) and (at == 0 or essentials.has(distinct[at - 1]))
    if has_neighbors and next.text.bytes[0].is_digit() { essentials.push(:dash) }
  }

  limit = "Jarra".size + essentials.sum(part => 1 + part.short.char_count())
  item = Item { parts: distinct }
  expect arno_shop.trim_file(catalog_of([item]), limit).1[0] is not :left_whole(_)
}

test "any text at all can be a title" (titles: List<Text>, field: Text, limit: SmallLimit) {
  catalog = catalog_file(titles.map(title => arno_shop.row(title, field, field, field)))
  rows = csv.rows(arno_shop.trim_file(catalog, limit).0, ',')[1..]
  for at, title in titles {
    expect rows[at][0] == title
      or (title.char_count() > limit and rows[at][0].char_count() <= limit)
  }
}

test "a damaged catalog is refused or trimmed, and never hangs" (position: u16, new_byte: u8?) {
  item = Item { parts: Part.all, color: :same }
  var input = catalog_of([item]).into_bytes()
  at = Int(position) % input.size
  if new_byte is some(byte) { input[at] = byte } else { input.truncate(at) }
  _ = tasks.isolated(
    limits: tasks.Limits { cpu: :total(5s), memory: 1 << 28 },
    () => arno_shop.trim_file(input, 30).0.size catch _ { 0 },
  )
}

test "no other separator in the seller's own column changes how the file is split" (
  separator: Separator,
  other: Separator,
  counts: [u8; 2],
  is_title_first: Bool,
) {
  own = counts.map(count => "a{Char(other.byte)} ".repeat(Int(count) % 4) + "b")
  var writer = csv.Writer.for_programs(separator.byte)
  for at, title in ["titulo", "Jarra Oferta"] {
    writer.write_row(if is_title_first { [title, own[at]] } else { [own[at], title] })
  }

  catalog = writer.take_text()
  expect arno_shop.trim_file(catalog, 5).0 == catalog.replace(" Oferta", "")
}
