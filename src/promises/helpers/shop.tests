// Runs the trimmer for a test, without the command around it.
import csv
import ../../abbreviations { Abbreviations }
import ../../catalog { Catalog }
import ../../categories { Categories }
import ../../edits { Outcome }
import ../../facts { Fields }
import ../../listings { Listing, Rules }
import ../../spans { Vocabulary }
import ../../trim { trim_titles }
import ../../word_list { WordList }

// Every shop has these categories.
pub table Category | required: Str {
  nothing          | "produto"
  sized            | "tamanho"
  branded          | "marca"
  colored          | "cor"
  both             | "marca cor"
}

// All that a seller gives the program, apart from the titles.
pub data Shop {
  abbreviations: Text = "",  // lines of term;abbreviation
  categories: Text = "",     // further lines of category;required;limit
  words: Text = "",          // lines of term;action;category
  own_brand: Text = "",      // each row's brand field, unless the test gives another
  brands: List<Text> = [],   // those that it has in every category, though no field names them
}

// This one is for most tests of a single title.
pub const arno_shop = Shop {
  abbreviations: "aço inoxidável;Inox\nmasculino;Masc.\nmasculina;Masc.\nlitros;L\nsola branca;SB",
  own_brand: "Arno",
}

// This one is for the word list. Some of its abbreviations could be taken for a number or a unit.
pub const bela_shop = Shop {
  abbreviations: "aço inoxidável;Inox\nmasculino;Masc.\ngrande;G\ndois;2\nnúmero dois;N2º",
  own_brand: "Casa Bela",
}

// This one has several brands and fills no field, so a brand can leave a title or tell rows apart.
pub const mixed_shop = Shop {
  abbreviations: "controle;Cont.\ncontínuo;Cont.\nmotor;Mot.",
  categories: "roupas;cor tamanho",
  brands: ["Arno", "Oster", "Coral", "Dr. Oetker"],
}

// `drop` and `keep` are lists of terms, with commas between them.
pub fn Shop.with_terms(self, drop: Str = "", keep: Str = "") -> Shop {
  var words = ""
  for (terms, action) in [(drop, "drop"), (keep, "keep")] {
    for term in terms.split(',') {
      if not term.is_empty() { words.add("{term};{action}\n") }
    }
  }

  Shop { ..self, words }
}

fn Shop.rules(self, catalog: Catalog, limit: Int) -> Rules {
  var brands = catalog.brands(), stock = catalog.stock()
  for brand in @brands {
    brands.add(brand)
    for listing in catalog.listings() { stock.add(listing.category, brand) }
  }

  abbreviations = Abbreviations.read("term;abbreviation\n{@abbreviations}")
  usual = Category.all.map(category => "{category.name};{category.required}\n").join("")
  Rules {
    limit,
    vocabulary: Vocabulary { abbreviations, brands },
    categories: Categories.read("category;required;limit\n{usual}{@categories}"),
    stock,
    word_list: WordList.read("term;action;category\n{@words}"),
  }
}

// Returns the new catalog, and each row's outcome.
pub fn Shop.trim_file(self, bytes: [u8], limit: Int) -> (Text, List<Outcome>) {
  catalog = Catalog.read(bytes)
  outcomes = trim_titles(catalog.listings(), @rules(catalog, limit))
  (catalog.with_edits(outcomes), outcomes)
}

pub fn catalog_file(rows: [Listing]) -> Text {
  var writer = csv.Writer.for_programs(',')
  writer.write_row(["titulo", "categoria", "marca", "tamanho", "cor"])
  for row in rows {
    writer.write_row([row.title, row.category, row.fields.brand, row.fields.size, row.fields.color])
  }

  writer.take_text()
}

pub fn Shop.trim(self, rows: [Listing], limit: Int) -> List<Outcome> {
  @trim_file(catalog_file(rows), limit).1
}

pub fn Shop.row(
  self,
  title: Str,
  size_field: Str = "",
  color_field: Str = "",
  brand_field: Str? = none,
  category: Str = "nothing",
) -> Listing {
  brand = brand_field else @own_brand[..]
  Listing { title, category, fields: Fields { brand, size: size_field, color: color_field } }
}

// Gives an edited title with each fact that it lost in square brackets, or else why there's no
// edit.
fn described(outcome: Outcome) -> Text {
  match outcome {
    :fits => "fits"
    :shortened(change) => change.title + change.removed.map(each => " [{each.value}]").join("")
    :left_whole(:no_product) => "no product"
    :left_whole(:too_long(shortest)) => "too long: {shortest}"
    :left_whole(:not_distinct(candidate)) => "not distinct: {candidate}"
  }
}

pub fn Shop.trimmed_rows(self, rows: [Listing], limit: Int) -> List<Text> {
  @trim(rows, limit).map(described)
}

pub fn Shop.trimmed(self, titles: [Str], limit: Int, category: Str = "nothing") -> List<Text> {
  @trimmed_rows(titles.map(title => @row(title, category: category)), limit)
}

// The title as it's edited, or else as short as it could safely be.
pub fn best_title(row: Listing, outcome: Outcome) -> Text {
  match outcome {
    :fits => row.title
    :shortened(change) => change.title
    :left_whole(:too_long(shortest)) => shortest
    :left_whole(_) => panic("it names a product, and is like no other title")
  }
}

// Returns each title with all taken out of it that the program is willing to take.
pub fn Shop.barest_rows(self, rows: [Listing]) -> List<Text> {
  outcomes = @trim(rows, limit: 1)
  List.filled_by(rows.size, at => best_title(rows[at], outcomes[at]))
}

// The same for one title. The catalog's only other row has no title, and may have a brand.
pub fn Shop.barest(
  self,
  title: Str,
  size_field: Str = "",
  color_field: Str = "",
  brand_field: Str? = none,
  other_brand: Str = "",
  category: Str = "nothing",
) -> Text {
  row = @row(title, size_field, color_field, brand_field, category)
  @barest_rows([row, @row("", brand_field: other_brand, category: category)])[0]
}
