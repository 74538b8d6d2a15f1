// A fact stays if it's what tells a listing from one of its variants.
import server/scenarios
import ./helpers/catalogs { Item, catalog_of }
import ./helpers/command { expect_rows }
import ./helpers/shop { arno_shop, mixed_shop }
import ./helpers/titles { Part, SmallLimit }

test "each variant of a product keeps what tells it from the others" {
  expect mixed_shop.trimmed(["Jarra Arno 2L Azul", "Jarra Arno 2L Verde"], 16)
    == ["Jarra Arno Azul [2L]", "Jarra Arno Verde [2L]"]
  expect mixed_shop.trimmed(["Jarra Arno Azul", "Jarra Oster Azul"], 11)
    == ["Jarra Arno [Azul]", "Jarra Oster [Azul]"]
  expect mixed_shop.trimmed(["Jarra Azul", "Jarra Verde"], 9)
    == ["too long: Jarra Azul", "too long: Jarra Verde"]
}

test "a variant counts even if it fits, or is worded another way" {
  expect mixed_shop.trimmed(["Motor Portão Vermelho", "Portão Mot. Azul"], 16)
    == ["too long: Mot. Portão Vermelho", "fits"]
  expect mixed_shop.trimmed(["Pote de Vidro Vidro Vermelho", "Pote de Vidro Azul"], 20)
    == ["too long: Pote de Vidro Vidro Vermelho", "fits"]
}

test "another product, or the same one listed twice, isn't a variant" {
  expect mixed_shop.trimmed(["Jarra Azul", "Caneca Verde"], 9) == ["Jarra [Azul]", "Caneca [Verde]"]
  expect mixed_shop.trimmed(["Jarra Azul", "Jarra Azul"], 9) == ["Jarra [Azul]", "Jarra [Azul]"]
}

test "a row with one more product word is a variant too" with scenarios {
  _ = expect_rows(
    rows: [
      ("Camiseta Básica Lisa GG;Casa;;;", none),
      ("Camiseta Básica Lisa M;Casa;;;", none),
      ("Regata Cavada Vermelha;Casa;;;", none),
      ("Regata Cavada Azul Naval;Casa;;;", none),
      ("Jarra Térmica Amarela;Casa;;;", "Jarra Térmica;Casa;;;Amarela"),
      ("Jarra Térmica Lisa Amarela;Casa;;;", "Jarra Térmica Lisa;Casa;;;Amarela"),
      ("Bolsa Sacola Vermelha;Casa;;;", "Bolsa Sacola;Casa;;;Vermelha"),
      ("Bolsa Sacola Lona Crua;Casa;;;", none),
    ],
    limit: 20,
  )
}

// Each fact is missing or has one of two values, so that variants often differ in only one.
data Variant { choices: [Bool?; 3], has_sales_talk: Bool }

fn Variant.facts(self) -> List<Part?> {
  values: [[Part; 2]; 3] = [[:arno, :oster], [:liters, :light], [:blue, :black]]
  List.filled_by(3, at => @choices[at].map(is_first => values[at][if is_first { 0 } else { 1 }]))
}

fn Variant.item(self) -> Item {
  var parts = [Part.steel] + @facts().filter_map(part => part)
  if @has_sales_talk { parts.push(:free) }
  Item { parts }
}

test "an edit never removes all that tells two variants apart" (
  variants: List<Variant>,
  limit: SmallLimit,
) {
  outcomes = arno_shop.trim_file(catalog_of(variants.map(variant => variant.item())), limit).1
  for at, variant in variants {
    :shortened(change) = outcomes[at] else continue
    for other in variants {
      var differences = List<Part?>()
      for kind, fact in variant.facts() {
        if fact != other.facts()[kind] { differences.push(fact) }
      }

      // A fact that only the other has is a difference that no edit can remove.
      expect differences.is_empty()
        or differences.any(fact => fact is not some(_) or fact?.is_in(change.title) == true)
    }
  }
}

// A bare "M" is a size that the program doesn't recognize, and so is one more word of the product.
const optional_words: List<Str> = ["Lisa", "M", "Forte"]

data Relative { variant: Variant, has_words: [Bool; 3], is_reversed: Bool }

fn Relative.words(self) -> List<Text> {
  var words: List<Text> = ["Jarra"]
  for at, word in optional_words {
    if @has_words[at] { words.push(word) }
  }

  if @is_reversed { words.reversed() } else { words }
}

fn Relative.title(self, gone: [Bool] = [false; 3]) -> Text {
  var words = @words()
  for at, fact in @variant.facts() {
    if fact is some(part) and not gone[at] { words.push(part.short) }
  }

  words.join(" ")
}

// The other is a variant of this row, and differs from it only in facts that are `gone`.
fn Relative.is_mistaken_for(self, other: Relative, gone: [Bool]) -> Bool {
  @words().all(word => other.words().has(word))
    and other.words().size <= @words().size + 1
    and @variant.choices != other.variant.choices
    and [0, 1, 2].all(at => gone[at] or @variant.choices[at] == other.variant.choices[at])
}

test "a row may lose just the facts that tell it from none of its variants" (rows: List<Relative>) {
  lines = rows.map(row => "{row.title()};nothing;\n").join("")
  outcomes =
    arno_shop.trim_file("titulo;categoria;marca\n{lines};nothing;Arno\n;nothing;Oster", 1).1
  for at, row in rows {
    var safe_titles = List<Text>()
    for bits in 0..8 {
      gone = List.filled_by(3, kind => {
        (bits >> kind) % 2 == 1 and row.variant.choices[kind] is not none
      })

      if not rows.any(other => row.is_mistaken_for(other, gone)) {
        safe_titles.push(row.title(gone))
      }
    }

    :left_whole(:too_long(shortest)) = outcomes[at] else panic("no title fits in one character")
    expect safe_titles.has(shortest)
    expect safe_titles.all(title => title.char_count() >= shortest.char_count())
  }
}
