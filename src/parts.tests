import ./required { RequiredFacts }
import ./stock { Stock }
import ./trim { Listing, Outcome, Rules, trim_titles }
import ./word_list { WordList }

// `drop` and `keep` are lists of terms, with commas between them.
fn outcomes(titles: [Str], limit: Int, drop: Str, keep: Str) -> List<Outcome> {
  var list = "term;action\n"
  for (terms, action) in [(drop, "drop"), (keep, "keep")] {
    for term in terms.split(',') {
      if not term.is_empty() { list.add("{term};{action}\n") }
    }
  }

  abbreviations = Abbreviations.read("""
    termo,abreviacao
    aço inoxidável,Inox
    masculino,Masc.
    grande,G
    dois,2
    número dois,N2º
    """)
  rules = Rules {
    limit,
    vocabulary: Vocabulary { abbreviations },
    required: RequiredFacts.read("categoria,obrigatorios\ncasa,produto"),
    stock: Stock.empty(),
    word_list: WordList.read(list),
  }

  fields = Fields { brand: "Casa Bela" }
  trim_titles(titles.map(title => Listing { title, category: "casa", fields }), rules)
}

// Returns each title as it's edited, or else as short as it could safely be.
fn trimmed(titles: [Str], limit: Int = 1, drop: Str = "", keep: Str = "") -> List<Text> {
  outcomes(titles, limit, drop, keep).map(outcome => match outcome {
    :fits => "fits"
    :shortened(change) => copy change.title
    :left_whole(:too_long(shortest)) => copy shortest
    :left_whole(:not_distinct(_)) => "not distinct"
    :left_whole(:no_product) => "no product"
  })
}

fn barest(title: Str, drop: Str = "", keep: Str = "") -> Text { trimmed([title], 1, drop, keep)[0] }

test "a keep term isn't dropped, abbreviated or removed" {
  title = each(
    "Perfume Linda",
    "Porta Retrato Porta",
    "Faca Aço Inoxidável",
    "Boneco Lanterna Verde",
    "Panela Casa Bela",
    "Jarra 2 Litros",
    "Bolsa Dolce - Vita",
  )
  keep = "Linda,Porta,Inoxidável,Lanterna Verde,Bela,Litros,Dolce - Vita"
  expect barest(title) != title and barest(title, keep: keep) == title
}

test "what's beside a keep term goes as before" {
  expect barest("Faca Masculino de Aço Inoxidável - Oferta Azul", keep: "Aço")
    == "Faca Masc. de Aço Inoxidável"
  expect barest("Calça Jeans Slim Calça Jeans", keep: "Slim Calça") == "Calça Jeans Slim Calça"
}

test "kept sales talk is still no product, and still ends a color's name" {
  expect barest("Linda Casa Bela", keep: "Linda") == "no product"
  expect barest("Perfume Azul Linda", keep: "Linda") == "Perfume Linda"
}

test "variants are compared as if a keep term were abbreviated" {
  expect trimmed(["Faca Aço Inoxidável Azul", "Faca Inox Verde"], keep: "Aço Inoxidável")
    == ["Faca Aço Inoxidável Azul", "Faca Inox Verde"]
}

test "keeping half of a term doesn't make the rest a number before a unit" {
  expect barest("Pote Número Dois Oferta G", keep: "Número") == "Pote Número Dois G"
}
