import ./required { RequiredFacts }
import ./stock { Stock }
import ./trim { Listing, Outcome, Rules, trim_titles }
import ./word_list { WordList }

// `drop` and `keep` are lists of terms, with commas between them.
fn outcomes(titles: [Str], limit: Int, drop: Str, keep: Str) -> List<Outcome> {
  var list = "term;action\n"
  for (terms, action) in [(drop, "drop"), (keep, "keep")] {
    for term in terms.split(',') {
      if not term.is_empty() { list.add("{term};{action}\n") }
    }
  }

  abbreviations = Abbreviations.read("""
    termo,abreviacao
    aço inoxidável,Inox
    masculino,Masc.
    grande,G
    dois,2
    número dois,N2º
    """)
  rules = Rules {
    limit,
    vocabulary: Vocabulary { abbreviations },
    required: RequiredFacts.read("categoria,obrigatorios\ncasa,produto"),
    stock: Stock.empty(),
    word_list: WordList.read(list),
  }

  fields = Fields { brand: "Casa Bela" }
  trim_titles(titles.map(title => Listing { title, category: "casa", fields }), rules)
}

// Returns each title as it's edited, or else as short as it could safely be.
fn trimmed(titles: [Str], limit: Int = 1, drop: Str = "", keep: Str = "") -> List<Text> {
  outcomes(titles, limit, drop, keep).map(outcome => match outcome {
    :fits => "fits"
    :shortened(change) => copy change.title
    :left_whole(:too_long(shortest)) => copy shortest
    :left_whole(:not_distinct(_)) => "not distinct"
    :left_whole(:no_product) => "no product"
  })
}

fn barest(title: Str, drop: Str = "", keep: Str = "") -> Text { trimmed([title], 1, drop, keep)[0] }

test "a keep term isn't dropped, abbreviated or removed" {
  title = each(
    "Perfume Linda",
    "Porta Retrato Porta",
    "Faca Aço Inoxidável",
    "Boneco Lanterna Verde",
    "Panela Casa Bela",
    "Jarra 2 Litros",
    "Bolsa Dolce - Vita",
  )
  keep = "Linda,Porta,Inoxidável,Lanterna Verde,Bela,Litros,Dolce - Vita"
  expect barest(title) != title and barest(title, keep: keep) == title
}

test "what's beside a keep term goes as before" {
  expect barest("Faca Masculino de Aço Inoxidável - Oferta Azul", keep: "Aço")
    == "Faca Masc. de Aço Inoxidável"
  expect barest("Calça Jeans Slim Calça Jeans", keep: "Slim Calça") == "Calça Jeans Slim Calça"
}

test "kept sales talk is still no product, and still ends a color's name" {
  expect barest("Linda Casa Bela", keep: "Linda") == "no product"
  expect barest("Perfume Azul Linda", keep: "Linda") == "Perfume Linda"
}

test "variants are compared as if a keep term were abbreviated" {
  expect trimmed(["Faca Aço Inoxidável Azul", "Faca Inox Verde"], keep: "Aço Inoxidável")
    == ["Faca Aço Inoxidável Azul", "Faca Inox Verde"]
}

test "keeping half of a term doesn't make the rest a number before a unit" {
  expect barest("Pote Número Dois Oferta G", keep: "Número") == "Pote Número Dois G"
}

test "terms go after abbreviations and before facts, and only as far as needed" {
  title = "Tênis Leve Masculino Fino Azul Oferta"
  expect trimmed([title], 26, "Fino,Leve") == ["Tênis Leve Masc. Fino Azul"]
  expect trimmed([title], 25, "Fino,Leve") == ["Tênis Leve Masc. Azul"]
  expect trimmed([title], 20, "Fino,Leve") == ["Tênis Masc. Azul"]
  expect trimmed([title], 15, "Fino,Masculino") == ["Tênis Leve Azul"]
  expect trimmed(["Tênis Masculino Fino Azul Petróleo"], 16, "Fino") == ["Tênis Masc. Fino"]
}

test "each term's mentions go from the title's end" {
  expect trimmed(["Mesa Lisa Base Lisa Redonda"], 25, "Lisa") == ["Mesa Lisa Base Redonda"]
}

test "a mention may be some of a piece, or several pieces" {
  expect barest("Forno Digital Sem Óleo Leve 220V", "Digital,Leve") == "Forno Sem Óleo 220V"
  expect barest("Forno Digital Sem Óleo", "Digital", keep: "Sem Óleo") == "Forno Sem Óleo"
  expect barest("Arroz Fardo 2x 5kg", "Fardo") == "Arroz 2x 5kg"
  expect barest("Maiô Moda Praia Oferta Liso", "Moda Praia Oferta") == "Maiô Liso"
}

test "a piece is still abbreviated all at once" {
  title = "Faca Masculino para Aço Inoxidável Lisa"
  expect trimmed([title], 38, "Masculino") == trimmed([title], 38)
}

test "punctuation and brackets go with a term" {
  inside = each("(Lacrado)", "[ Lacrado ]", "- Lacrado -", "Lacrado,", "- ( Oferta, Lacrado )")
  expect barest("Jogo {inside} Uno", "Lacrado") == "Jogo Uno"
  expect barest("Forno Leve (Sem Óleo )", "Sem Óleo") == "Forno Leve"
}

test "a drop term is still product for repetitions, colors and variants" {
  expect barest("Suporte TV Suporte para Monitor", "para Monitor") == "Suporte TV Suporte"
  expect barest("Fone Azul Lacrado", "Lacrado") == "Fone Azul"
  expect trimmed(["Fone Leve Fino Azul", "Fone Fino Leve Verde"], drop: "Leve,Fino")
    == ["Fone Azul", "Fone Verde"]
}

test "the last mention between a number and another word's unit stays" {
  expect barest("Bota Tam 42 Leve Lisa G", "Leve,Lisa", keep: "42") == "Bota Tam 42 Lisa G"
  expect barest("Bota Tam 42 Leve Lisa G", "Lisa,Leve", keep: "42") == "Bota Tam 42 Leve G"
  expect barest("Bota A15 - Oferta ( Leve ) Grande", "Leve") == "Bota A15 ( Leve ) G"
  expect barest("Pote Dois Leve G", "Leve") == "Pote 2 Leve G"
  expect barest("Dois - A15 Leve Dois Litros", "Leve") == "2 A15 Leve Litros"
  expect barest("Bota A15 Leve Lisa G", "Leve") == "Bota A15 Lisa G"
}

test "a mention stays if that keeps two titles apart" {
  expect trimmed(["Bota Leve Lisa", "Bota Lisa Leve"], 9, "Leve,Lisa") == ["Bota Lisa", "Bota Leve"]
}

test "a mention stays if a sibling lacks any of its words" {
  expect trimmed(
    ["Tênis Masculino Leve", "Leve Tênis", "Tênis Feminino Leve"],
    drop: "Masculino,Feminino,Leve",
  ) == ["Tênis Masc.", "Leve Tênis", "Tênis Feminino"]
  expect trimmed(["Maiô Moda Praia", "Maiô Praia"], drop: "Moda Praia,Praia")
    == ["Maiô Moda Praia", "Maiô"]
}

test "a sibling counts even if it fits, has other facts or is worded another way" {
  expect trimmed(["Faca Aço Inoxidável Lacrada", "INOX Faca Inox Azul"], 19, "Lacrada", "Aço")
    == ["Faca Aço Inoxidável Lacrada", "fits"]
  expect trimmed(["Tênis Masculino", "Tênis Masc."], drop: "Masculino,Masc.") == ["Tênis", "Tênis"]
}

test "a mention that has to stay makes a row no sibling" {
  expect trimmed(["Bota Leve A15 Lisa G", "Bota A15 G"], drop: "Leve,Lisa")
    == ["Bota A15 Lisa G", "Bota A15 G"]
}

test "listed sales talk goes as it always does" {
  expect trimmed(["Copo Oferta", "Copo Azul"], 10, "Oferta") == ["Copo", "fits"]
}
