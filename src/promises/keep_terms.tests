// Every word of a keep term stays as it was typed.
import server/scenarios
import ./helpers/command { expect_rows }
import ./helpers/shop { Shop, bela_shop }
import ./helpers/terms { Excerpt, Phrase, bare_words, lines_of, title_of }

test "no step takes a word of a keep term" with scenarios {
  _ = expect_rows(
    rows: [
      ("Oferta Perfume Linda Floral;Casa;;;", "Perfume Linda Floral;Casa;;;"),
      ("Faca Aço Inoxidável Polido;Casa;;;", "Faca Aço Inoxidável;Casa;;;"),
      ("Boneco Grande Lanterna Verde;Casa;;;", none),
      ("Cinto Couro Legítimo Polido;Casa;;;", "Cinto Couro Legítimo;Casa;;;"),
      ("Mel Silvestre Legítimo Puro;Casa;;;", "Mel Silvestre Puro;Casa;;;"),
      ("Porta Retrato Porta Joias Polido;Casa;;;", "Porta Retrato Porta Joias;Casa;;;"),
    ],
    limit: 25,
    abbreviations: "termo;abreviacao\naço inoxidável;Inox\n",
    words: """
      termo;acao
      Legítimo;descartar
      Polido;descartar
      Perfume Linda;manter
      Aço Inoxidável;manter
      Lanterna Verde;manter
      Couro Legítimo;manter
      Porta Joias;manter
      """,
  )
}

test "a keep term isn't dropped, abbreviated or removed" {
  title = each(
    "Perfume Linda",
    "Porta Retrato Porta",
    "Faca Aço Inoxidável",
    "Boneco Lanterna Verde",
    "Panela Casa Bela",
    "Jarra 2 Litros",
    "Bolsa Dolce - Vita",
  )
  shop =
    bela_shop.with_terms(keep: "Linda,Porta,Inoxidável,Lanterna Verde,Bela,Litros,Dolce - Vita")
  expect bela_shop.barest(title) != title and shop.barest(title) == title
}

test "what's beside a keep term goes as before" {
  expect bela_shop.with_terms(keep: "Aço").barest("Faca Masculino de Aço Inoxidável - Oferta Azul")
    == "Faca Masc. de Aço Inoxidável"
  expect bela_shop.with_terms(keep: "Slim Calça").barest("Calça Jeans Slim Calça Jeans")
    == "Calça Jeans Slim Calça"
}

test "kept sales talk is still no product, and still ends a color's name" {
  shop = bela_shop.with_terms(keep: "Linda")
  expect shop.trimmed(["Linda Casa Bela"], 1) == ["no product"]
  expect shop.barest("Perfume Azul Linda") == "Perfume Linda"
}

test "variants are compared as if a keep term were abbreviated" {
  shop = bela_shop.with_terms(keep: "Aço Inoxidável")
  expect shop.trimmed(["Faca Aço Inoxidável Azul", "Faca Inox Verde"], 1)
    == ["too long: Faca Aço Inoxidável Azul", "too long: Faca Inox Verde"]
}

test "every word of a keep term stays as it was typed, whatever else is listed" (
  phrases: List<Phrase>,
  kept: Excerpt,
  excerpts: List<Excerpt>,
) {
  title = title_of(phrases)
  term = kept.of(title.words().list())
  others = excerpts
    .map(excerpt => excerpt.of(title.words().list()))
    .filter(other => bare_words(other) != bare_words(term))
  shop = Shop { ..bela_shop, words: lines_of([term], "keep") + lines_of(others, "drop") }
  short = shop.barest(title)
  expect bare_words(term).is_empty() or short.contains(term.trim_chars(ascii_set("-(), ")))
}
