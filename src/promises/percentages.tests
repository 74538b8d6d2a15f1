// Sales talk or a drop term never leaves its percentage behind, and nor does sales talk its hours.
import server/scenarios
import ./helpers/command { expect_rows }
import ./helpers/shop { Shop, best_title }

test "a drop term doesn't leave its percentage behind" with scenarios {
  said = expect_rows(
    rows: [
      ("Camisa Polo Masculina Manga Curta Piquet 100% Original Algodão;Roupas;;;", none),
      (
        "Perfume Lacrado Importado Masculino Amadeirado Intenso Original 100%;Perfumes;;;",
        "Perfume Importado Masculino Amadeirado Intenso Original 100%;Perfumes;;;",
      ),
      (
        "Carregador Turbo Parede Bivolt Cabo Trançado 100% Original Reforçado;Celulares;;;",
        "Carregador Turbo Parede Bivolt Cabo Trançado Reforçado;Celulares;;;",
      ),
    ],
    required: "categoria;obrigatorios\nRoupas;produto\nPerfumes;produto\nCelulares;produto\n",
    words: "termo;acao;categoria\nOriginal;descartar;\nLacrado;descartar;\n100% Original;descartar;Celulares\n",
  )
  expect said.contains("0 already fit, 2 shortened, 1 left whole")
}

test "a drop term stays before 20% Off, and a keep term holds a repetition after a percentage"
    with scenarios {
  said = expect_rows(
    rows: [
      ("Fone Gamer Dobrável Lacrado 20% Off;Casa;;;", none),
      ("Mouse Gamer Leve Lacrado - 20% Off;Casa;;;", "Mouse Gamer Leve Lacrado;Casa;;;"),
      ("Suco de Uva 100% Suco Natural;Casa;;;", none),
    ],
    limit: 25,
    words: "termo;acao\nLacrado;descartar\n100% Suco;manter\n",
  )
  expect said.contains("too long: Fone Gamer Dobrável Lacrado (27)")
}

test "sales talk doesn't leave its percentage or its hours behind" with scenarios {
  said = expect_rows(rows: [
    ("Camiseta Básica Masculina Gola Redonda Malha Algodão Desconto 10%;Geral;;;", none),
    ("Desodorante Antitranspirante Aerosol Masculino Entrega Rápida 24h;Geral;;;", none),
    ("Bermuda Esportiva Masculina Tecido Leve Poliéster 20% Desconto;Geral;;;", none),
    ("Blusa Feminina Manga Longa Gola Canoa Malha Viscose Desconto: 30%;Geral;;;", none),
    (
      "Barra de Chocolate Meio Amargo Artesanal 80g Cacau Desconto 30%;Geral;;;",
      "Barra de Chocolate Meio Amargo Artesanal Cacau Desconto 30%;Geral;;80g;",
    ),
  ])
  expect said.contains("0 already fit, 1 shortened, 4 left whole")
}

test "sales talk still goes from beside a number that isn't its own" with scenarios {
  said = expect_rows(rows: [
    (
      "Barra de Chocolate Meio Amargo Artesanal Orgânico Cacau 70% - Oferta;Geral;;;",
      "Barra de Chocolate Meio Amargo Artesanal Orgânico Cacau 70%;Geral;;;",
    ),
    (
      "Desodorante Antitranspirante Aerosol Masculino Proteção 48h Oferta;Geral;;;",
      "Desodorante Antitranspirante Aerosol Masculino Proteção 48h;Geral;;;",
    ),
    (
      "Camiseta Básica Masculina Gola Redonda Malha Fria Algodão Promoção 20% Off;Geral;;;",
      "Camiseta Básica Masculina Gola Redonda Malha Fria Algodão;Geral;;;",
    ),
    (
      "Mochila Executiva Notebook Impermeável Antifurto Reforçada Envio em 24h;Geral;;;",
      "Mochila Executiva Notebook Impermeável Antifurto Reforçada;Geral;;;",
    ),
  ])
  expect said.contains("0 already fit, 4 shortened, 0 left whole")
}

// Returns what the title becomes under each limit that it's over, with the barest first. A step
// that does harm could be hidden by a later one.
fn every_cut(title: Str, drop_terms: [Str] = []) -> List<Text> {
  shop = Shop { words: drop_terms.map(term => "{term};drop\n").join("") }
  listing = shop.row(title)
  var cuts = List<Text>(), limit = title.char_count() - 1
  loop {
    outcome = shop.trim([listing], limit)[0]
    cuts.insert(0, best_title(listing, outcome))
    if outcome is not :shortened(_) { return cuts }
    limit = cuts[0].char_count() - 1
  }
}

table Percentage | text: Str {
  whole          | "100%"
  decimal        | "99,9%"
  spaced         | "30 %"
  signed         | "-20%"
  range          | "10-15%"
}

// What may come between a word and its number.
table Gap      | text: Str | is_parting: Bool {
  space        | " "       | false
  colon        | ": "      | false
  spaced_colon | " : "     | false
  comma        | ", "      | true
  period       | ". "      | true
  dash         | " - "     | true
  bar          | " | "     | true
  emoji        | " 🔥 "    | true
  stars        | " **"     | true
}

data Pair { percentage: Percentage, gap: Gap, is_number_first: Bool }

fn Pair.text(self, words: Str) -> Text {
  number = @percentage.text
  if @is_number_first { "{number}{@gap.text}{words}" } else { "{words}{@gap.text}{number}" }
}

type ClosePair = Pair where not it.gap.is_parting

// A colon with spaces around it may go, as any punctuation may.
fn has_phrase(title: Str, phrase: Str) -> Bool {
  title.replace(" : ", " ").contains(phrase.replace(" : ", " "))
}

table Neighbor | text: Str {
  word         | "Algodão"
  phrase       | "Sem Tampa"
  color        | "Azul"
  size         | "5kg"
  talk         | "Oferta"
  dash         | "-"
}

// `is_first_word` makes the words a repetition too, where they're only one.
data Setting { before: Neighbor?, after: Neighbor?, is_first_word: Bool }

fn Setting.title(self, words: Str, phrase: Str) -> Text {
  first = if @is_first_word { words } else { "Jarra" }
  ([first, "Lisa"] + [@before?.text, phrase, @after?.text].filter_map(text => text)).join(" ")
}

table Term | text: Str {
  word     | "Original"
  words    | "Puro Luxo"
  code     | "Z15"
}

test "a drop term stays with its percentage, or takes it along" (
  setting: Setting,
  term: Term,
  pair: ClosePair,
  is_word_listed: Bool,
  is_pair_listed: Bool,
) {
  phrase = pair.text(term.text)
  var terms = List<Str>()
  if is_pair_listed { terms.push(phrase) }
  if is_word_listed or not is_pair_listed { terms.push(term.text) }
  for cut in every_cut(setting.title(term.text, phrase), terms) {
    expect has_phrase(cut, phrase) or not cut.contains("%")
  }
}

test "a drop term goes if punctuation parts it from a percentage, or it has the percentage in it" {
  // The "30" of "30 %" is a bare number, which is never parted from the product word before it.
  percentage = each(Percentage.all.filter(kind => kind is not :spaced))
  pair = Pair { percentage, gap: each(Gap.all), is_number_first: each(true, false) }
  title = "Jarra Lisa {pair.text("Original")} Algodão"
  expect every_cut(title, ["Original"])[0].contains("Original") != pair.gap.is_parting
  if pair.gap is :space {
    expect every_cut(title, ["Original", pair.text("Original")])[0] == "Jarra Lisa Algodão"
  }
}

table Talk | text: Str {
  word     | "Desconto"
  words    | "Entrega Rápida"
  opened   | "com Nota Fiscal"
  joined   | "Oferta e Frete Grátis"
  numbered | "12x Sem Juros"
  praise   | "Linda"
}

test "sales talk stays with its percentage, even if it's also a drop term" (
  setting: Setting,
  talk: Talk,
  pair: ClosePair,
  is_listed: Bool,
) {
  phrase = pair.text(talk.text)
  for cut in every_cut(setting.title(talk.text, phrase), if is_listed { [talk.text] } else { [] }) {
    expect has_phrase(cut, phrase)
  }
}

table Hours | text: Str {
  short     | "24h"
  capital   | "48H"
  spaced    | "24 h"
  plural    | "24hs"
  clipped   | "72 hrs"
  spelled   | "2 Horas"
  one       | "1 Hora"
  range     | "24/48h"
}

test "sales talk stays before its hours, unless punctuation parts them" (
  setting: Setting,
  talk: Talk,
  gap: Gap,
  hours: Hours,
  is_listed: Bool,
) {
  phrase = "{talk.text}{gap.text}{hours.text}"
  cuts = every_cut(setting.title(talk.text, phrase), if is_listed { [talk.text] } else { [] })
  if gap.is_parting {
    expect not cuts[0].contains(talk.text)
  } else {
    for cut in cuts { expect has_phrase(cut, phrase) }
  }
}

test "sales talk stays with each of its percentages, even as the title's first word" (
  talk: Talk,
  first: ClosePair,
  second: ClosePair,
) {
  phrases = [first.text(talk.text), second.text(talk.text)]
  cut = every_cut("{phrases[0]} Jarra Lisa {phrases[1]} Fina")[0]
  expect phrases.all(phrase => has_phrase(cut, phrase))
}

test "sales talk goes if punctuation parts it from a percentage" (talk: Talk, pair: Pair) {
  cut = every_cut("Jarra Lisa {pair.text(talk.text)} Algodão")[0]
  expect cut.contains(talk.text) != pair.gap.is_parting and cut.contains(pair.percentage.text)
}

test "sales talk goes after hours, before another unit, or before a percentage that's talk too" {
  talk = each(Talk.all).text
  expect every_cut("Jarra 48h {talk} 60Hz")[0] == "Jarra 48h 60Hz"
  expect every_cut("Jarra {talk}{each(" ", ": ")}{each("20% Off", "5% de Desconto")}")[0] == "Jarra"
}

expect every_cut("Jarra % {each("Oferta", "Original")} %", ["Original"])[0] == "Jarra % %"
