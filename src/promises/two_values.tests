// A title with two different colors or sizes keeps both.
import server/scenarios
import ./helpers/command { expect_rows }
import ./helpers/shop { arno_shop }
import ./helpers/titles { Context }

test "a title keeps two colors or sizes, even if one is inside a phrase" with scenarios {
  said = expect_rows(rows: [
    ("Tênis Casual Masculino Preto de Couro Legítimo com Sola Branca;Geral;;;", none),
    ("Camisa Polo Masculina Piquet Algodão Premium Preta e Gola Branca;Geral;;;", none),
    ("Mesa de Jantar Retangular Madeira Maciça de 160cm com Tampo 25mm;Geral;;;", none),
    (
      "Rosa Artificial Decorativa Toque Real Haste Longa Arranjo Vermelha;Geral;;;",
      "Rosa Artificial Decorativa Toque Real Haste Longa Arranjo;Geral;;;Vermelha",
    ),
    (
      "Lata Decorativa Hermética Guarda Chá Verde Tampa Metálica Vermelha;Geral;;;",
      "Lata Decorativa Hermética Guarda Chá Verde Tampa Metálica;Geral;;;Vermelha",
    ),
  ])
  expect said.contains("0 already fit, 2 shortened, 3 left whole")
}

// Each of these has a color or a size in it, where it can't be lifted out.
table Place   | before: Str   | after: Str {
  joined      | ""            | " de Couro"
  joiner      | "Cabo de "    | ""
  times       | "Rosca M6 x " | ""
  opener      | "com "        | ""
  suffix      | ""            | " Cada"
  bracket     | "("           | " Fina)"
  before_unit | "Fio Z30 "    | " - W"
  term        | "Sola "       | ""
}

table Twins | one: Str       | other: Str {
  colors    | "Branca"       | "Verde"
  shades    | "Azul Marinho" | "Azul"
  labeled   | "Cor Vinho"    | "Roxo"
  lengths   | "160cm"        | "25mm"
  spaced    | "2 kg"         | "12 kg"
  clothing  | "XG"           | "Tam P"
}

test "two different colors or sizes both stay, wherever they stand" (
  context: Context,
  twins: Twins,
  place: Place,
  is_free_one_first: Bool,
  is_repeated: Bool,
) {
  placed = "{place.before}{twins.one}{place.after}"
  free: Text = if is_repeated { "{twins.other}, {twins.other}" } else { twins.other }
  phrase = if is_free_one_first { "{free}, Lisa {placed}" } else { "{placed} Lisa {free}" }
  words = arno_shop.barest(context.around("Forte {phrase}")).replace(",", "")
  expect words.contains(free.replace(",", ""))
  expect words.contains(twins.one) or words.contains("SB")
}

test "a fact may go if what's in a phrase is the same, of another kind, a name or a brand" {
  phrase = each("Verde de Couro", "de Chá Preto", "da Ouro Azul", "de 5kg", "Sabor Laranja")
  expect arno_shop.barest("Jarra {phrase} Lisa Verde", brand_field: "Ouro Azul")
    == "Jarra {phrase} Lisa"
  expect arno_shop.barest("Jarra de 5 kg com 5G Lisa 5kg") == "Jarra de 5 kg com 5G Lisa"
}

test "a leading color doesn't count as a second one" {
  start = each("Rosa Seca", "Rosa de Seda", ">>> Rosa de Seda")
  expect arno_shop.barest("{each("", "Oferta ", "Arno ")}{start} Vermelha") == start
}
