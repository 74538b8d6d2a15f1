// A color never leaves a title while the next word could be the rest of its name.
import server/scenarios
import ./helpers/command { expect_rows }
import ./helpers/shop { arno_shop, mixed_shop }
import ./helpers/titles { Context, UnknownPhrase }

test "a color's name isn't cut in two" with scenarios {
  _ = expect_rows([
    (
      "Tinta Acrílica Suvinil Fosca Parede Interna Branco Neve 18 Litros;Tintas;Suvinil;;",
      "Tinta Acrílica Fosca Parede Interna Branco Neve 18 Litros;Tintas;Suvinil;;",
    ),
    ("Sandália Havaianas Top Feminina Chinelo Borracha Azul Naval 37/38;Marcas;Havaianas;;", none),
    (
      "Lâmpada LED Bulbo Elgin 9W E27 Bivolt Branco Frio Kit 10 Unidades;Marcas;Elgin;;Branco",
      none,
    ),
    ("Chuveiro Lorenzetti Acqua Duo Eletrônico 7800W Preto com Cromado;Marcas;Lorenzetti;;", none),
    ("Blusa Feminina Tricô Modal Manga Longa Inverno Azul Gola Branca;Casa;;;", none),
  ])
}

test "a color may go where its name has plainly ended" with scenarios {
  _ = expect_rows(
    rows: [
      ("Jarra Térmica Lisa Vermelha;Marcas;;;", "Jarra Térmica Lisa;Marcas;;;Vermelha"),
      ("Caneca Térmica Azul Marinho Oferta;Marcas;;;", "Caneca Térmica;Marcas;;;Azul Marinho"),
      ("Panela Funda Vermelha Arno;Marcas;Arno;;", "Panela Funda Arno;Marcas;Arno;;Vermelha"),
      ("Camiseta Lisa Branca Tam GG;Marcas;;;", "Camiseta Lisa Tam GG;Marcas;;;Branca"),
      ("Cafeteira Mini Preta 220V;Marcas;;;", "Cafeteira Mini 220V;Marcas;;;Preta"),
      ("Mochila Amarela - Escolar;Marcas;;;", "Mochila Escolar;Marcas;;;Amarela"),
    ],
    limit: 20,
  )
}

test "a color that stays is still a color" {
  expect mixed_shop.trimmed(["Jarra Azul Naval Arno", "Jarra Verde Naval Oster"], 17)
    == ["Jarra Azul Naval [Arno]", "Jarra Verde Naval [Oster]"]
  expect mixed_shop.trimmed(["Jarra Azul Naval 2L", "Jarra Naval 3L Azul"], 18)
    == ["too long: Jarra Azul Naval 2L", "Jarra Naval 3L [Azul]"]
}

test "a color that's said again before a word stays, and is the same variant's" {
  expect mixed_shop.trimmed(["Jarra Azul 2L Azul Naval"], 20) == ["too long: Jarra Azul Azul Naval"]
  expect mixed_shop.trimmed(["Jarra Azul 2L Azul Naval", "Jarra Azul Naval 3L"], 21)
    == ["too long: Jarra Azul 2L Azul Naval", "fits"]
}

table Color | label: Str | name: Str {
  plain     | ""         | "Preta"
  shaded    | ""         | "Azul Royal"
  paired    | ""         | "Verde e Branco"
  labeled   | "na Cor "  | "Vinho"
  unlisted  | ""         | "Terracota"
}

test "a color stays before any word that could be the rest of its name" (
  context: Context,
  color: Color,
  shade: UnknownPhrase,
  is_in_field: Bool,
  was_said_before: Bool,
) {
  name = "{color.label}{color.name} {shade.text()}"
  title =
    context.around(if was_said_before { "{color.label}{color.name} 2kg {name}" } else { name })
  expect arno_shop.barest(title, color_field: if is_in_field { color.name } else { "" })
    .contains(name)
}

test "a color may go before the end, punctuation, sales talk, a brand, a size or a digit" {
  color = each(Color.all)
  next = each(
    "",
    ", Lisa",
    ". Lisa",
    " - Lisa",
    " (Lisa)",
    " 🔥 Lisa",
    " com Frete Grátis Lisa",
    " Arno Lisa",
    " GG Lisa",
    " Tam 42 Lisa",
    " 220V Lisa",
  )
  title = arno_shop.barest("Jarra {color.label}{color.name}{next}", color_field: color.name)
  expect not title.contains(color.name)
}
