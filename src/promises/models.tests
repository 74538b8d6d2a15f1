// A model, or any other name that looks like a size, stays in the title.
import server/scenarios
import ./helpers/command { expect_rows }
import ./helpers/shop { arno_shop, mixed_shop }
import ./helpers/titles { Context }

test "a model isn't taken for a size" with scenarios {
  _ = expect_rows([
    ("Cartucho de Tinta Original HP 667XL Colorido Deskjet Ink Advantage;Marcas;HP;;", none),
    (
      "Camiseta Básica Masculina Algodão Penteado Gola Redonda Tam 2XL;Casa;;;",
      "Camiseta Básica Masculina Algodão Penteado Gola Redonda;Casa;;2XL;",
    ),
    (
      "Bermuda Esportiva Masculina Tactel Bolso Lateral Elástico 3XL;Casa;;3XL;",
      "Bermuda Esportiva Masculina Tactel Bolso Lateral Elástico;Casa;;3XL;",
    ),
  ])
}

// Each of these ends in what could be a unit.
table Letters | text: Str {
  xl          | "XL"
  lower_xl    | "xl"
  xxl         | "XXL"
  xm          | "XM"
  xg          | "XG"
}

// 1XG to 9XG are always clothing sizes.
data Model { number: u16, letters: Letters } where not (1 <= number <= 9 and letters is :xg)

fn Model.text(self) -> Text { "{@number}{@letters.text}" }

test "a model stays, unless a label or the row's field says that it's a size" (
  context: Context,
  model: Model,
) {
  expect arno_shop.barest(context.around(model.text())).words().has(model.text())
  expect arno_shop.barest("Jarra Tam {model.text()}") == "Jarra"
  expect arno_shop.barest("Jarra {model.text()}", size_field: model.text()) == "Jarra"
}

test "a radio band is read just as 5G is" (context: Context, has_comma: Bool, is_capital: Bool) {
  band = "2{if has_comma { "," } else { "." }}4{if is_capital { "G" } else { "g" }}"
  title = arno_shop.barest(context.around(band))
  expect title.contains(band)
    and title.replace(band, "5G") == arno_shop.barest(context.around("5G"))
}

test "a number after Nº leaves only if the row's size says the same" with scenarios {
  _ = expect_rows(
    rows: [
      ("Perfume Feminino Nº 5;Casa;;;", none),
      ("Bota Coturno Couro Nº 36;Casa;;36;", "Bota Coturno Couro;Casa;;36;"),
      ("Tênis Leve Preto Nº 42;Casa;;;", "Tênis Leve Nº 42;Casa;;;Preto"),
      ("Sapato Social Couro Tam 40;Casa;;;", "Sapato Social Couro;Casa;;40;"),
    ],
    limit: 20,
  )
}

test "a numbered model isn't a size" {
  expect mixed_shop.trimmed(["Cartucho Nº 667XL"], 16) == ["too long: Cartucho Nº 667XL"]
}

test "a size that stays after Nº is still a size" {
  expect mixed_shop.trimmed(["Bota Nº 36 Nº 36"], 10) == ["Bota Nº 36"]
  expect mixed_shop.trimmed(["Perfume Nº 5 100ml"], 12) == ["too long: Perfume Nº 5 100ml"]
  expect mixed_shop.trimmed(["Bota Azul Nº 36", "Bota Verde Tam 36"], 14)
    == ["too long: Bota Azul Nº 36", "Bota Verde [36]"]
}

// No shoe or garment has a size such as 100 or 10XL.
type ModelNumber = Int where 10 <= it <= 99_999

test "a number that's no garment's stays after Nº, unless the row's field says that it's a size" (
  context: Context,
  number: ModelNumber,
  letters: Letters?,
) {
  set_time_limit(120s)
  model = "{number}{letters?.text else "0"}"
  for label in ["Nº", "n°", "Número"] {
    expect arno_shop.barest(context.around("Lisa {label} {model}")).contains("{label} {model}")
    expect arno_shop.barest("Jarra {label} {model}", size_field: model) == "Jarra"
  }
}

expect arno_shop.barest("Tênis {each("Tam 100", "Numeração 100")}") == "Tênis"

table NumberLabel | text: Str {
  ordinal         | "Nº"
  degree          | "n°"
  with_colon      | "Nº:"
  spelled         | "Número"
  no_accent       | "NUMERO"
}

table Ending | text: Str {
  bare       | ""
  pair       | "/38"
  half       | ",5"
  letters    | "XL"
  unit       | " cm"
}

test "whatever is numbered stays, unless the row's size says the same" (
  context: Context,
  label: NumberLabel,
  number: u8,
  ending: Ending,
  was_said_before: Bool,
) {
  set_time_limit(120s)
  value = "{number}{ending.text}"
  numbered = "{label.text} {value}"
  earlier = if was_said_before { "Tam {value} " } else { "" }
  expect arno_shop.barest(context.around("Lisa {earlier}{numbered}")).contains(numbered)
  expect arno_shop.barest("Jarra {numbered}", size_field: "1{value}") == "Jarra {numbered}"
  expect arno_shop.barest("Jarra {numbered}", size_field: value) == "Jarra"
}
