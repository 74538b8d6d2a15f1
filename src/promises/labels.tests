// What follows a label stays if the program may have misread it, or read only some of it.
import server/scenarios
import ./helpers/command { expect_rows }
import ./helpers/shop { arno_shop }
import ./helpers/titles { Context, Number, Praise, UnknownPhrase, UnknownWord }

table Label  | text: Str {
  brand      | "Marca"
  of_brand   | "da Marca"
  color      | "Cor:"
  in_color   | "na Cor"
  size       | "Tamanho"
  short_size | "Tam."
}

test "a label keeps a value that looks like praise or a repetition" (
  context: Context,
  label: Label,
  praise: Praise?,
  unknown: UnknownWord,
) {
  value: Text = if praise is some(word) { word.text } else { unknown.text() }

  labeled = "{label.text} {value}"
  expect arno_shop.barest(context.around("{value} Lisa {labeled}")).contains(labeled)
}

expect arno_shop.barest("Lápis de Cor Lápis") == "Lápis de Cor"

expect arno_shop.barest("Lápis Sem Marca Lindo") == "Lápis Sem Marca"

expect arno_shop.barest("Blusa Escolha a Cor Frete Grátis") == "Blusa Escolha a Cor"

test "a number after a size label doesn't leave its unit" with scenarios {
  said = expect_rows(
    rows: [
      ("Luva de Boxe Muay Thai Couro Sintético Velcro Tamanho 14 Onças;Geral;;;", none),
      ("Barraca Camping Iglu Impermeável com Mosquiteiro Tamanho 4 Pessoas;Geral;;4;", none),
      ("Sapato Social Couro Legítimo Solado Costurado Tam 42 Masculino;Geral;;;", none),
      (
        "Chuteira Society Masculina Couro Sintético Costurada Leve Tam 41;Geral;;;",
        "Chuteira Society Masculina Couro Sintético Costurada Leve;Geral;;41;",
      ),
      (
        "Sandália Feminina Salto Bloco Tira Fina Fivela Confort Tam 36 Preta;Calçados;;;",
        "Sandália Feminina Salto Bloco Tira Fina Fivela Confort Preta;Calçados;;36;",
      ),
    ],
    required: "categoria;obrigatorios\nGeral;produto\nCalçados;produto, cor\n",
  )
  expect said.contains("0 already fit, 2 shortened, 3 left whole")
}

table SizeLabel | text: Str {
  spelled       | "Tamanho"
  short         | "Tam."
  with_colon    | "TAM:"
  opened        | "no Tamanho"
  numbering     | "Numeração"
  ordinal       | "Nº"
}

test "a labeled number stays before any word that could be its unit, whatever its field says" (
  context: Context,
  label: SizeLabel,
  number: Number,
  unit: UnknownPhrase,
  is_in_field: Bool,
  was_said_before: Bool,
) {
  labeled = "{label.text} {number.text}"
  measure = "{labeled} {unit.text()}"
  title = context.around(if was_said_before { "{labeled} - {measure}" } else { measure })
  expect arno_shop.barest(title, size_field: if is_in_field { number.text } else { "" })
    .contains(measure)
}

test "a labeled number goes only before the end, punctuation, sales talk, a brand or a color" {
  label = each(SizeLabel.all).text
  for next in [
    "", ", Lisa", ". Lisa", " - Lisa", " (Lisa)", " Oferta Lisa", " Arno", " Azul Naval",
  ] {
    expect not arno_shop.barest("Jarra {label} 42{next}", size_field: "42").contains("42")
  }

  for next in [" Lisa", " ½", " 220V", " Desconto 10%", " Jarra"] {
    expect arno_shop.barest("Jarra {label} 42{next}", size_field: "42").contains("{label} 42")
  }
}

expect arno_shop.barest("Jarra Tam {each("GG", "M", "2XL", "14 oz", "5kg")} Lisa") == "Jarra Lisa"
