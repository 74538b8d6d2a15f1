// A measure stays beside its name.
import unicode
import server/scenarios
import ./helpers/command { expect_rows }
import ./helpers/shop { arno_shop, mixed_shop }
import ./helpers/titles { Context }

test "a measure isn't parted from its name" with scenarios {
  _ = expect_rows([
    (
      `"Notebook Lenovo IdeaPad Slim Intel Core i5 Tela 15.6"" Windows 11";Casa;Lenovo;;`,
      `"Notebook IdeaPad Slim Intel Core i5 Tela 15.6"" Windows 11";Casa;Lenovo;;`,
    ),
    ("Estante Livreiro Industrial Madeira Maciça Ferro Altura 180 cm;Casa;;;", none),
    (`"Tablet Infantil Educativo Android Capa Emborrachada Tela 7"" 64GB";Casa;;;`, none),
  ])
}

test "a measure doesn't leave its name, and a radio band is no size" with scenarios {
  said = expect_rows(rows: [
    ("Vaso Decorativo Cerâmica Esmaltada Artesanal Sala 30cm Altura;Geral;;;", none),
    ("Halter Sextavado Emborrachado Musculação Treino Peso Líquido 5 kg;Geral;;;", none),
    ("Mouse Óptico Sem Fio Recarregável Silencioso Ergonômico USB 2.4G;Geral;;;", none),
    (
      "Cachepô Decorativo Cimento Artesanal Jardim 25cm Altura Cinza;Geral;;;",
      "Cachepô Decorativo Cimento Artesanal Jardim 25cm Altura;Geral;;;Cinza",
    ),
    (
      "Teclado Compacto Sem Fio Recarregável Silencioso USB 2,4g Preto;Geral;;;",
      "Teclado Compacto Sem Fio Recarregável Silencioso USB 2,4g;Geral;;;Preto",
    ),
  ])
  expect said.contains("0 already fit, 2 shortened, 3 left whole")
}

test "a named measure is still a size" {
  expect mixed_shop.trimmed(["Forma Arno Altura 5 cm", "Forma Oster Altura 8 cm"], 17)
    == ["Forma Altura 5 cm [Arno]", "Forma Altura 8 cm [Oster]"]
  expect mixed_shop.trimmed(["Forma Altura 5 cm Azul", "Altura Forma 5 cm Verde"], 18)
    == ["too long: Forma Altura 5 cm Azul", "Altura Forma Verde [5 cm]"]
  expect mixed_shop.trimmed(["Forma Altura 5 cm Azul", "Forma 5 cm Altura Verde"], 18)
    == ["too long: Forma Altura 5 cm Azul", "too long: Forma 5 cm Altura Verde"]
}

table MeasureName | text: Str {
  rim             | "Aro"
  screen          | "Tela"
  height          | "Altura"
  width           | "Largura"
  length          | "Comprimento"
  depth           | "Profundidade"
  diameter        | "Diâmetro"
  thickness       | "Espessura"
  capacity        | "Capacidade"
  weight          | "Peso"
}

type Spelling = as_listed | capitals | no_accents | with_colon

fn MeasureName.spelled(self, spelling: Spelling) -> Text {
  match spelling {
    :as_listed => @text
    :capitals => unicode.upper(@text)
    :no_accents => @text.replace("â", "a")
    :with_colon => "{@text}:"
  }
}

table Measure | text: Str {
  inches      | "15.6\""
  area        | "30 x 40 cm"
  weight      | "5 kg"
  labeled     | "Tam 18"
}

test "a measure stays beside its name, even if either was said before" (
  context: Context,
  name: MeasureName,
  spelling: Spelling,
  measure: Measure,
  was_name_said: Bool,
  was_measure_said: Bool,
) {
  named = "{name.spelled(spelling)} {measure.text}"
  earlier_name = if was_name_said { "{name.text} Regulável " } else { "" }
  earlier_measure = if was_measure_said { "{measure.text} " } else { "" }
  expect arno_shop.barest(context.around("{earlier_name}{earlier_measure}{named}")).contains(named)
}

test "a measure stays before its name, even if either was said before" (
  context: Context,
  name: MeasureName,
  spelling: Spelling,
  measure: Measure,
  is_in_phrase: Bool,
  was_measure_said: Bool,
) {
  named = "{measure.text} {name.spelled(spelling)}"
  earlier = if was_measure_said { "{measure.text} " } else { "" }
  title = context.around("Lisa {earlier}{if is_in_phrase { "de " } else { "" }}{named}")
  expect arno_shop.barest(title).contains(named)
    and arno_shop.barest("{name.text} {title}").contains(named)
}

table WeightName | text: Str {
  net            | "Peso Líquido"
  gross          | "Peso Bruto"
  capitals       | "PESO LIQUIDO"
  with_colon     | "Peso Bruto:"
}

test "a weight stays after all of its name, even if that was said before" (
  context: Context,
  name: WeightName,
  measure: Measure,
  is_in_phrase: Bool,
) {
  named = "{name.text} {measure.text}{if is_in_phrase { " Cada" } else { "" }}"
  title = context.around("Lisa {named}")
  for first in ["Pote"] + name.text.words().list() {
    expect arno_shop.barest("{first} {title}").contains(named)
  }
}

test "a measure that isn't directly beside its name may go" {
  expect arno_shop.barest("Jarra Peso Médio 5 kg") == "Jarra Peso Médio"
  expect arno_shop.barest("Jarra Sabão Líquido 5 kg") == "Jarra Sabão Líquido"
  expect arno_shop.barest("Jarra 5 kg, Tela Fina") == "Jarra Tela Fina"
  expect arno_shop.barest("Jarra Sem Tela - 5 kg") == "Jarra Sem Tela"
}
