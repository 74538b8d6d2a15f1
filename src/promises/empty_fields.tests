// An empty field never hides a variant or a sibling.
import server/scenarios
import ../listings { Listing }
import ./helpers/command { expect_rows }
import ./helpers/shop { Shop }

test "an empty field doesn't hide a variant" with scenarios {
  said = expect_rows(
    rows: [
      ("Camiseta Básica Masculina Algodão Penteado Gola Redonda Preta M;Roupas;;M;", none),
      ("Camiseta Básica Masculina Algodão Penteado Gola Redonda Verde M;Roupas;;;", none),
      ("Bermuda Esportiva Masculina Tecido Leve Bolso Lateral Amarela G;Roupas;;;", none),
      ("Bermuda Esportiva Masculina Tecido Leve Bolso Lateral Vermelha G;Roupas;;G;", none),
    ],
    required: "categoria;obrigatorios\nRoupas;produto, tamanho\n",
  )
  expect said.contains("0 already fit, 0 shortened, 4 left whole")
}

test "an empty field doesn't hide a sibling" with scenarios {
  said = expect_rows(
    rows: [
      ("Camiseta Básica Algodão Penteado Fio Trinta Gola Redonda Masculina M;Roupas;;M;", none),
      ("Camiseta Básica Algodão Penteado Fio Trinta Gola Redonda Feminina M;Roupas;;;", none),
      (
        "Jaqueta Corta Vento Impermeável Capuz Forrada Esportiva Masculina G;Roupas;;G;",
        "Jaqueta Corta Vento Impermeável Capuz Forrada Esportiva G;Roupas;;G;",
      ),
    ],
    required: "categoria;obrigatorios\nRoupas;produto, tamanho\n",
    words: "termo;acao;categoria\nMasculina;descartar;\nFeminina;descartar;\n",
  )
  expect said.contains("0 already fit, 1 shortened, 2 left whole")
}

const shirt_shop = Shop { brands: ["Arno", "Oster", "Walita"] }.with_terms("Masculina,Feminina")

table Brand | text: Str {
  arno      | "Arno"
  oster     | "Oster"
}

// All but the first of these sizes and colors are only recognized if the row's field has them.
table Fit | text: Str {
  plain   | "GG"
  medium  | "M"
  small   | "PP"
  model   | "2XL"
}

table Hue  | text: Str {
  plain    | "Preta"
  wine     | "Vinho"
  mustard  | "Mostarda"
  unlisted | "Terracota"
}

// A second known brand is a product word if the row has its own, and is otherwise a brand.
data Shirt { brand: Brand, fit: Fit, hue: Hue, is_male: Bool, names_other_brand: Bool }

fn Shirt.gender(self) -> Str {
  if @is_male { "Masculina" } else { "Feminina" }
}

fn Shirt.listing(self, is_filled: [Bool; 3]) -> Listing {
  other_brand = if @names_other_brand { " Walita" } else { "" }
  values = [@brand.text, @fit.text, @hue.text]
  cells = List.filled_by(3, at => if is_filled[at] { values[at] } else { "" })
  title = "Camiseta {@gender()}{other_brand} {values.join(" ")}"
  shirt_shop.row(title, size_field: cells[1], color_field: cells[2], brand_field: cells[0])
}

type Difference = brand(Brand) | fit(Fit) | hue(Hue) | gender

test "two rows keep the one thing that they differ in, whichever fields are filled" (
  shirt: Shirt,
  difference: Difference,
  filled: [[Bool; 3]; 2],
) {
  (other, own_word, other_word) = match difference {
    :brand(brand) => (Shirt { ..shirt, brand }, shirt.brand.text, brand.text)
    :fit(fit) => (Shirt { ..shirt, fit }, shirt.fit.text, fit.text)
    :hue(hue) => (Shirt { ..shirt, hue }, shirt.hue.text, hue.text)
    :gender => {
      sibling = Shirt { ..shirt, is_male: not shirt.is_male }
      (sibling, shirt.gender(), sibling.gender())
    }
  }

  titles = shirt_shop.barest_rows([shirt.listing(filled[0]), other.listing(filled[1])])
  expect other == shirt or (titles[0].words().has(own_word) and titles[1].words().has(other_word))
}

test "a sibling of another size or color is found, if either row has that field" (
  shirt: Shirt,
  fit: Fit,
  hue: Hue,
  filled: [Bool; 3],
) {
  // Without its field, nothing could say that this is a color.
  has_color = filled[2] or hue is :unlisted
  sibling = Shirt { ..shirt, fit, hue, is_male: not shirt.is_male }
  titles = shirt_shop.barest_rows([
    shirt.listing([true; 3]),
    sibling.listing([filled[0], filled[1], has_color]),
  ])
  expect titles[0].contains(shirt.gender()) and titles[1].contains(sibling.gender())
}

test "rows that have the same fields filled are compared as they're read, whatever the others have" {
  unrelated = [shirt_shop.row("Jarra Lisa"), shirt_shop.row("Copo Liso", "P")]
  expect shirt_shop.barest_rows(
    [shirt_shop.row("Blusa Preta", "P"), shirt_shop.row("Blusa Verde M", "M")] + unrelated
  )[0] == "Blusa"
  expect shirt_shop.barest_rows(
    [shirt_shop.row("Blusa Masculina M"), shirt_shop.row("Blusa Feminina G")] + unrelated
  )[..2] == ["Blusa M", "Blusa G"]
}

test "a row is no variant of itself, or of the same listing with an empty field" {
  expect shirt_shop.barest_rows([
    shirt_shop.row("Blusa M Preta", "M"),
    shirt_shop.row("Jarra Lisa"),
  ])[0] == "Blusa"
  expect shirt_shop.barest_rows([
    shirt_shop.row("Blusa M Preta", "M"),
    shirt_shop.row("Blusa M Preta"),
  ])[1] == "Blusa M"
}
