import ./sheet { Problem }

fn required_of(category: Str) -> List<Fact> {
  categories = Categories.read("""
    Categoria;Obrigatórios
    Calçados;Marca, produto e tamanho
    Casa;produto
    ;
    Roupas;color
    roupas;size
    """)
  Fact.all.filter(fact => categories.requires(category, fact))
}

expect required_of(" CALCADOS") == [:brand, :size]
expect required_of("Casa").is_empty()
expect required_of("Roupas") == [:size, :color]
expect required_of(each("Calçado", "")) == [:brand, :size, :color]

fn problem_in(rows: Str) -> Text {
  _ = Categories.read("category,required\n{rows}") catch e { return e.message }
  "nothing"
}

test "a slip in the list is refused, since it could cost a title a fact" {
  expect problem_in("Casa,tamaho") == "row 2: tamaho isn't marca, produto, tamanho or cor"
  expect problem_in(each("Casa,", ",cor"))
    == "row 2: it needs both a category and its required facts"
}

fn with_limits(rows: Str) -> Categories { Categories.read("categoria;obrigatorios;Limite\n{rows}") }

test "a category's limit is found whatever its case, accents and spaces" {
  cell = each("35", " 35 ", "\u{a0}35\t", "+35", "035")
  categories = with_limits("Calçados;produto;{cell}\nCasa;produto; \u{a0}\nRoupas;cor\n;;")
  expect categories.limit(" CALCADOS") == 35
  expect categories.limit(each("Casa", "Roupas", "Calçado", "")) is none
}

test "the smallest of a category's limits counts, and a blank cell sets none" (
  cells: List<Limit?>,
) {
  rows = cells.map(cell => if cell is some(limit) { "Casa;cor;{limit}" } else { "CASA;cor;" })
  categories = with_limits((["Livros;cor;1"] + rows).join("\n"))
  expect categories.limit("casa") == cells.filter_map(cell => cell).min()
}

test "a limit that isn't a whole number of at least 1 is refused" {
  cell = each("0", "-5", "60,5", "60.0", "6 0", "sessenta", "60 letras", "-", "9223372036854775808")
  expect with_limits("Casa;produto;1\nCasa;produto;{cell}") fails Problem {
    message: "row 3: the limit has to be a whole number of at least 1, but it's {cell}",
  }
}

expect with_limits(each("Casa;;40", ";;40")) fails Problem {
  message: "row 2: it needs both a category and its required facts",
}
