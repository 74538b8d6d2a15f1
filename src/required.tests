fn required_of(category: Str) -> List<Fact> {
  required = RequiredFacts.read("""
    Categoria;Obrigatórios
    Calçados;Marca, produto e tamanho
    Casa;produto
    ;
    Roupas;color
    roupas;size
    """)
  Fact.all.filter(fact => required.includes(category, fact))
}

expect required_of(" CALCADOS") == [:brand, :size]
expect required_of("Casa").is_empty()
expect required_of("Roupas") == [:size, :color]
expect required_of(each("Calçado", "")) == [:brand, :size, :color]

fn problem_in(rows: Str) -> Text {
  _ = RequiredFacts.read("category,required\n{rows}") catch e { return e.message }
  "nothing"
}

test "a slip in the list is refused, since it could cost a title a fact" {
  expect problem_in("Casa,tamaho") == "row 2: tamaho isn't marca, produto, tamanho or cor"
  expect problem_in(each("Casa,", ",cor"))
    == "row 2: it needs both a category and its required facts"
}
