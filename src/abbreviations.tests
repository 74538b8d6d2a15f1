const list = """
  Termo;Abreviação
  aço inoxidável;Inox
  inoxidável;Inoxid.
  masculino;Masc.
  ;
  para;p/
  litros;L
  grande;G
  kit;Conjunto
  jogo;Cjto
  """

fn abbreviated(title: Str) -> Text { Abbreviations.read(list).apply(split_words(title)) }

test "the longest term is replaced by its abbreviation, exactly as approved" {
  expect abbreviated("Panela ACO INOXIDAVEL 2 Litros") == "Panela Inox 2 L"
  expect abbreviated("Tênis (Masculino) para Corrida") == "Tênis (Masc.) p/ Corrida"
  expect abbreviated("Tênis Masculino.") == "Tênis Masc."
  expect abbreviated("Pote Grande") == "Pote G"
}

test "nothing else is" {
  title = each("Castanha do Pará", "Parafuso", "Kit", "Jogo", "Pote 2 Grande", "Aço (Inox)")
  expect abbreviated(title) == title
  expect abbreviated("(Cabo Aço) Inoxidável") == "(Cabo Aço) Inoxid."
}

test "a number isn't, even if such a term got into the list" {
  var terms = Phrases.empty()
  terms.add("1000 ml", "1 ml")
  expect Abbreviations { terms }.apply(split_words("Pote 1000 ml")) == "Pote 1000 ml"
}

fn problem_in(rows: Str) -> Text {
  _ = Abbreviations.read("termo;abreviacao\n{rows}") catch e { return e.message }
  "nothing"
}

test "a list that could spoil a title is refused" {
  expect problem_in(each("litros;", "litros", ";L", "litros;-"))
    == "row 2: it needs both a term and its abbreviation"
  expect problem_in("1000 ml;1 ml") == "row 2: a number can't be abbreviated"
  expect problem_in("litros;L\nLitros;Lt") == "row 3: Litros already has another abbreviation"
  expect problem_in("litros;L\nLitros;L") == "nothing"
}
