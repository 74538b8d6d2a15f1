// Shows each mention with its action and its line's row.
fn found(lines: Str, title: Str, category: Str = "") -> List<Text> {
  words = split_words(title)
  WordList.read("termo;ação;categoria\n{lines}")
    .mentions(category, words)
    .map(each => "{join_words(words[each.start..each.end])} {each.action.name} {each.place}")
}

test "a term is whole words, and may have digits" {
  expect found("Leve;descartar\nUSB 3.0;manter", "Cabo (Leve) Leveza Ultraleve USB 3.0 USB 3")
    == ["(Leve) drop 2", "USB 3.0 keep 3"]
  expect found("- Leve!;descartar", "Cabo Leve") == ["Leve drop 2"]
  expect found("Sem Fio;descartar", "Cabo Sem - Fio").is_empty()
}

test "an action may be in either language and any case" {
  expect found("A;DROP\nB; Keep\nC;Descartar\nD;MANTER", "A B C D")
    == ["A drop 2", "B keep 3", "C drop 4", "D keep 5"]
}

test "a title may leave out a term's accents, but may not add any" {
  expect found("Vovó;drop\nPara;drop", "VOVÓ Vovo Vovô Pará") == ["VOVÓ drop 2", "Vovo drop 2"]
}

test "of two terms with one spelling, a keep term wins, and then the exact one" {
  expect found("Maca;drop\nMaçã;keep", "Maca") == ["Maca keep 3"]
  expect found("Maçã;drop\nMaca;drop", "Maca Maçã") == ["Maca drop 3", "Maçã drop 2"]
}

test "mentions may overlap, and come leftmost and then longest first" {
  expect found("Praia;drop\nModa;drop\nModa Praia;keep", "Moda Praia")
    == ["Moda Praia keep 4", "Moda drop 3", "Praia drop 2"]
}

test "a category's own line replaces the action and the place" {
  lines = "Leve;keep\nLisa;drop\nleve;drop;Calçados\nFina;drop;Calçados\nLisa;drop;"
  expect found(lines, "Leve Lisa Fina", " CALCADOS")
    == ["Leve drop 4", "Lisa drop 3", "Fina drop 5"]
  expect found(lines, "Leve Lisa Fina", each("Casa", "")) == ["Leve keep 2", "Lisa drop 3"]
}

fn problem_in(lines: Str) -> Text {
  _ = WordList.read("term;action;category\n{lines}") catch e { return e.message }
  "nothing"
}

test "a slip in the list is refused" {
  expect problem_in(each(";drop", " - ;keep", ";;Casa")) == "row 2: it needs a term"
  expect problem_in(each("Leve", "Leve;tirar")) == "row 2: its action isn't descartar or manter"
  expect problem_in("Leve;drop;Casa\n;;\nLeve;keep\nLEVE;manter;casa")
    == "row 5: LEVE is listed both to drop and to keep"
}
