fn read_sheet(bytes: [u8]) -> Sheet { Sheet.read(bytes, ["titulo", "title"]) }

test "columns are found however their headings are typed" {
  separator = each(",", ";", "\t")
  sheet = read_sheet("\u{feff}SKU{separator} TÍTULO \r\n\r\n7{separator}TV 50\"\r\n8\r\n")
  title = sheet.column(["titulo", "title"])
  expect sheet.rows.map(row => "{row.number}:{row.cell(title)}") == ["3:TV 50\"", "4:"]
  expect sheet.find_column(["cor"]) is none
}

test "a change leaves every other byte alone" {
  sheet = read_sheet("\u{feff}a;b\r\n\"x\"; 1,5 \r\n\r\ny")
  expect sheet.with_changes([:set(4, 1, "p;q")]) == "\u{feff}a;b\r\n\"x\"; 1,5 \r\n\r\ny;\"p;q\""
}

fn problem_in(bytes: [u8]) -> Text {
  _ = read_sheet(bytes).column(["titulo", "title"]) catch e { return e.message }
  "nothing"
}

test "a file that could be misread is refused" {
  expect problem_in("") == "it's empty"
  expect problem_in(['T', 0xed, 't']) == "it isn't UTF-8, so save it as CSV UTF-8"
  expect problem_in("sku,nome\n") == "no column is named titulo or title"
  expect problem_in("title,título\n") == "more than one column is named titulo or title"
  expect problem_in("titulo,cor\nJarra 1,5L,Azul\n") == "row 2: it has more cells than the header"
  expect problem_in("titulo\n\"Jarra\n") == "a quote isn't closed, on line 2"
}

test "tabs inside cells of several lines aren't taken for the separator" {
  sheet = read_sheet("titulo,categoria,marca,tamanho,cor\n,nothing,\"\n\ta\",\"\n\ta\",\"\n\ta\"\n")
  expect sheet.rows.map(row => row.cells) == [["", "nothing", "\n\ta", "\n\ta", "\n\ta"]]
}

test "what's inside the cells never decides the separator" {
  separator: csv.Separator = each(',', ';', '\t')
  cell = "\na{each(",", ";", "\t", "|")}b".repeat(each(1..5))
  var writer = csv.Writer.for_programs(separator)
  writer.write_row([each("sku", "nosso\nsku"), "titulo"])
  writer.write_row(["7", cell])
  expect read_sheet(writer.take_text()).rows.map(row => row.cells) == [["7", cell]]
}

test "a comma or a bare quote in a heading doesn't either" {
  expect read_sheet("titulo;P,\"M\"\nJarra;1\n").rows.map(row => row.cells) == [["Jarra", "1"]]
}
