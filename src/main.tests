// These tests run the real main on a simulated machine.
import server/scenarios { CommandResult, check_all_or_nothing, read_file, run_command, write_file }
import ./promises/helpers/command { mugs, refusal, with_tool }

const trimmed_mugs = "sku;Título\r\n1;Caneca Térmica\r\n2;\"Copo  Oferta\"\r\n"

test "prints the catalog, and reports each edit" with scenarios {
  with_tool(() => {
    expect run_command("mugs --limit 15") == CommandResult {
      stdout: trimmed_mugs,
      stderr: """
        row 2: shortened
          was: Caneca Térmica Oferta (21)
          now: Caneca Térmica (14)
        1 already fit, 1 shortened, 0 left whole

        """,
    }
  })
}

test "reports a title that's left whole, and exits with 1" with scenarios {
  with_tool(() => {
    expect run_command("mugs --limit 13") == CommandResult {
      exit_code: 1,
      stdout: mugs,
      stderr: """
        row 2: LEFT WHOLE
          was: Caneca Térmica Oferta (21)
          why: the shortest safe title is still too long: Caneca Térmica (14)
          note: its category's required facts aren't listed, so all facts were kept
        1 already fit, 0 shortened, 1 left whole

        """,
    }
  })
}

test "says why each title is left whole" with scenarios {
  with_tool(() => {
    write_file("rows", "titulo\nOferta Imperdível\n\nCaneca Imperdível\nCANECA\n")
    ran = run_command("rows --limit 10")
    expect ran.exit_code == 1
    expect ran.stderr.lines().filter(line => not line.starts_with("  note: ")) == [
      "row 2: LEFT WHOLE",
      "  was: Oferta Imperdível (17)",
      "  why: it names no product",
      "row 4: LEFT WHOLE",
      "  was: Caneca Imperdível (17)",
      "  why: it would look like another product's title: Caneca (6)",
      "1 already fit, 0 shortened, 2 left whole",
    ]
  })
}

test "an edit leaves the file's separator, line ends, quotes and other cells as they were"
    with scenarios {
  with_tool(() => {
    catalog = "sku,Título,preço,Categoria,Tamanho\r\n"
      + "007,\"Jarra de Vidro Lisa 1,5L Frete Grátis\",\"39,90\",Casa,\r\n"
      + "008,\"Copo  Oferta\",9,Casa,\r\n"
    write_file("rows", catalog)
    write_file("required", "categoria;obrigatorios\nCasa;produto\n")
    ran = run_command("rows -r required --limit 24")
    expect ran.exit_code == 0 and ran.stdout == catalog.replace(" Frete Grátis", "")
    expect ran.stderr.contains("1 already fit, 1 shortened, 0 left whole")
  })
}

test "saves to --out, but never over an input" with scenarios {
  with_tool(() => {
    expect run_command("mugs --limit 15 --out new").stdout == ""
    expect read_file("new") == trimmed_mugs
    expect run_command("mugs --limit 15 --out ./mugs")
      == refusal("mugs: --out would overwrite this input")
    expect read_file("mugs") == mugs
    expect run_command("mugs --out nowhere/new").exit_code == 3
  })
}

test "nor over the catalog by its own name, even if no title is too long" with scenarios {
  with_tool(() => {
    expect run_command("mugs --out mugs") == refusal("mugs: --out would overwrite this input")
    expect read_file("mugs") == mugs
  })
}

test "nor over the abbreviations, the required facts or the word list" with scenarios {
  (option, contents) =
    each(("-a", "termo,abreviacao\n"), ("-r", "categoria,obrigatorios\n"), ("-w", "termo,acao\n"))
  with_tool(() => {
    write_file("list", contents)
    expect run_command("mugs {option} list --out list")
      == refusal("list: --out would overwrite this input")
    expect read_file("list") == contents
  })
}

test "a title that looks like a formula gets no apostrophe, or it wouldn't fit" with scenarios {
  with_tool(() => {
    write_file("rows", "titulo\n+Vida Caneca Oferta\n")
    expect run_command("rows --limit 12").stdout == "titulo\n+Vida Caneca\n"
  })
}

test "the headings may be in English" with scenarios {
  with_tool(() => {
    header = "Color,Size,Brand,Category,Title\n"
    write_file("required", "category,required\nCasa,product\n")
    write_file("rows", "{header},,Arno,Casa,Jarra Arno 2L Azul\n")
    expect run_command("rows -r required --limit 5").stdout == "{header}Azul,2L,Arno,Casa,Jarra\n"
  })
}

test "whatever fails, the output is all there or not at all" with scenarios {
  with_tool(() => check_all_or_nothing("mugs --limit 15 --out new"))
}

test "bad input is refused" with scenarios {
  with_tool(() => {
    write_file("bad", "sku,nome\n")
    expect run_command("bad") == refusal("bad: no column is named titulo or title")
    expect run_command("missing") == refusal("missing: no such file or folder")
    expect run_command("mugs --limit 0").exit_code == 2
  })
}

test "uses the approved abbreviations" with scenarios {
  with_tool(() => {
    write_file("short", "termo;abreviação\ntérmica;Térm.\n")
    expect run_command("mugs -a short --limit 13").stdout
      == trimmed_mugs.replace("Térmica", "Térm.")
    expect run_command("mugs -a mugs")
      == refusal("mugs: no column is named termo or palavra or term or word")
  })
}

test "commas in a heading and in the titles don't hide the columns" with scenarios {
  with_tool(() => {
    write_file("rows", "titulo;Medidas (A, L, P)\nJarra 1,5L Oferta;\n")
    expect run_command("rows --limit 10").stdout == "titulo;Medidas (A, L, P)\nJarra 1,5L;\n"
  })
}

test "an abbreviation of a number is refused, even if no title is too long" with scenarios {
  with_tool(() => {
    write_file("short", "termo;abreviacao\nlitros;L\n1000 gramas;1kg\n")
    expect run_command("mugs -a short") == refusal("short: row 3: a number can't be abbreviated")
  })
}

test "a bad word list is refused, and no catalog is written" with scenarios {
  with_tool(() => {
    write_file(
      "words",
      """
        termo;acao;categoria
        Original;manter;
        Original;descartar;Informática
        original;manter;informatica
        """,
    )
    expect run_command("mugs {each("-w words", "--words words --out new")}")
      == refusal("words: row 4: original is listed both to drop and to keep")
    expect read_file("new") is none
  })
}

test "reports each dropped mention as typed, in the title's order and before the facts"
    with scenarios {
  with_tool(() => {
    write_file("required", "categoria;obrigatorios\nCasa;produto\n")
    write_file("words", "termo;acao\nOferta;drop\nLeve;drop\nSem Óleo;drop\nLisa;drop\n")
    write_file("rows", "titulo;categoria;cor\nForno (SEM OLEO) Leve Lisa, leve Azul Oferta;Casa;\n")
    expect run_command("rows -w words -r required --limit 5").stderr == """
      row 2: shortened
        was: Forno (SEM OLEO) Leve Lisa, leve Azul Oferta (44)
        now: Forno (5)
        dropped: SEM OLEO
        dropped: Leve
        dropped: Lisa
        dropped: leve
        cor: Azul (copied to its field)
      0 already fit, 1 shortened, 0 left whole

      """
  })
}
