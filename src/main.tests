// These tests run the real main on a simulated machine.
import server/scenarios { CommandResult, check_all_or_nothing, read_file, run_command, write_file }
import ./promises/helpers/command { expect_rows, fitting, mugs, refusal, with_tool }

const trimmed_mugs = "sku;Título\r\n1;Caneca Térmica\r\n2;\"Copo  Oferta\"\r\n"

test "prints the catalog, and reports each edit" with scenarios {
  with_tool(() => {
    expect run_command("mugs --limit 15") == CommandResult {
      stdout: trimmed_mugs,
      stderr: """
        row 2: shortened
          was: Caneca Térmica Oferta (21)
          now: Caneca Térmica (14)
        1 already fit, 1 shortened, 0 left whole

        """,
    }
  })
}

test "reports a title that's left whole, and exits with 1" with scenarios {
  with_tool(() => {
    expect run_command("mugs --limit 13") == CommandResult {
      exit_code: 1,
      stdout: mugs,
      stderr: """
        row 2: LEFT WHOLE
          was: Caneca Térmica Oferta (21)
          why: the shortest safe title is still too long: Caneca Térmica (14)
          note: its category's required facts aren't listed, so all facts were kept
        1 already fit, 0 shortened, 1 left whole

        """,
    }
  })
}

test "says why each title is left whole" with scenarios {
  with_tool(() => {
    write_file("rows", "titulo\nOferta Imperdível\n\nCaneca Imperdível\nCANECA\n")
    ran = run_command("rows --limit 10")
    expect ran.exit_code == 1
    expect ran.stderr.lines().filter(line => not line.starts_with("  note: ")) == [
      "row 2: LEFT WHOLE",
      "  was: Oferta Imperdível (17)",
      "  why: it names no product",
      "row 4: LEFT WHOLE",
      "  was: Caneca Imperdível (17)",
      "  why: it would look like another product's title: Caneca (6)",
      "1 already fit, 0 shortened, 2 left whole",
    ]
  })
}

test "saves to --out, but never over an input" with scenarios {
  with_tool(() => {
    expect run_command("mugs --limit 15 --out new").stdout == ""
    expect read_file("new") == trimmed_mugs
    expect run_command("mugs --limit 15 --out ./mugs")
      == refusal("mugs: --out would overwrite this input")
    expect read_file("mugs") == mugs
    expect run_command("mugs --out nowhere/new").exit_code == 3
  })
}

test "nor over the abbreviations, the required facts or the word list" with scenarios {
  (option, contents) =
    each(("-a", "termo,abreviacao\n"), ("-r", "categoria,obrigatorios\n"), ("-w", "termo,acao\n"))
  with_tool(() => {
    write_file("list", contents)
    expect run_command("mugs {option} list --out list")
      == refusal("list: --out would overwrite this input")
    expect read_file("list") == contents
  })
}

test "a title that looks like a formula gets no apostrophe, or it wouldn't fit" with scenarios {
  with_tool(() => {
    write_file("rows", "titulo\n+Vida Caneca Oferta\n")
    expect run_command("rows --limit 12").stdout == "titulo\n+Vida Caneca\n"
  })
}

test "the headings may be in English" with scenarios {
  with_tool(() => {
    header = "Color,Size,Brand,Category,Title\n"
    write_file("required", "category,required\nCasa,product\n")
    write_file("rows", "{header},,Arno,Casa,Jarra Arno 2L Azul\n")
    expect run_command("rows -r required --limit 5").stdout == "{header}Azul,2L,Arno,Casa,Jarra\n"
  })
}

test "whatever fails, the output is all there or not at all" with scenarios {
  with_tool(() => check_all_or_nothing("mugs --limit 15 --out new"))
}

test "bad input is refused" with scenarios {
  with_tool(() => {
    write_file("bad", "sku,nome\n")
    expect run_command("bad") == refusal("bad: no column is named titulo or title")
    expect run_command("missing") == refusal("missing: no such file or folder")
    expect run_command("mugs --limit 0").exit_code == 2
  })
}

test "uses the approved abbreviations" with scenarios {
  with_tool(() => {
    write_file("short", "termo;abreviação\ntérmica;Térm.\n")
    expect run_command("mugs -a short --limit 13").stdout
      == trimmed_mugs.replace("Térmica", "Térm.")
    expect run_command("mugs -a mugs")
      == refusal("mugs: no column is named termo or palavra or term or word")
  })
}

test "commas in a heading and in the titles don't hide the columns" with scenarios {
  with_tool(() => {
    write_file("rows", "titulo;Medidas (A, L, P)\nJarra 1,5L Oferta;\n")
    expect run_command("rows --limit 10").stdout == "titulo;Medidas (A, L, P)\nJarra 1,5L;\n"
  })
}

test "a bad word list is refused, and no catalog is written" with scenarios {
  with_tool(() => {
    write_file(
      "words",
      """
        termo;acao;categoria
        Original;manter;
        Original;descartar;Informática
        original;manter;informatica
        """,
    )
    expect run_command("mugs {each("-w words", "--words words --out new")}")
      == refusal("words: row 4: original is listed both to drop and to keep")
    expect read_file("new") is none
  })
}

test "reports each dropped mention as typed, in the title's order and before the facts"
    with scenarios {
  with_tool(() => {
    write_file("required", "categoria;obrigatorios\nCasa;produto\n")
    write_file("words", "termo;acao\nOferta;drop\nLeve;drop\nSem Óleo;drop\nLisa;drop\n")
    write_file("rows", "titulo;categoria;cor\nForno (SEM OLEO) Leve Lisa, leve Azul Oferta;Casa;\n")
    expect run_command("rows -w words -r required --limit 5").stderr == """
      row 2: shortened
        was: Forno (SEM OLEO) Leve Lisa, leve Azul Oferta (44)
        now: Forno (5)
        dropped: SEM OLEO
        dropped: Leve
        dropped: Lisa
        dropped: leve
        cor: Azul (copied to its field)
      0 already fit, 1 shortened, 0 left whole

      """
  })
}

test "terms are dropped after abbreviations, in the list's order, until the title fits"
    with scenarios {
  said = expect_rows(
    rows: [
      (
        "Kit 10 Pares Meias Soquete Cano Curto Algodão Masculina Feminina Unissex Atacado Promoção;Roupas;;;",
        "Kit 10 Pares Meias Soquete Cano Curto Algodão Masc. Fem.;Roupas;;;",
      ),
      (
        "Mouse Gamer Logitech G203 Lightsync RGB Original Lacrado Preto;Informática;Logitech;;",
        "Mouse Gamer Logitech G203 Lightsync RGB Original Preto;Informática;Logitech;;",
      ),
      (
        "Meia Social Cano Longo Algodão Egípcio Masculina Lisa Atacado;Roupas;;;",
        "Meia Social Cano Longo Algodão Egípcio Masc. Lisa Atacado;Roupas;;;",
      ),
      fitting("Teclado Logitech K120 Original Lacrado;Informática;Logitech;;"),
    ],
    required: """
      categoria;obrigatorios
      Roupas;produto, tamanho
      Informática;marca, produto
      """,
    abbreviations: "termo;abreviacao\nmasculina;Masc.\nfeminina;Fem.\n",
    words: """
      termo;acao
      Atacado;descartar
      Unissex;descartar
      Lacrado;descartar
      Original;descartar
      """,
  )
  expect said.contains("  dropped: Unissex\n  dropped: Atacado\n")
}

test "once a fact has gone, terms are dropped only as far as still needed" with scenarios {
  said = expect_rows(
    rows: [
      (
        "Jarra Térmica Leve Lisa Azul Petróleo;Casa;;;",
        "Jarra Térmica Leve Lisa;Casa;;;Azul Petróleo",
      ),
      (
        "Cafeteira Italiana Leve Lisa Azul Petróleo;Casa;;;",
        "Cafeteira Italiana Lisa;Casa;;;Azul Petróleo",
      ),
      ("Mesa Lisa Base Lisa Redonda;Casa;;;", "Mesa Lisa Base Redonda;Casa;;;"),
      ("Chaleira Grande Alumínio Polido Leve;Casa;;;", none),
    ],
    limit: 25,
    words: "termo;acao\nLeve;descartar\nLisa;descartar\n",
  )
  expect said.contains("too long: Chaleira Grande Alumínio Polido (31)")
}

test "a category's own line replaces the one for every row" with scenarios {
  said = expect_rows(
    rows: [
      ("Bolsa Couro Original Confortavel;Bolsas;;;", "Bolsa Couro Confortavel;Bolsas;;;"),
      ("Tênis Couro Original Confortavel;calcados;;;", "Tênis Couro Original;calcados;;;"),
      (
        "Mouse Óptico ORIGINAL LACRADO USB;Informática;;;",
        "Mouse Óptico ORIGINAL USB;Informática;;;",
      ),
      ("Pulseira Couro Originalidade Total;Joias;;;", none),
    ],
    limit: 30,
    required: none,
    words: """
      category,term,action
      ,Original,drop
      ,Confortável,DROP
      ,Lacrado,drop
      Informática,original,keep
      Calçados,Original,drop
      ,Original,drop
      """,
  )
  expect said.contains("dropped: LACRADO")
}

test "a mention stays if the title needs it" with scenarios {
  _ = expect_rows(
    rows: [
      ("Fritadeira Digital Sem Óleo;Casa;;;", "Fritadeira Digital;Casa;;;"),
      ("Forno Digital Sem Fumaça Leve;Casa;;;", "Forno Sem Fumaça Leve;Casa;;;"),
      ("Bolsa Média de Couro Leve;Casa;;;", "Bolsa Média de Couro;Casa;;;"),
      ("Notebook Leve Fino Windows 11;Casa;;;", "Notebook Fino Windows 11;Casa;;;"),
      ("Suco Leve Caixa 6 Garrafas;Casa;;;", "Suco Caixa 6 Garrafas;Casa;;;"),
      ("Capa Case Leve Transparente;Casa;;;", "Capa Leve Transparente;Casa;;;"),
      ("Tablet Leve Fino Tela 7 pol;Casa;;;", "Tablet Fino Tela 7 pol;Casa;;;"),
      ("Cartucho Leve Tinta 667XL;Casa;;;", "Cartucho Tinta 667XL;Casa;;;"),
      ("Panela Casa Bela Funda Leve;Casa;Casa Bela;;", "Panela Casa Bela Funda;Casa;Casa Bela;;"),
    ],
    limit: 24,
    words: """
      termo;acao
      Óleo;descartar
      Couro;descartar
      Windows;descartar
      Garrafas;descartar
      Capa;descartar
      Tela;descartar
      667XL;descartar
      Bela;descartar
      Sem Óleo;descartar
      Digital;descartar
      Case;descartar
      Leve;descartar
      """,
  )
}

test "of two mentions that overlap one counts, and its punctuation goes with it" with scenarios {
  said = expect_rows(
    rows: [
      ("Biquíni Moda Praia Verão Liso;Roupas;;;", "Biquíni Verão Liso;Roupas;;;"),
      ("Maiô Cavado Liso Verão 2024;Roupas;;;", "Maiô Cavado Liso;Roupas;;;"),
      ("Perfume Floral (Lacrado);Beleza;;;", "Perfume Floral;Beleza;;;"),
      ("Jogo Cartas ( Lacrado ) Uno;Jogos;;;", "Jogo Cartas Uno;Jogos;;;"),
      ("Relógio Digital - Lacrado;Relógios;;;", "Relógio Digital;Relógios;;;"),
      ("Panela Funda (Oferta, Frete Grátis);Casa;;;", "Panela Funda;Casa;;;"),
    ],
    limit: 22,
    required: none,
    words: """
      termo;acao
      Praia;descartar
      Praia Verão;descartar
      Moda;descartar
      Moda Praia;descartar
      Verão 2024;descartar
      Lacrado;descartar
      """,
  )
  expect said.contains("dropped: Moda Praia")
}
