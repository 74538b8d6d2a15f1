// Only a title that's over its own row's limit is edited, and then it fits or is left whole.
import server/scenarios { read_file, run_command, write_file }
import ./helpers/command { expect_rows, fitting, headlines, refusal, with_tool }
import ./helpers/shop { mixed_shop }

test "only a title that's over the limit is edited" {
  expect mixed_shop.trimmed(["Copo  Oferta", "Jarra  Oferta", "Caneca Oferta", ""], 12)
    == ["fits", "Jarra Oferta", "Caneca", "fits"]
}

test "a title that can't be shortened safely is left whole" {
  expect mixed_shop.trimmed(["Sofá Couro Sintético Oferta", "Oferta Imperdível!"], 12)
    == ["too long: Sofá Couro Sintético", "no product"]
}

test "the limit is 60 unless it's given" with scenarios {
  with_tool(() => {
    write_file("long", "title\n{"a".repeat(53)} Oferta\n{"b".repeat(54)} Oferta\n")
    expect run_command("long").stdout == "title\n{"a".repeat(53)} Oferta\n{"b".repeat(54)}\n"
  })
}

test "a category's limit may be above 60, and a blank cell or no line gets 60" with scenarios {
  said = expect_rows(
    rows: [
      fitting(
        "Livro O Pequeno Príncipe Capa Dura Edição de Luxo Ilustrado Lançamento Frete Grátis;Livros;;;"
      ),
      (
        "Garrafa Térmica Stanley Classic 946ml Aço Escovado Pronta Entrega;Cozinha;Stanley;;",
        "Garrafa Térmica Stanley Classic 946ml Aço Escovado;Cozinha;Stanley;;",
      ),
      (
        "Bola de Futebol de Campo Oficial Costurada Couro Sintético Frete Grátis;Esportes;;;",
        "Bola de Futebol de Campo Oficial Costurada Couro Sintético;Esportes;;;",
      ),
    ],
    required: "categoria;obrigatorios;limite\nLivros;produto;100\nCozinha;produto, tamanho;\n",
  )
  expect headlines(said)
    == ["row 3: shortened", "row 4: shortened", "1 already fit, 2 shortened, 0 left whole"]
}

test "a category's limit may be below 60" with scenarios {
  said = expect_rows(
    rows: [
      (
        "Camiseta Hering Básica Algodão Gola V GG Preta Oferta;Roupas;Hering;;",
        "Camiseta Hering Básica Algodão Gola V GG;Roupas;Hering;;Preta",
      ),
      fitting("Caneca de Porcelana Esmaltada 300ml Branca Oferta;Cozinha;;;"),
    ],
    required: """
      categoria;obrigatorios;limite
      Roupas;produto, tamanho;40
      Cozinha;produto, tamanho;
      """,
  )
  expect headlines(said)
    == ["row 2: shortened (limit 40)", "1 already fit, 1 shortened, 0 left whole"]
}

test "a title that's exactly at its category's limit fits" with scenarios {
  said = expect_rows(
    rows: [
      fitting("Bota Coturno Tratorada Couro Oferta;CALCADOS;;;"),
      (
        "Bota Montaria Tratorada Couro Oferta;calçados;;;",
        "Bota Montaria Tratorada Couro;calçados;;;",
      ),
    ],
    required: "categoria;obrigatorios;limite\nCalçados;produto; 35 \n",
  )
  expect headlines(said)
    == ["row 3: shortened (limit 35)", "1 already fit, 1 shortened, 0 left whole"]
}

test "a category's limit wins over --limit" with scenarios {
  said = expect_rows(
    rows: [
      fitting("Livro Dom Casmurro Capa Dura Ilustrado Frete Grátis;Livros;;;"),
      (
        "Oferta Livro Memórias Póstumas de Brás Cubas Capa Dura Ilustrado Frete Grátis;Livros;;;",
        "Oferta Livro Memórias Póstumas de Brás Cubas Capa Dura Ilustrado;Livros;;;",
      ),
      (
        "Frigideira Antiaderente Funda Frete Grátis;Cozinha;;;",
        "Frigideira Antiaderente Funda;Cozinha;;;",
      ),
      ("Peteca Oficial Penas Naturais Promoção;;;;", "Peteca Oficial Penas Naturais;;;;"),
    ],
    limit: 30,
    required: "categoria;obrigatorios;limite\nLivros;produto;70\nCozinha;produto;\n",
  )
  expect headlines(said) == [
    "row 3: shortened (limit 70)",
    "row 4: shortened",
    "row 5: shortened",
    "1 already fit, 3 shortened, 0 left whole",
  ]
}

test "a category that's listed twice has the smaller limit" with scenarios {
  said = expect_rows(
    rows: [
      (
        "Oferta Luminária de Mesa Articulada Frete Grátis;Casa;;;",
        "Luminária de Mesa Articulada;Casa;;;",
      ),
      fitting("Livro O Pequeno Príncipe Capa Dura Edição de Luxo Ilustrado Frete Grátis;Livros;;;"),
    ],
    required: """
      category,required,limit
      Casa,product,45
      Livros,product,
      casa,product,30
      CASA,product,50
      Livros,product,80
      Livros,product,
      """,
  )
  expect headlines(said)
    == ["row 2: shortened (limit 30)", "1 already fit, 1 shortened, 0 left whole"]
}

test "a title that can't fit its category's limit is left whole" with scenarios {
  said = expect_rows(
    rows: [
      ("Fone de Ouvido Bluetooth JBL Tune 520BT Oferta;Áudio;JBL;;", none),
      ("Caixa de Som JBL Clip Frete Grátis;Áudio;JBL;;", "Caixa de Som JBL Clip;Áudio;JBL;;"),
    ],
    required: "categoria;obrigatorios;limite\nÁudio;marca, produto;30\n",
  )
  expect headlines(said) == [
    "row 2: LEFT WHOLE (limit 30)",
    "row 3: shortened (limit 30)",
    "0 already fit, 1 shortened, 1 left whole",
  ]
}

test "each title is shortened only as far as its own limit needs" with scenarios {
  said = expect_rows(
    rows: [
      (
        "Mouse Gamer Bluetooth Recarregável Silencioso Original Lacrado;Mouses;;;",
        "Mouse Gamer BT Recarregável Silencioso;Mouses;;;",
      ),
      (
        "Teclado Gamer Bluetooth Recarregável Mecânico Original Lacrado;Teclados;;;",
        "Teclado Gamer BT Recarregável Mecânico Original;Teclados;;;",
      ),
      (
        "Headset Gamer Bluetooth Recarregável Dobrável Original Lacrado;Fones;;;",
        "Headset Gamer BT Recarregável Dobrável Original Lacrado;Fones;;;",
      ),
    ],
    required: """
      categoria;obrigatorios;limite
      Mouses;produto;40
      Teclados;produto;50
      Fones;produto;
      """,
    abbreviations: "termo;abreviacao\nbluetooth;BT\n",
    words: "termo;acao\nLacrado;descartar\nOriginal;descartar\n",
  )
  expect headlines(said) == [
    "row 2: shortened (limit 40)",
    "row 3: shortened (limit 50)",
    "row 4: shortened",
    "0 already fit, 3 shortened, 0 left whole",
  ]
}

test "the report gives a category's limit even if it equals --limit" with scenarios {
  said = expect_rows(
    rows: [("Jarra Oferta;Casa;;;", "Jarra;Casa;;;"), ("Caneca Oferta;Bar;;;", none)],
    limit: 5,
    required: "categoria;obrigatorios;limite\nCasa;produto;5\nBar;produto;\n",
  )
  expect headlines(said) == [
    "row 2: shortened (limit 5)",
    "row 3: LEFT WHOLE",
    "0 already fit, 1 shortened, 1 left whole",
  ]
}

test "a bad limit is refused, and no catalog is written" with scenarios {
  with_tool(() => {
    write_file("required", "categoria;obrigatorios;limite\nCozinha;produto;60\nLivros;produto;0\n")
    expect run_command("mugs -r required{each("", " --out new")}")
      == refusal("required: row 3: the limit has to be a whole number of at least 1, but it's 0")
    expect read_file("new") is none
  })
}
