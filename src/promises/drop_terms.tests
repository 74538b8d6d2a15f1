// A drop term goes in the word list's order, as far as that's needed and does no harm.
import server/scenarios
import ./helpers/command { expect_rows, fitting }
import ./helpers/shop { Shop, bela_shop }
import ./helpers/terms { Excerpt, Phrase, bare_words, lines_of, title_of }

test "terms are dropped after abbreviations, in the list's order, until the title fits"
    with scenarios {
  said = expect_rows(
    rows: [
      (
        "Kit 10 Pares Meias Soquete Cano Curto Algodão Masculina Feminina Unissex Atacado Promoção;Roupas;;;",
        "Kit 10 Pares Meias Soquete Cano Curto Algodão Masc. Fem.;Roupas;;;",
      ),
      (
        "Mouse Gamer Logitech G203 Lightsync RGB Original Lacrado Preto;Informática;Logitech;;",
        "Mouse Gamer Logitech G203 Lightsync RGB Original Preto;Informática;Logitech;;",
      ),
      (
        "Meia Social Cano Longo Algodão Egípcio Masculina Lisa Atacado;Roupas;;;",
        "Meia Social Cano Longo Algodão Egípcio Masc. Lisa Atacado;Roupas;;;",
      ),
      fitting("Teclado Logitech K120 Original Lacrado;Informática;Logitech;;"),
    ],
    required: """
      categoria;obrigatorios
      Roupas;produto, tamanho
      Informática;marca, produto
      """,
    abbreviations: "termo;abreviacao\nmasculina;Masc.\nfeminina;Fem.\n",
    words: """
      termo;acao
      Atacado;descartar
      Unissex;descartar
      Lacrado;descartar
      Original;descartar
      """,
  )
  expect said.contains("  dropped: Unissex\n  dropped: Atacado\n")
}

test "once a fact has gone, terms are dropped only as far as still needed" with scenarios {
  said = expect_rows(
    rows: [
      (
        "Jarra Térmica Leve Lisa Azul Petróleo;Casa;;;",
        "Jarra Térmica Leve Lisa;Casa;;;Azul Petróleo",
      ),
      (
        "Cafeteira Italiana Leve Lisa Azul Petróleo;Casa;;;",
        "Cafeteira Italiana Lisa;Casa;;;Azul Petróleo",
      ),
      ("Mesa Lisa Base Lisa Redonda;Casa;;;", "Mesa Lisa Base Redonda;Casa;;;"),
      ("Chaleira Grande Alumínio Polido Leve;Casa;;;", none),
    ],
    limit: 25,
    words: "termo;acao\nLeve;descartar\nLisa;descartar\n",
  )
  expect said.contains("too long: Chaleira Grande Alumínio Polido (31)")
}

test "terms go after abbreviations and before facts, and only as far as needed" {
  title = "Tênis Leve Masculino Fino Azul Oferta"
  shop = bela_shop.with_terms("Fino,Leve")
  expect shop.trimmed([title], 26) == ["Tênis Leve Masc. Fino Azul"]
  expect shop.trimmed([title], 25) == ["Tênis Leve Masc. Azul"]
  expect shop.trimmed([title], 20) == ["Tênis Masc. Azul"]
  expect bela_shop.with_terms("Fino,Masculino").trimmed([title], 15) == ["Tênis Leve Azul"]
  expect bela_shop.with_terms("Fino").trimmed(["Tênis Masculino Fino Azul Petróleo"], 16)
    == ["Tênis Masc. Fino [Azul Petróleo]"]
}

test "each term's mentions go from the title's end" {
  expect bela_shop.with_terms("Lisa").trimmed(["Mesa Lisa Base Lisa Redonda"], 25)
    == ["Mesa Lisa Base Redonda"]
}

test "a category's own line replaces the one for every row" with scenarios {
  said = expect_rows(
    rows: [
      ("Bolsa Couro Original Confortavel;Bolsas;;;", "Bolsa Couro Confortavel;Bolsas;;;"),
      ("Tênis Couro Original Confortavel;calcados;;;", "Tênis Couro Original;calcados;;;"),
      (
        "Mouse Óptico ORIGINAL LACRADO USB;Informática;;;",
        "Mouse Óptico ORIGINAL USB;Informática;;;",
      ),
      ("Pulseira Couro Originalidade Total;Joias;;;", none),
    ],
    limit: 30,
    required: none,
    words: """
      category,term,action
      ,Original,drop
      ,Confortável,DROP
      ,Lacrado,drop
      Informática,original,keep
      Calçados,Original,drop
      ,Original,drop
      """,
  )
  expect said.contains("dropped: LACRADO")
}

test "a mention stays if the title needs it" with scenarios {
  _ = expect_rows(
    rows: [
      ("Fritadeira Digital Sem Óleo;Casa;;;", "Fritadeira Digital;Casa;;;"),
      ("Forno Digital Sem Fumaça Leve;Casa;;;", "Forno Sem Fumaça Leve;Casa;;;"),
      ("Bolsa Média de Couro Leve;Casa;;;", "Bolsa Média de Couro;Casa;;;"),
      ("Notebook Leve Fino Windows 11;Casa;;;", "Notebook Fino Windows 11;Casa;;;"),
      ("Suco Leve Caixa 6 Garrafas;Casa;;;", "Suco Caixa 6 Garrafas;Casa;;;"),
      ("Capa Case Leve Transparente;Casa;;;", "Capa Leve Transparente;Casa;;;"),
      ("Tablet Leve Fino Tela 7 pol;Casa;;;", "Tablet Fino Tela 7 pol;Casa;;;"),
      ("Cartucho Leve Tinta 667XL;Casa;;;", "Cartucho Tinta 667XL;Casa;;;"),
      ("Panela Casa Bela Funda Leve;Casa;Casa Bela;;", "Panela Casa Bela Funda;Casa;Casa Bela;;"),
    ],
    limit: 24,
    words: """
      termo;acao
      Óleo;descartar
      Couro;descartar
      Windows;descartar
      Garrafas;descartar
      Capa;descartar
      Tela;descartar
      667XL;descartar
      Bela;descartar
      Sem Óleo;descartar
      Digital;descartar
      Case;descartar
      Leve;descartar
      """,
  )
}

test "of two mentions that overlap one counts, and its punctuation goes with it" with scenarios {
  said = expect_rows(
    rows: [
      ("Biquíni Moda Praia Verão Liso;Roupas;;;", "Biquíni Verão Liso;Roupas;;;"),
      ("Maiô Cavado Liso Verão 2024;Roupas;;;", "Maiô Cavado Liso;Roupas;;;"),
      ("Perfume Floral (Lacrado);Beleza;;;", "Perfume Floral;Beleza;;;"),
      ("Jogo Cartas ( Lacrado ) Uno;Jogos;;;", "Jogo Cartas Uno;Jogos;;;"),
      ("Relógio Digital - Lacrado;Relógios;;;", "Relógio Digital;Relógios;;;"),
      ("Panela Funda (Oferta, Frete Grátis);Casa;;;", "Panela Funda;Casa;;;"),
    ],
    limit: 22,
    required: none,
    words: """
      termo;acao
      Praia;descartar
      Praia Verão;descartar
      Moda;descartar
      Moda Praia;descartar
      Verão 2024;descartar
      Lacrado;descartar
      """,
  )
  expect said.contains("dropped: Moda Praia")
}

test "a mention may be some of a piece, or several pieces" {
  expect bela_shop.with_terms("Digital,Leve").barest("Forno Digital Sem Óleo Leve 220V")
    == "Forno Sem Óleo 220V"
  expect bela_shop.with_terms("Digital", keep: "Sem Óleo").barest("Forno Digital Sem Óleo")
    == "Forno Sem Óleo"
  expect bela_shop.with_terms("Fardo").barest("Arroz Fardo 2x 5kg") == "Arroz 2x 5kg"
  expect bela_shop.with_terms("Moda Praia Oferta").barest("Maiô Moda Praia Oferta Liso")
    == "Maiô Liso"
}

test "a piece is still abbreviated all at once" {
  title = "Faca Masculino para Aço Inoxidável Lisa"
  expect bela_shop.with_terms("Masculino").trimmed([title], 38) == bela_shop.trimmed([title], 38)
}

test "punctuation and brackets go with a term" {
  inside = each("(Lacrado)", "[ Lacrado ]", "- Lacrado -", "Lacrado,", "- ( Oferta, Lacrado )")
  expect bela_shop.with_terms("Lacrado").barest("Jogo {inside} Uno") == "Jogo Uno"
  expect bela_shop.with_terms("Sem Óleo").barest("Forno Leve (Sem Óleo )") == "Forno Leve"
}

test "a drop term is still product for repetitions, colors and variants" {
  expect bela_shop.with_terms("para Monitor").barest("Suporte TV Suporte para Monitor")
    == "Suporte TV Suporte"
  expect bela_shop.with_terms("Lacrado").barest("Fone Azul Lacrado") == "Fone Azul"
  expect bela_shop.with_terms("Leve,Fino")
      .trimmed(["Fone Leve Fino Azul", "Fone Fino Leve Verde"], 1)
    == ["too long: Fone Azul", "too long: Fone Verde"]
}

test "listed sales talk goes as it always does" {
  expect bela_shop.with_terms("Oferta").trimmed(["Copo Oferta", "Copo Azul"], 10)
    == ["Copo", "fits"]
}

test "no list of drop terms harms a title" (drawn: List<Phrase>, excerpts: List<Excerpt>) {
  var phrases = List<Phrase>()
  for phrase in drawn { phrases.push_unique(phrase) }

  title = title_of(phrases)
  terms = excerpts.map(excerpt => excerpt.of(title.words().list()))
  shop = Shop { ..bela_shop, words: lines_of(terms, "drop") }
  short = shop.barest(title, category: "all are required")
  words = bare_words(short)
  expect short.starts_with("Jarra") and short.count("(") == short.count(")")
  expect not short.contains("( )") and not "{short} ".contains("A15 G ")
  for phrase in phrases {
    has_left = not phrase.must_stay and not bare_words(phrase.text).any(word => words.has(word))
    expect phrase.may_part or has_left or short.contains(phrase.text)
  }

  // Whatever would have stayed without the list is still there, or is in a term.
  listed = bare_words(
    terms.join(" ")
      .replace("Masculino", "Masc.")
      .replace("Grande", "G Grande")
      .replace("Aço", "Inox")
  )
  for word in bare_words(bela_shop.barest(title, category: "all are required")) {
    expect words.has(word) or listed.has(word)
  }
}
