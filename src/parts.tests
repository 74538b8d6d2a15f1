import ./promises/helpers/shop { bela_shop }

test "terms go after abbreviations and before facts, and only as far as needed" {
  title = "Tênis Leve Masculino Fino Azul Oferta"
  shop = bela_shop.with_terms("Fino,Leve")
  expect shop.trimmed([title], 26) == ["Tênis Leve Masc. Fino Azul"]
  expect shop.trimmed([title], 25) == ["Tênis Leve Masc. Azul"]
  expect shop.trimmed([title], 20) == ["Tênis Masc. Azul"]
  expect bela_shop.with_terms("Fino,Masculino").trimmed([title], 15) == ["Tênis Leve Azul"]
  expect bela_shop.with_terms("Fino").trimmed(["Tênis Masculino Fino Azul Petróleo"], 16)
    == ["Tênis Masc. Fino [Azul Petróleo]"]
}

test "each term's mentions go from the title's end" {
  expect bela_shop.with_terms("Lisa").trimmed(["Mesa Lisa Base Lisa Redonda"], 25)
    == ["Mesa Lisa Base Redonda"]
}

test "a mention may be some of a piece, or several pieces" {
  expect bela_shop.with_terms("Digital,Leve").barest("Forno Digital Sem Óleo Leve 220V")
    == "Forno Sem Óleo 220V"
  expect bela_shop.with_terms("Digital", keep: "Sem Óleo").barest("Forno Digital Sem Óleo")
    == "Forno Sem Óleo"
  expect bela_shop.with_terms("Fardo").barest("Arroz Fardo 2x 5kg") == "Arroz 2x 5kg"
  expect bela_shop.with_terms("Moda Praia Oferta").barest("Maiô Moda Praia Oferta Liso")
    == "Maiô Liso"
}

test "a piece is still abbreviated all at once" {
  title = "Faca Masculino para Aço Inoxidável Lisa"
  expect bela_shop.with_terms("Masculino").trimmed([title], 38) == bela_shop.trimmed([title], 38)
}

test "punctuation and brackets go with a term" {
  inside = each("(Lacrado)", "[ Lacrado ]", "- Lacrado -", "Lacrado,", "- ( Oferta, Lacrado )")
  expect bela_shop.with_terms("Lacrado").barest("Jogo {inside} Uno") == "Jogo Uno"
  expect bela_shop.with_terms("Sem Óleo").barest("Forno Leve (Sem Óleo )") == "Forno Leve"
}

test "a drop term is still product for repetitions, colors and variants" {
  expect bela_shop.with_terms("para Monitor").barest("Suporte TV Suporte para Monitor")
    == "Suporte TV Suporte"
  expect bela_shop.with_terms("Lacrado").barest("Fone Azul Lacrado") == "Fone Azul"
  expect bela_shop.with_terms("Leve,Fino")
      .trimmed(["Fone Leve Fino Azul", "Fone Fino Leve Verde"], 1)
    == ["too long: Fone Azul", "too long: Fone Verde"]
}

test "listed sales talk goes as it always does" {
  expect bela_shop.with_terms("Oferta").trimmed(["Copo Oferta", "Copo Azul"], 10)
    == ["Copo", "fits"]
}
