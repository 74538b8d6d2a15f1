// A drop term stays if it's what tells a listing from one of its siblings.
import server/scenarios
import ./helpers/command { expect_rows, fitting }
import ./helpers/shop { bela_shop }

test "a mention stays if it tells a listing from a sibling" with scenarios {
  _ = expect_rows(
    rows: [
      ("Tênis Corrida Rua Masculino Leve;Calçados;;;", "Tênis Corrida Rua Masculino;Calçados;;;"),
      ("Tênis Corrida Rua Feminino Leve;Calçados;;;", "Tênis Corrida Rua Feminino;Calçados;;;"),
      ("Bota Trilha Couro Masculino Leve;Calçados;;;", "Bota Trilha Couro Leve;Calçados;;;"),
      ("Fone Ouvido Estéreo Lacrado Preto;Áudio;;;", none),
      fitting("Fone Estéreo Ouvido Azul;Usados;;;"),
      ("Calção Futebol Masculino Tam GG;Roupas;;;", "Calção Futebol Tam GG;Roupas;;;"),
      ("Calção Futebol Masculino Tam XG;Roupas;;;", "Calção Futebol Tam XG;Roupas;;;"),
    ],
    limit: 30,
    required: none,
    words: """
      termo;acao
      Masculino;descartar
      Feminino;descartar
      Leve;descartar
      Lacrado;descartar
      """,
  )
}

test "a mention stays if a sibling lacks any of its words" {
  shop = bela_shop.with_terms("Masculino,Feminino,Leve")
  expect shop.trimmed(["Tênis Masculino Leve", "Leve Tênis", "Tênis Feminino Leve"], 1)
    == ["too long: Tênis Masc.", "too long: Leve Tênis", "too long: Tênis Feminino"]
  expect bela_shop.with_terms("Moda Praia,Praia").trimmed(["Maiô Moda Praia", "Maiô Praia"], 1)
    == ["too long: Maiô Moda Praia", "too long: Maiô"]
}

test "a sibling counts even if it fits, has other facts or is worded another way" {
  shop = bela_shop.with_terms("Lacrada", keep: "Aço")
  expect shop.trimmed(["Faca Aço Inoxidável Lacrada", "INOX Faca Inox Azul"], 19)
    == ["too long: Faca Aço Inoxidável Lacrada", "fits"]
  expect bela_shop.with_terms("Masculino,Masc.").trimmed(["Tênis Masculino", "Tênis Masc."], 1)
    == ["too long: Tênis", "too long: Tênis"]
}

test "a mention that has to stay makes a row no sibling" {
  expect bela_shop.with_terms("Leve,Lisa").trimmed(["Bota Leve A15 Lisa G", "Bota A15 G"], 1)
    == ["too long: Bota A15 Lisa G", "too long: Bota A15 G"]
}
