import ./abbreviations { Abbreviations }
import ./facts { Fields }
import ./pieces { split_title }
import ./spans { Vocabulary }
import ./word_list { WordList }
import ./words { split_words }

// `drop` has the terms, with commas between them. "Couro Legítimo" is a keep term.
fn loose(title: Str, drop: Str) -> List<Text> {
  lines = drop.split(',').map(term => "{term};drop\n").join("")
  list = WordList.read("term;action\nCouro Legítimo;keep\n{lines}")
  vocabulary = Vocabulary {
    abbreviations: Abbreviations.read("termo,abreviacao\naço inoxidável,Inox"),
  }

  hints = Hints(Fields { brand: "Casa Bela" }, vocabulary.brands)
  words = split_words(title)
  find_loose(
    list.mentions("", words),
    words,
    split_title(title, hints, vocabulary),
    hints,
    vocabulary.abbreviations.terms,
  ).map(mention => join_words(words[mention.start..mention.end]))
}

test "a mention stays if it overlaps a keep term, a fact, a model, a pack or a named measure" {
  (phrase, terms) = each(
    ("Couro Legítimo", "Legítimo"),
    ("Casa Bela", "Bela,Leve Casa"),
    ("para Casa Bela", "para Casa Bela"),
    ("Azul Marinho", "Marinho,Azul Marinho"),
    ("em Azul", "em Azul"),
    ("Cor Terracota", "Cor,Terracota,Cor Terracota"),
    ("Tam GG", "GG,Tam"),
    ("Até 150 kg", "Até 150 kg"),
    ("180g m²", "m²"),
    ("667XL", "667XL"),
    ("2x 5kg", "2x,Leve 2x"),
    ("10x 5g", "10x,5g"),
    ("5kg x2", "x2"),
    ("com Tela 7 pol", "com Tela"),
    ("30cm Altura", "Altura"),
    ("com 30cm Altura", "Altura"),
    ("Peso Líquido 5 kg", "Peso,Líquido,Peso Líquido"),
  )
  expect loose("Jarra Leve {phrase}", "Leve,{terms}") == ["Leve"]
}

test "a known name or another code is no fact or model" {
  expect loose("Celular 5G Luz Branca G203", "5G,Luz Branca,G203") == ["5G", "Luz Branca", "G203"]
  expect loose("Celular 5G Tela Curva 2.4G", "5G,Tela,2.4G") == ["5G", "Tela", "2.4G"]
}

test "the first word that names the product stays, whatever comes before it" {
  before = each("", "Oferta ", "Casa Bela ", ">>> ", "Preta ", "Azul Marinho ")
  expect loose("{before}Capa Case Capa", "Capa,Capa Case,Preta") == ["Capa"]
}

test "a mention doesn't cut a phrase or an abbreviation's term in two" {
  expect loose("Forno Digital Sem Óleo", "Óleo,Sem,Digital Sem").is_empty()
  expect loose("Forno Digital Sem Óleo", "Digital,Sem Óleo") == ["Digital", "Sem Óleo"]
  expect loose("Bolsa Média de Lona", "Média,Lona,de Lona").is_empty()
  expect loose("Kit Pula Pula com Linda Caixa", "Pula,Caixa,com Linda").is_empty()
  expect loose("Kit Frete Grátis Brinde", "Grátis Brinde").is_empty()
  expect loose("Faca Aço Inoxidável", "Aço,Inoxidável").is_empty()
  expect loose("Faca Aço Inoxidável", "Aço Inoxidável") == ["Aço Inoxidável"]
}

test "a mention doesn't part a product word from a bare number, unless that's in a size" {
  expect loose("Notebook Windows 11", "Windows,11").is_empty()
  expect loose("Suco Caixa c/6 Garrafas", "Caixa,Garrafas").is_empty()
  expect loose("Maiô Verão 2024 Liso", "Verão 2024").is_empty()
  expect loose("Maiô Verão 2024, Liso", "Verão 2024,Liso") == ["Verão 2024", "Liso"]
  expect loose("Bota Leve 2 kg Tam 42 Lisa A15 Fina", "Leve,Lisa,Fina") == ["Leve", "Lisa", "Fina"]
}

test "a mention doesn't take one bracket of a pair" {
  expect loose("Jogo (Novo Leve Lacrado)", "Novo,Leve,Lacrado") == ["Leve"]
  expect loose("Jogo (Fino Liso) (Novo Lacrado)", "Liso Novo").is_empty()
  expect loose("Jogo ( Fino Liso ) (Novo Lacrado)", "Liso ) (Novo").is_empty()
  expect loose("Jogo (Novo Lacrado) ( Leve)", "Novo Lacrado,Leve") == ["(Novo Lacrado)", "Leve)"]
}

test "of those that may go and overlap, the leftmost counts, and then the longest" {
  expect loose("Maiô Moda Praia Verão", "Praia,Praia Verão,Moda,Moda Praia,Verão")
    == ["Moda Praia", "Verão"]
  expect loose("Maiô Moda Praia", "Maiô Moda,Moda Praia") == ["Moda Praia"]
  expect loose("Bota Tam 42 Leve Fina G", "Leve Fina,Fina") == ["Fina"]
}
