import ./facts { Fields, Hints }
import ./pieces { split_title }
import ./spans { Vocabulary }

fn padding(title: Str) -> List<Text> {
  vocabulary = Vocabulary {}
  split_title(title, Hints(Fields { brand: "Nike" }, vocabulary.brands), vocabulary)
    .filter(piece => piece.is_padding())
    .map(piece => piece.text)
}

test "a word that has been said already is a repetition" {
  expect padding("Tênis Corrida TÊNIS Academia Tenis") == ["TÊNIS", "Tenis"]
  expect padding("Tenis Corrida Tênis") == ["Tênis"]
  expect padding("Fone de Ouvido Gamer Fone") == ["Fone"]
}

test "a word only repeats one that stays, and not another repetition" {
  expect padding("Caneca Vovó Vovo Vovô") == ["Vovo"]
  expect padding("Vovô Vovo Vovó Vovô") == ["Vovo", "Vovô"]
}

test "a color's word is an ordinary repetition if it isn't recognized as a color" {
  expect padding("Terracota Vaso 2kg Terracota Queimado") == ["Terracota"]
  expect padding("Vaso Terracota 2kg Terracota Queimado").is_empty()
  expect padding("Vaso Branco 2kg Branco Neve").is_empty()
}

test "a word that means something new the second time isn't" {
  expect padding(
    each(
      "Caneca Vovô Vovó",
      "Serra Tico Tico",
      "Bolo Sem Glúten Sem Lactose",
      "Capa iPhone 13 Pro iPhone 14 Pro",
      "Suporte TV Suporte para Monitor",
      "Fonte Entrada 220V Saída 220V",
      "Kit Blusa P Calça P",
      "Cabo Nike P2 Azul P2",
      "Medidor Volts Entrada Volts",
      "Copo (Copo Grande)",
    )
  ).is_empty()
}

test "a measure's name stays even if its size is part of a phrase" {
  expect padding("Jarra Espessura Regulável Espessura Tam 18 - 30 x 40 cm").is_empty()
}

test "padding stays if it keeps a number away from a unit" {
  expect padding("Camiseta Fio 30 Oferta Promoção G") == ["Promoção"]
  expect padding("Camiseta Fio 30 Oferta Lisa G") == ["Oferta"]
}

test "a fact is a repetition unless it describes something new" {
  expect padding("Nike Tênis Corrida NIKE") == ["NIKE"]
  expect padding("Garrafa 500ml Preta Garrafa 500 ml Cor Preto")
    == ["Garrafa", "500 ml", "Cor Preto"]
  expect padding("Kit Shampoo 300ml Condicionador 300ml").is_empty()
  expect padding("Conjunto Blusa Azul Calça Azul").is_empty()
}

test "a label's value isn't padding, even if the program doesn't know it" {
  title = each("Vaso Terracota Cor Terracota", "Cama Casal Tamanho Casal", "Boneca Marca Linda")
  expect padding(title).is_empty()
}

test "a number's unit isn't a repetition, even if the number has a sign" {
  expect padding(each("Latas Cerveja c/12 Latas", "Cabo AWG Fio 12-14 AWG", "Galão Tinta ½ Galão"))
    .is_empty()
}

test "a second Zero or Macho says something new" {
  expect padding(each("Leite Zero Açúcar Zero Lactose", "Cabo HDMI Macho VGA Macho")).is_empty()
}

test "a sign isn't the first product word" {
  expect padding(">>> Camisa Polo Piquet Camisa") == ["Camisa"]
}

test "a word doesn't follow a repetition that's the start of a name" {
  expect padding("Torneira Frio Branco Torneira Branco Frio") == ["Torneira"]
}

test "a word follows a repetition even if that stays to keep a number from a unit" {
  expect padding("Galaxy Lisa A15 Galaxy Lisa G") == ["Lisa"]
}

test "a size or a color isn't a repetition beside a different one" {
  expect padding(each("Kit 5kg 5kg 10kg", "Kit 10kg 5kg 5kg", "Kit Azul Azul Verde")).is_empty()
  expect padding("Kit Azul Azul 5kg 10kg") == ["Azul"]
}

test "a word that says something new gives the size after it a new meaning" {
  expect padding("Kit Shampoo Suave 300ml Suave 300ml").is_empty()
}
