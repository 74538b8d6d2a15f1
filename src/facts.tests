import ./words { join_words, split_words }

// Returns the value that `read` finds at the title's second word, or "" if there's none.
fn value_in(title: Str, read: fn([Word]) -> Value?) -> Text {
  words = split_words(title)
  value = read(words) else return ""
  join_words(words[value.start..value.end])
}

const brands = Phrases.listed("Nike, New Balance")

fn size_in(title: Str, field: Str = "") -> Text {
  value_in(title, words => read_size(words, 1, Hints(Fields { size: field }, brands)))
}

fn color_in(title: Str, field: Str = "") -> Text {
  value_in(title, words => read_color(words, 1, Hints(Fields { color: field }, brands)))
}

fn brand_in(title: Str, field: Str = "") -> Text {
  value_in(title, words => read_brand(words, 1, Hints(Fields { brand: field }, brands)))
}

test "a measure is a size, with all of its numbers and units" {
  size = each("500ml", "1,5 Litros", "30x40cm", "30 x 40 cm", "1 m x 2m", "50\"", "1/2 pol", "GG")
  expect size_in("Item {size} Novo") == size
}

test "a bare number or letter is a size only if something says so" {
  expect size_in(each("Tênis 42", "Moto G", "Ferro 220V", "Kit 2 x", "Blusa Tamanho")) == ""
  expect size_in("Tênis Tam. 37/38") == "37/38"
  expect size_in("Blusa Tamanho G") == "G"
  expect size_in("Blusa G", field: "g") == "G"
  expect size_in("Kit 2 Blusas", field: "2") == ""
}

test "digits with XL are a size only if something says so, and 2XG always is" {
  expect size_in(each("HP 667XL", "HP 664/667XL", "Kit 2 x 667XL"), field: "XL") == ""
  expect size_in("Blusa 3XL", field: "3 xl") == "3XL"
  expect size_in("Blusa 2XG") == "2XG"
}

test "a color is read with its shade and its companions" {
  color = each("Preta", "Azul Marinho", "Preto/Prata", "Verde Claro e Branco")
  expect color_in("Blusa {color} Lisa") == color
}

test "a word that's also a thing is a color only if something says so" {
  expect color_in("Taça Vinho") == ""
  expect color_in("Blusa na Cor Vinho") == "Vinho"
  expect color_in("Blusa Off White", field: "off white") == "Off White"
}

test "the brand is the row's own, or else any that the catalog knows" {
  expect brand_in("Tênis Marca: NEW BALANCE 530") == "NEW BALANCE"
  expect brand_in("Tênis Fila", field: "Fila") == "Fila"
  expect brand_in("Cadarço Nike", field: "Fila") == ""
}

expect value_key(:color, "PRETAS") == value_key(:color, "Preto")
expect value_key(:color, "Preto") != value_key(:color, "Prata")
expect value_key(:size, "1,5 L") == value_key(:size, "1,5l")
expect value_key(:size, each("1,5 L", "1.5 L", "1/5 L", "1x5 L")) != value_key(:size, "15 L")
