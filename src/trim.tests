import ./promises/helpers/shop { mixed_shop }

test "a color that stays is still a color" {
  expect mixed_shop.trimmed(["Jarra Azul Naval Arno", "Jarra Verde Naval Oster"], 17)
    == ["Jarra Azul Naval [Arno]", "Jarra Verde Naval [Oster]"]
  expect mixed_shop.trimmed(["Jarra Azul Naval 2L", "Jarra Naval 3L Azul"], 18)
    == ["too long: Jarra Azul Naval 2L", "Jarra Naval 3L [Azul]"]
}

test "a color that's said again before a word stays, and is the same variant's" {
  expect mixed_shop.trimmed(["Jarra Azul 2L Azul Naval"], 20) == ["too long: Jarra Azul Azul Naval"]
  expect mixed_shop.trimmed(["Jarra Azul 2L Azul Naval", "Jarra Azul Naval 3L"], 21)
    == ["too long: Jarra Azul 2L Azul Naval", "fits"]
}

test "a pack is still a size" {
  expect mixed_shop.trimmed(["Suco 1L Fardo 6x1L"], 17) == ["too long: Suco 1L Fardo 6x1L"]
  expect mixed_shop.trimmed(["Suco Arno 6 x 1L", "Suco Oster 6x1L"], 12)
    == ["too long: Suco Arno 6 x 1L", "too long: Suco Oster 6x1L"]
}

test "a named measure is still a size" {
  expect mixed_shop.trimmed(["Forma Arno Altura 5 cm", "Forma Oster Altura 8 cm"], 17)
    == ["Forma Altura 5 cm [Arno]", "Forma Altura 8 cm [Oster]"]
  expect mixed_shop.trimmed(["Forma Altura 5 cm Azul", "Altura Forma 5 cm Verde"], 18)
    == ["too long: Forma Altura 5 cm Azul", "Altura Forma Verde [5 cm]"]
  expect mixed_shop.trimmed(["Forma Altura 5 cm Azul", "Forma 5 cm Altura Verde"], 18)
    == ["too long: Forma Altura 5 cm Azul", "too long: Forma 5 cm Altura Verde"]
}

test "half of a measure isn't taken for all of it" {
  title = each(
    "Fralda 5 - 10kg",
    "Fralda 5 à 10 kg",
    "Tapete 30x 40cm",
    "Tapete 30 cm x40",
    "Panela 4, 5L",
    "Caixa 1 000 Litros",
    "Papel 180g m²",
    "Piso 10 m Quadrados",
    "Tênis Tam 42 BR",
    "Blusa Tam P M G",
  )
  expect mixed_shop.trimmed([title], title.char_count() - 1) == ["too long: {title}"]
}

test "a numbered model isn't a size" {
  expect mixed_shop.trimmed(["Cartucho Nº 667XL"], 16) == ["too long: Cartucho Nº 667XL"]
}

test "a size that stays after Nº is still a size" {
  expect mixed_shop.trimmed(["Bota Nº 36 Nº 36"], 10) == ["Bota Nº 36"]
  expect mixed_shop.trimmed(["Perfume Nº 5 100ml"], 12) == ["too long: Perfume Nº 5 100ml"]
  expect mixed_shop.trimmed(["Bota Azul Nº 36", "Bota Verde Tam 36"], 14)
    == ["too long: Bota Azul Nº 36", "Bota Verde [36]"]
}
