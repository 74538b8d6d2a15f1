import ./promises/helpers/shop { mixed_shop }

test "a pack is still a size" {
  expect mixed_shop.trimmed(["Suco 1L Fardo 6x1L"], 17) == ["too long: Suco 1L Fardo 6x1L"]
  expect mixed_shop.trimmed(["Suco Arno 6 x 1L", "Suco Oster 6x1L"], 12)
    == ["too long: Suco Arno 6 x 1L", "too long: Suco Oster 6x1L"]
}

test "a named measure is still a size" {
  expect mixed_shop.trimmed(["Forma Arno Altura 5 cm", "Forma Oster Altura 8 cm"], 17)
    == ["Forma Altura 5 cm [Arno]", "Forma Altura 8 cm [Oster]"]
  expect mixed_shop.trimmed(["Forma Altura 5 cm Azul", "Altura Forma 5 cm Verde"], 18)
    == ["too long: Forma Altura 5 cm Azul", "Altura Forma Verde [5 cm]"]
  expect mixed_shop.trimmed(["Forma Altura 5 cm Azul", "Forma 5 cm Altura Verde"], 18)
    == ["too long: Forma Altura 5 cm Azul", "too long: Forma 5 cm Altura Verde"]
}

test "half of a measure isn't taken for all of it" {
  title = each(
    "Fralda 5 - 10kg",
    "Fralda 5 à 10 kg",
    "Tapete 30x 40cm",
    "Tapete 30 cm x40",
    "Panela 4, 5L",
    "Caixa 1 000 Litros",
    "Papel 180g m²",
    "Piso 10 m Quadrados",
    "Tênis Tam 42 BR",
    "Blusa Tam P M G",
  )
  expect mixed_shop.trimmed([title], title.char_count() - 1) == ["too long: {title}"]
}
