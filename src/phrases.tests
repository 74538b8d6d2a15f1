fn end_in(title: Str, start: Size = 0) -> Size? {
  Phrases.listed("frete, frete grátis hoje,\npara, promoção,").end_of(split_words(title), start)
}

test "the longest whole phrase is found" {
  expect end_in("Frete Grátis Hoje Mesmo") == 3
  expect end_in("Frete Grátis Amanhã") == 1
  expect end_in("Copo Frete", 1) == 2
  expect end_in("Copo Frete") is none
  expect end_in("Fretes") is none
  expect end_in("- Frete") is none
  expect end_in("Frete", 1) is none
}

test "accents may be left out but not added" {
  expect end_in(each("PROMOÇÃO", "promocao", "Promoc\u{327}a\u{303}o")) == 1
  expect end_in("Pará") is none
}

test "a comma inside a word doesn't end a listed phrase" {
  phrases = Phrases.listed("2,4g, 5g")
  expect phrases.has_key("2,4g") and phrases.has_key("5g") and not phrases.has_key("4g")
}
