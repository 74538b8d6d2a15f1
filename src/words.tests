fn keys(title: Str) -> List<Text> { split_words(title).map(word => word.key) }

test "punctuation is no part of a word's key" {
  expect keys("🔥PROMOÇÃO🔥 (Azul), Tam. 42 - Novo!!!")
    == ["promoção", "azul", "", "tam", "42", "", "novo", ""]
}

test "the marks in a measure are part of it" {
  expect keys(`1,5L .5mm 50" -18°C 100% 1/2`) == ["1,5l", ".5mm", `50"`, "-18°c", "100%", "1/2"]
}

test "a word is only a number, ends with a bare one or ends with a digit as numbers.stet says" {
  words = split_words("42 2,5 c/12 ½ A15 5kg")
  expect join_words(words.filter(word => word.is_only_number())) == "42 2,5"
  expect join_words(words.filter(word => word.ends_with_bare_number())) == "42 2,5 c/12 ½"
  expect join_words(words.filter(word => word.ends_with_digit())) == "42 2,5 c/12 A15"
}

test "joining the words changes only the spacing" (title: Text) {
  expect join_words(split_words(title)) == unicode.words(title).join(" ")
}

expect join_words(split_words(" Copo,\u{a0} (Azul)!\n")) == "Copo, (Azul)!"
expect loose_key("TÊNIS  - Azul!") == loose_key("tenis azul")
expect loose_key("Jarra 1,5L") != loose_key("Jarra 15L")
expect plain_name(split_words("*Azul* 🔥(Marinho).")) == "Azul Marinho"
