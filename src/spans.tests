import ./words { join_words, split_words }

// Shows the product's pieces in square brackets, and any other piece as kind<text>.
fn shown(title: Str, vocabulary: Vocabulary = Vocabulary {}) -> Text {
  words = split_words(title)
  find_spans(words, vocabulary)
    .map(span => {
      text = join_words(words[span.start..span.end])
      if span.kind is :product { "[{text}]" } else { "{span.kind.name}<{text}>" }
    })
    .join(" ")
}

test "sales talk is found with the small words that belong to it" {
  expect shown("Copo - PROMOCAO!!") == "[Copo] separator<-> filler<PROMOCAO> separator<!!>"
  expect shown("Copo com Nota Fiscal e Frete Grátis")
    == "[Copo] filler<com Nota Fiscal e Frete Grátis>"
  expect shown("Copo 50% OFF 12x Sem Juros") == "[Copo] filler<50% OFF> filler<12x Sem Juros>"
  expect shown("Copo (Frete Grátis)") == "[Copo] filler<(Frete Grátis)>"
}

test "sales talk that's part of a phrase belongs to the product" {
  expect shown("Vara de Lançamento") == "[Vara de Lançamento]"
  expect shown("Copo Sem Nota Fiscal") == "[Copo Sem Nota Fiscal]"
  expect shown("Vitamina E Promoção") == "[Vitamina E Promoção]"
  expect shown("Copo (Oferta Única)") == "[Copo] [(Oferta] [Única)]"
}

test "a number is in one piece with its unit" {
  expect shown("Ferro 1200 W Vapor") == "[Ferro 1200 W] [Vapor]"
  expect shown("Body 2 - 4 Anos") == "[Body 2 - 4 Anos]"
  expect shown("Kit 3 Meias Oferta") == "[Kit 3 Meias] filler<Oferta>"
}
