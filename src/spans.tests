import ./facts { Fields }
import ./words { split_words }

// Shows the product's pieces in square brackets, and any other piece as kind<text>.
fn shown(title: Str) -> Text {
  vocabulary = Vocabulary { brands: Phrases.listed("Samsung, Spigen, 3M, Linda Casa, Promo Lar") }
  words = split_words(title)
  find_spans(words, Hints(Fields {}, vocabulary.brands), vocabulary)
    .map(span => {
      text = join_words(words[span.start..span.end])
      match span.kind {
        :product => "[{text}]"
        :fact(fact) => "{fact.name}<{text}>"
        :filler => "filler<{text}>"
        :separator => "separator<{text}>"
        :bracket => "bracket<{text}>"
      }
    })
    .join(" ")
}

test "sales talk is found with the small words that belong to it" {
  expect shown("Copo - PROMOCAO!!") == "[Copo] separator<-> filler<PROMOCAO> separator<!!>"
  expect shown("Copo com Nota Fiscal e Frete Grátis")
    == "[Copo] filler<com Nota Fiscal e Frete Grátis>"
  expect shown("Copo 50% OFF 12x Sem Juros") == "[Copo] filler<50% OFF> filler<12x Sem Juros>"
  expect shown("Copo (Frete Grátis)") == "[Copo] filler<(Frete Grátis)>"
}

test "sales talk that's part of a phrase belongs to the product" {
  expect shown("Vara de Lançamento") == "[Vara de Lançamento]"
  expect shown("Copo Sem Nota Fiscal") == "[Copo Sem Nota Fiscal]"
  expect shown("Vitamina E Promoção") == "[Vitamina E Promoção]"
  expect shown("Copo (Oferta Única)") == "[Copo] [(Oferta] [Única)]"
}

test "a number is in one piece with its unit" {
  expect shown("Ferro 1200 W Vapor") == "[Ferro 1200 W] [Vapor]"
  expect shown("Body 2 - 4 Anos") == "[Body 2 - 4 Anos]"
  expect shown("Body Tam 2 Anos") == "[Body] [Tam 2 Anos]"
  expect shown("Fio 30 - 5kg") == "[Fio 30] separator<-> size<5kg>"
  expect shown("Kit 3 Meias Oferta") == "[Kit 3 Meias] filler<Oferta>"
}

test "a title is split into brand, product, size, color and filler" {
  expect shown("Celular Samsung Galaxy A15 128 GB na Cor Azul Escuro Oferta")
    == "[Celular] brand<Samsung> [Galaxy A15] size<128 GB> color<na Cor Azul Escuro> filler<Oferta>"
}

test "what only looks like a fact belongs to the product" {
  expect shown("Capa Spigen para Samsung") == "[Capa] brand<Spigen> [para Samsung]"
  expect shown("Balança Até 150 kg") == "[Balança Até 150 kg]"
  expect shown("Notebook 8GB RAM") == "[Notebook 8GB RAM]"
  expect shown("Tubo 1 1/2 pol") == "[Tubo 1 1/2 pol]"
  expect shown("Modem 5G Cabo 3m") == "[Modem 5G] [Cabo 3m]"
  expect shown("Oferta Rosa Artificial") == "filler<Oferta> [Rosa] [Artificial]"
  expect shown("Kit Feijão Preto") == "[Kit] [Feijão Preto]"
}

test "a brand isn't taken for sales talk" {
  expect shown("Toalha Linda Casa") == "[Toalha] brand<Linda Casa>"
  expect shown("Banho com Linda Casa") == "[Banho com Linda Casa]"
  expect shown("Banho com Promo Lar") == "[Banho com Promo] [Lar]"
}

test "long sales phrases leave no tail behind" {
  talk =
    each("Frete Grátis Para Todo Brasil", "com Nota Fiscal e Garantia", "Oferta Por Tempo Limitado")
  expect shown("Copo {talk}") == "[Copo] filler<{talk}>"
}

test "praise doesn't take the next word's opener with it" {
  expect shown("Caneca com Linda Caixa") == "[Caneca com Linda] [Caixa]"
  expect shown("Caneca com Incrível Desconto") == "[Caneca] filler<com Incrível Desconto>"
}

test "tight brackets that hold only sales talk and punctuation are one piece of it" {
  talk = each(
    "(Oferta, Frete Grátis)",
    "[Oferta Promoção!]",
    "(Oferta - 50% OFF 🔥)",
    "( Oferta Promoção)",
    "((Oferta Promoção) [Promo])",
    "com (Oferta, Frete Grátis)",
  )
  expect shown("Copo {talk} Liso") == "[Copo] filler<{talk}> [Liso]"
}

test "other brackets are read a piece at a time" {
  expect shown("Copo (Oferta Promo Vidro)") == "[Copo] [(Oferta] filler<Promo> [Vidro)]"
  expect shown("Copo (Oferta Samsung)") == "[Copo] [(Oferta] [Samsung)]"
  expect shown("Copo (Oferta Promo]") == "[Copo] [(Oferta] [Promo]]"
  expect shown("Copo Sem (Oferta Promo)") == "[Copo Sem (Oferta] [Promo)]"
  expect shown("Copo ( (Oferta Promo) Promo )")
    == "[Copo] bracket<(> filler<(Oferta Promo)> filler<Promo> bracket<)>"
}
