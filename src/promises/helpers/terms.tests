// Draws titles for the word list, and terms that those titles mention.

// A phrase may leave whole, unless it `must_stay`. Either way it's never cut, unless it `may_part`.
pub table Phrase | text: Str            | must_stay: Bool | may_part: Bool {
  light          | "Leve"               | false           | false
  male           | "Masculino"          | false           | true
  large          | "Grande"             | false           | true
  steel          | "Aço Inoxidável"     | false           | true
  oil_free       | "Sem Óleo"           | false           | false
  leather        | "Alça de Couro"      | false           | false
  bottles        | "6 Garrafas"         | false           | false
  power          | "1200 W"             | false           | false
  code           | "A15"                | false           | false
  model          | "667XL"              | true            | false
  pack           | "2x 5kg"             | true            | false
  screen         | "Tela 7 pol"         | true            | false
  brand          | "Casa Bela"          | true            | false
  color          | "Azul Marinho"       | true            | false
  sealed         | "(Novo Lacrado)"     | false           | false
  spaced         | "( Fino Liso )"      | false           | true
  talk           | "(Oferta, Promoção)" | false           | false
  praise         | "Linda"              | false           | false
  again          | "Jarra"              | false           | false
  dash           | "-"                  | false           | true
}

// Some of the title's own words, so that every drawn term is mentioned.
pub data Excerpt { start: u8, size: u8 }

pub fn Excerpt.of(self, words: [Str]) -> Text {
  words[Int(@start) % words.size..].first_items(1 + Int(@size) % 3).join(" ")
}

fn bare(text: Str) -> Text { text.replace("(", "").replace(")", "").replace(",", "") }

pub fn bare_words(text: Str) -> List<Text> {
  bare(text).words().filter(word => word != "-").map(word => "{word}")
}

pub fn title_of(phrases: [Phrase]) -> Text {
  "Jarra" + phrases.map(each => " {each.text}").join("")
}

// `terms` are listed with `action`, where they have any word.
pub fn lines_of(terms: [Text], action: Str) -> Text {
  terms.filter(term => not bare_words(term).is_empty()).map(term => "{term};{action}\n").join("")
}
