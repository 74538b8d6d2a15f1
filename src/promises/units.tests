// A number stays beside its unit, and never ends up beside another word's.
import ./helpers/shop { arno_shop, bela_shop }
import ./helpers/titles { Context, Link, Number, Part, UnknownWord }

test "a number keeps a unit that the program doesn't know, even if it was said before" (
  context: Context,
  number: Number,
  unit: UnknownWord,
) {
  word = unit.text()
  measure = "{number.text} {word}"
  expect arno_shop.barest(context.around("{word} Fio {measure}")).contains(measure)
}

expect arno_shop.barest("Cabo 2,5 AWG Fio 1,5 AWG") == "Cabo 2,5 AWG Fio 1,5 AWG"

table Prefix | text: Str {
  nothing    | ""
  hash       | "#"
  with_count | "c/"
  numbered   | "Nº"
  minus      | "-"
  point      | "."
}

test "a number keeps an unknown unit, whatever signs it's written with" (
  context: Context,
  prefix: Prefix,
  link: Link?,
  is_fraction: Bool,
) {
  first = if link is some(between) { "1{between.sign}" } else { "" }
  measure = "{prefix.text}{first}{if is_fraction { "¾" } else { "12" }} Zun"
  expect arno_shop.barest(context.around("Zun Fio {measure}")).contains(measure)
}

expect arno_shop.barest("Galaxy Celular A15 Galaxy") == "Galaxy Celular A15"

test "no number ends up beside another word's unit" (
  first: Part,
  between: List<Part>,
  is_spelled_out: Bool,
) {
  unit = if is_spelled_out { "Litros" } else { "G" }
  title =
    arno_shop.barest(Context { before: [], after: [first] + between }.around("Fio 77") + " {unit}")
  words = title.words().list()
  number = words.find("77") else panic("a number of the product stays")
  expect words[number + 1] is not "G" | "L" | "Litros"
}

test "the last mention between a number and another word's unit stays" {
  title = "Bota Tam 42 Leve Lisa G"
  expect bela_shop.with_terms("Leve,Lisa", keep: "42").barest(title) == "Bota Tam 42 Lisa G"
  expect bela_shop.with_terms("Lisa,Leve", keep: "42").barest(title) == "Bota Tam 42 Leve G"

  shop = bela_shop.with_terms("Leve")
  expect shop.barest("Bota A15 - Oferta ( Leve ) Grande") == "Bota A15 ( Leve ) G"
  expect shop.barest("Pote Dois Leve G") == "Pote 2 Leve G"
  expect shop.barest("Dois - A15 Leve Dois Litros") == "2 A15 Leve Litros"
  expect shop.barest("Bota A15 Leve Lisa G") == "Bota A15 Lisa G"
}

test "keeping half of a term doesn't make the rest a number before a unit" {
  expect bela_shop.with_terms(keep: "Número").barest("Pote Número Dois Oferta G")
    == "Pote Número Dois G"
}
