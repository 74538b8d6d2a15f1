import ./abbreviations { Abbreviations }
import ./facts { Fields, Hints }
import ./pieces { split_title }
import ./spans { Vocabulary }

fn cut_to(title: Str, limit: Limit) -> Text {
  abbreviations = Abbreviations.read(
    "termo,abreviacao\naço inoxidável,Inox\nlitros,L\ngrande,G\ndois,2\nmanga curta,MC"
  )
  vocabulary = Vocabulary { abbreviations }
  hints = Hints(Fields { brand: "Rio Grande" }, vocabulary.brands)
  draft = Draft(split_title(title, hints, vocabulary))
  draft.write(draft.deepen(Cut {}, limit))
}

test "repetition goes first, then sales talk, then punctuation, and only as much as needed" {
  title = "Oferta Caneca  - Térmica Caneca Promoção"
  expect cut_to(title, 39) == "Oferta Caneca - Térmica Caneca Promoção"
  expect cut_to(title, 38) == "Oferta Caneca - Térmica Promoção"
  expect cut_to(title, 31) == "Oferta Caneca - Térmica"
  expect cut_to(title, 22) == "Caneca - Térmica"
  expect cut_to(title, 15) == "Caneca Térmica"
  expect cut_to(title, 1) == "Caneca Térmica"
}

test "no separator is left dangling" {
  expect cut_to("Oferta!!! Caneca, Lisa - 🔥 Promoção", 20) == "Caneca, Lisa"
}

test "the limit counts characters, and not bytes" { expect fits("Ação", 4) and not fits("Ação", 3) }

test "abbreviations come after the padding, and the largest saving comes first" {
  title = "Oferta Panela Aço Inoxidável Grande"
  expect cut_to(title, 28) == "Panela Aço Inoxidável Grande"
  expect cut_to(title, 27) == "Panela Inox Grande"
  expect cut_to(title, 17) == "Panela Inox G"
  expect cut_to("Panela Aço Inoxidável 2 Litros", 19) == "Panela Inox 2 L"
}

test "an abbreviation never becomes a number's unit" {
  expect cut_to("Pote Modelo 2 Oferta Grande", 1) == "Pote Modelo 2 Oferta G"
}

test "nor does one become a number before another word's unit" {
  expect cut_to("Pote Dois Oferta G", 1) == "Pote Dois G"
  expect cut_to("Pote Dois Grande", 1) == "Pote Dois G"
  expect cut_to("Pote Dois Litros", 1) == "Pote 2 L"
  expect cut_to("Pote Dois Oferta Furos", 1) == "Pote 2 Furos"
}

test "a brand is never abbreviated" {
  expect cut_to("Pote Rio Grande Grande", 1) == "Pote Rio Grande G"
}

test "nor is a brand that's part of a phrase" {
  expect cut_to("Pote Grande da Rio Grande", 1) == "Pote G da Rio Grande"
}

test "a word doesn't repeat one that an abbreviation takes away" {
  expect cut_to("Kit Manga Curta Manga Longa", 1) == "Kit MC Manga Longa"
}

test "brackets go in the same step as the last of what's in them, and no sooner" {
  title = "Jogo - ( Oferta Promoção ) [ 🔥 ] ( ) Liso"
  expect cut_to(title, 41) == title
  expect cut_to(title, 40) == "Jogo - ( Oferta ) [ 🔥 ] ( ) Liso"
  expect cut_to(title, 31) == "Jogo [ 🔥 ] ( ) Liso"
  expect cut_to(title, 18) == "Jogo [ 🔥 ] Liso"
  expect cut_to(title, 14) == "Jogo Liso"
}

test "only the emptied pair goes" {
  expect cut_to("Copo ( Oferta ) ( Vidro )", 1) == "Copo ( Vidro )"
  expect cut_to("Copo (( Oferta ) Vidro [ Promo ])", 1) == "Copo ( Vidro )"
  expect cut_to("Copo ( (Oferta ) Vidro )", 1) == "Copo ( Vidro )"
  expect cut_to("Copo ) Oferta ( Liso", 1) == "Copo ) ( Liso"
}

test "brackets keep what's in them if they keep a number from a unit" {
  expect cut_to("Camiseta Fio 30 ( Oferta Promoção ) G", 1) == "Camiseta Fio 30 ( Oferta ) G"
}

test "no word is glued to another by what goes from between them" {
  expect cut_to("Copo ( )Liso", 1) == "Copo Liso"
  expect cut_to("Copo Oferta( Vidro )", 1) == "Copo ( Vidro )"
}
