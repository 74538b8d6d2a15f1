// A dash stays before a digit, and brackets go just when they've been emptied.
import server/scenarios
import ./helpers/command { expect_rows }
import ./helpers/shop { arno_shop }
import ./helpers/titles { Amount, Context, Number, Part }

test "a dash before a digit only goes with a neighbor" with scenarios {
  _ = expect_rows(
    rows: [
      ("Lente Gelatinosa Grau - 2,5;Casa;;;", none),
      ("Coleira Pequena 5kg - 10kg;Casa;;;", none),
      ("Meia Soquete Algodão - Lisa;Casa;;;", "Meia Soquete Algodão Lisa;Casa;;;"),
      ("Oferta - 10 Pares Luva Lisa;Casa;;;", "10 Pares Luva Lisa;Casa;;;"),
      ("Garrafa Térmica Lisa - 500ml;Casa;;;", "Garrafa Térmica Lisa;Casa;;500ml;"),
    ],
    limit: 25,
  )
}

table Dash    | text: Str {
  hyphen      | " -"
  doubled     | " --"
  en          | " –"
  em          | " —"
  after_comma | ", -"
  after_emoji | " 🔥 -"
}

test "a dash before a digit stays for as long as both of its neighbors do" (
  context: Context,
  dash: Dash,
  number: Number,
  unit: Amount?,
  is_range: Bool,
) {
  value = "{number.text}{unit?.unit else ""}"
  first = if is_range { "99kg" } else { "Grau" }

  // With other sizes in the title, neither neighbor can leave as a fact.
  phrase = "{first}{dash.text} {value}"
  expect arno_shop.barest(context.around("Lisa 77cm 88cm Forte {phrase}")).contains(phrase)
  expect arno_shop.barest("Jarra 77cm 88cm Forte Oferta{dash.text} {value}")
    == "Jarra 77cm 88cm Forte {value}"
}

expect arno_shop.barest("Jarra {each("|", "•", "·", "🔥", "- 🔥")} 10 Pares") == "Jarra 10 Pares"

test "brackets go with the last of what's between them" with scenarios {
  _ = expect_rows(
    rows: [
      ("Jogo de Panelas ( Frete Grátis );Casa;;;", "Jogo de Panelas;Casa;;;"),
      ("Caneca Térmica [ Oferta ] Lisa;Casa;;;", "Caneca Térmica Lisa;Casa;;;"),
      ("Jarra Térmica ( Vermelha );Casa;;;", "Jarra Térmica;Casa;;;Vermelha"),
      ("Copo ( Vidro Oferta ) Liso;Casa;;;", "Copo ( Vidro ) Liso;Casa;;;"),
    ],
    limit: 20,
  )
}

// `spaces` says whether there's one before and after the opening bracket, and then the closing one.
data Brackets { is_square: Bool, spaces: [Bool; 4] }

fn Brackets.around(self, inside: Str) -> Text {
  gaps = @spaces.map(is_space => if is_space { " " } else { "" })
  (opening, closing) = if @is_square { ("[", "]") } else { ("(", ")") }

  // A bracket with a word on both of its sides would just be part of one longer word.
  before = if @spaces[1] { gaps[0] } else { " " }
  after = if @spaces[2] { gaps[3] } else { " " }
  "{before}{opening}{gaps[1]}{inside}{gaps[2]}{closing}{after}"
}

fn Brackets.spaced(self) -> Brackets {
  Brackets { ..self, spaces: [@spaces[0], true, true, @spaces[3]] }
}

test "brackets go with all that's between them, however they're spaced" (
  inner: Brackets,
  outer: List<Brackets>,
  has_dash: Bool,
) {
  set_time_limit(120s)
  pieces: List<Str> = [
    "Oferta",
    "Frete Grátis",
    "Azul Royal",
    "Cor Azul",
    "30 x 40 cm",
    "Arno",
    "🔥",
    "",
    "Oferta Promoção",
    "Oferta, Frete Grátis - Promo",
  ]
  groups = pieces.map(piece => inner.around(piece))
    + [inner.spaced().around("Arno Azul - 5 kg, Oferta Jarra")]
  for group in groups {
    var nested = copy group
    for brackets in outer { nested = brackets.spaced().around(nested) }
    expect arno_shop.barest("Jarra{if has_dash { " - " } else { "" }}{nested}Lisa") == "Jarra Lisa"
  }
}

test "no cut leaves brackets empty, or takes only one of a pair" (
  groups: List<(List<Part>, Brackets?)>,
  excess: u8,
) {
  var title = "Jarra"
  for (parts, brackets) in groups {
    if parts.is_empty() { continue }
    inside = parts.map(part => part.text).join(" ")
    title.add(if brackets is some(pair) { pair.around(inside) } else { " {inside} " })
  }

  limit = title.char_count() - Int(excess) % title.char_count()
  catalog = "titulo;categoria;marca\n{title};nothing;\n;nothing;Arno"
  short = match arno_shop.trim_file(catalog, limit).1[0] {
    :shortened(change) => change.title.replace(" ", "")
    :left_whole(:too_long(shortest)) => shortest.replace(" ", "")
    else => return
  }

  expect not short.contains("()") and not short.contains("[]")
  expect short.count("(") == short.count(")") and short.count("[") == short.count("]")
}
