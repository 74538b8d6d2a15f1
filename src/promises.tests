// Checks the rules in NOTES.md on generated catalogs. Each title is built from parts whose meaning
// the test knows, and the results are judged as plain text, with no help from the splitter.
import unicode
import ./promises/helpers/shop { arno_shop }
import ./promises/helpers/titles {
  Amount, Context, Link, Number, Part, Praise, Tie, UnknownPhrase, UnknownWord,
}

table Times | sign: Str {
  lower     | "x"
  upper     | "X"
  cross     | "×"
}

data Pack { count: u8, times: Times, amount: Amount, is_count_last: Bool, spaces: [Bool; 3] }

fn Pack.text(self) -> Text {
  gaps = @spaces.map(is_space => if is_space { " " } else { "" })
  amount = "{@amount.number}{gaps[0]}{@amount.unit}"
  times = "{gaps[1]}{@times.sign}{gaps[2]}"
  if @is_count_last { "{amount}{times}{@count}" } else { "{@count}{times}{amount}" }
}

test "a pack stays whole, however it's spaced" (context: Context, pack: Pack, is_in_field: Bool) {
  size_field = if is_in_field { pack.text() } else { "" }
  expect arno_shop.barest(context.around(pack.text()), size_field).contains(" {pack.text()}")
}

test "two packs with one count each keep it" (pack: Pack, amount: Amount) {
  other = Pack { ..pack, amount }
  title = arno_shop.barest("Jarra Fardo {pack.text()} Fardo {other.text()}")
  expect title.contains(" {pack.text()}") and title.contains(" {other.text()}")
}

test "lengths, storage and a lone amount aren't packs" {
  size = each("30 x 40 cm", "30x40cm", "2 x 5m", "2x8GB", "28cm x 1kg", "5kg")
  expect arno_shop.barest("Jarra Inox {size} Xadrez") == "Jarra Inox Xadrez"
  expect arno_shop.barest("Saco 30x40 5kg XR200") == "Saco 30x40 XR200"
}

test "a number keeps a unit that the program doesn't know, even if it was said before" (
  context: Context,
  number: Number,
  unit: UnknownWord,
) {
  word = unit.text()
  measure = "{number.text} {word}"
  expect arno_shop.barest(context.around("{word} Fio {measure}")).contains(measure)
}

expect arno_shop.barest("Cabo 2,5 AWG Fio 1,5 AWG") == "Cabo 2,5 AWG Fio 1,5 AWG"

test "no number ends up beside another word's unit" (
  first: Part,
  between: List<Part>,
  is_spelled_out: Bool,
) {
  unit = if is_spelled_out { "Litros" } else { "G" }
  title =
    arno_shop.barest(Context { before: [], after: [first] + between }.around("Fio 77") + " {unit}")
  words = title.words().list()
  number = words.find("77") else panic("a number of the product stays")
  expect words[number + 1] is not "G" | "L" | "Litros"
}

test "a unit of two words leaves whole, or stays whole in a pack" {
  size = each("10 Metros Quadrados", "1 Metro Quadrado", "2,5 metros cubicos", "1 Metro Cúbico")
  expect arno_shop.barest("Piso Vinílico {size} Liso") == "Piso Vinílico Liso"
  expect arno_shop.barest("Areia Fina 3 x 2 Metros Cúbicos") == "Areia Fina 3 x 2 Metros Cúbicos"
}

table MeasureName | text: Str {
  rim             | "Aro"
  screen          | "Tela"
  height          | "Altura"
  width           | "Largura"
  length          | "Comprimento"
  depth           | "Profundidade"
  diameter        | "Diâmetro"
  thickness       | "Espessura"
  capacity        | "Capacidade"
  weight          | "Peso"
}

type Spelling = as_listed | capitals | no_accents | with_colon

fn MeasureName.spelled(self, spelling: Spelling) -> Text {
  match spelling {
    :as_listed => @text
    :capitals => unicode.upper(@text)
    :no_accents => @text.replace("â", "a")
    :with_colon => "{@text}:"
  }
}

table Measure | text: Str {
  inches      | "15.6\""
  area        | "30 x 40 cm"
  weight      | "5 kg"
  labeled     | "Tam 18"
}

test "a measure stays beside its name, even if either was said before" (
  context: Context,
  name: MeasureName,
  spelling: Spelling,
  measure: Measure,
  was_name_said: Bool,
  was_measure_said: Bool,
) {
  named = "{name.spelled(spelling)} {measure.text}"
  earlier_name = if was_name_said { "{name.text} Regulável " } else { "" }
  earlier_measure = if was_measure_said { "{measure.text} " } else { "" }
  expect arno_shop.barest(context.around("{earlier_name}{earlier_measure}{named}")).contains(named)
}

test "a measure that isn't directly beside its name may go" {
  expect arno_shop.barest("Jarra Peso Médio 5 kg") == "Jarra Peso Médio"
  expect arno_shop.barest("Jarra Sabão Líquido 5 kg") == "Jarra Sabão Líquido"
  expect arno_shop.barest("Jarra 5 kg, Tela Fina") == "Jarra Tela Fina"
  expect arno_shop.barest("Jarra Sem Tela - 5 kg") == "Jarra Sem Tela"
}

table Label  | text: Str {
  brand      | "Marca"
  of_brand   | "da Marca"
  color      | "Cor:"
  in_color   | "na Cor"
  size       | "Tamanho"
  short_size | "Tam."
}

test "a label keeps a value that looks like praise or a repetition" (
  context: Context,
  label: Label,
  praise: Praise?,
  unknown: UnknownWord,
) {
  value: Text = if praise is some(word) { word.text } else { unknown.text() }

  labeled = "{label.text} {value}"
  expect arno_shop.barest(context.around("{value} Lisa {labeled}")).contains(labeled)
}

expect arno_shop.barest("Lápis de Cor Lápis") == "Lápis de Cor"
expect arno_shop.barest("Lápis Sem Marca Lindo") == "Lápis Sem Marca"
expect arno_shop.barest("Blusa Escolha a Cor Frete Grátis") == "Blusa Escolha a Cor"

// A measure may leave or stay, but only all of it.
fn expect_all_or_nothing(context: Context, measure: Str) {
  title = arno_shop.barest(context.around("Lisa {measure} Forte"))
  expect title.contains("Lisa {measure} Forte") or title.contains("Lisa Forte")
}

test "two numbers that share a unit aren't parted, however they're linked" (
  context: Context,
  link: Link,
  spaces: [Bool; 3],
  is_weight: Bool,
) {
  gaps = spaces.map(is_space => if is_space { " " } else { "" })
  unit = if is_weight { "kg" } else { "cm" }
  measure = "30{gaps[0]}{link.sign}{gaps[1]}40{gaps[2]}{unit}".replace("  ", " ")
  expect_all_or_nothing(context, measure)
}

test "nor is any other measure of several words" (context: Context) {
  set_time_limit(120s)
  measures: List<Str> = [
    "30cm x40",
    "30cmx 40cm",
    "30cm * 40",
    "5kg até 10",
    "1 000 kg",
    "2x 8GB",
    "180 g m²",
    "180g /m²",
    "12 km h",
    "2000 L Hora",
    "10m Quadrados",
    "150 Centímetros Cúbicos",
    "50\" Polegadas",
    "Tam 42 BR",
    "Tam 9 US",
    "Tam 37 38 39",
    "Tam 34 à 39",
    "Tam P, M",
    "30 *40cm",
    "P M G GG",
    "G - GG",
    "Tam P à G",
  ]
  for measure in measures { expect_all_or_nothing(context, measure) }
}

expect arno_shop.barest("Blusa Tam P, M, G") == "Blusa Tam P, M G"

test "sales talk that begins with a number is no part of a measure" {
  title = "Tênis Tam 42{each(" ", ", ", " - ", " * ")}{each("12x Sem Juros", "50% OFF")}"
  expect arno_shop.barest(title) == "Tênis"
}

test "a size may still go from beside another number" {
  expect arno_shop.barest("Celular Modelo 13 - 128GB") == "Celular Modelo 13"
  expect arno_shop.barest("Garrafa Kit 2 500ml") == "Garrafa Kit 2"
  expect arno_shop.barest("Garrafa 500ml - 12 Unidades") == "Garrafa 12 Unidades"
  expect arno_shop.barest("Espelho 60cm Quadrado") == "Espelho Quadrado"
}

table Prefix | text: Str {
  nothing    | ""
  hash       | "#"
  with_count | "c/"
  numbered   | "Nº"
  minus      | "-"
  point      | "."
}

test "a number keeps an unknown unit, whatever signs it's written with" (
  context: Context,
  prefix: Prefix,
  link: Link?,
  is_fraction: Bool,
) {
  first = if link is some(between) { "1{between.sign}" } else { "" }
  measure = "{prefix.text}{first}{if is_fraction { "¾" } else { "12" }} Zun"
  expect arno_shop.barest(context.around("Zun Fio {measure}")).contains(measure)
}

expect arno_shop.barest("Galaxy Celular A15 Galaxy") == "Galaxy Celular A15"

test "a word of the product is still there, unless each mention was in an approved term" (
  context: Context,
  between: List<Part>,
  tie: Tie,
) {
  for word in ["Aço", "Inoxidável"] {
    middle = between.map(part => " {part.text}").join("")
    title = context.around("{tie.before}Aço Inoxidável{tie.after}{middle} Cabo {word} Forte")
    expect arno_shop.barest(title).contains(word)
  }
}

test "a word that's only about its neighbor stays with each neighbor" (context: Context) {
  set_time_limit(120s)
  for word in ["Sem", "Anti", "Zero", "Baixo", "Alta", "Free", "Livre", "Macho", "Femea"] {
    phrase = "Za {word} Zb Zc {word} Zd"
    expect arno_shop.barest(context.around(phrase)).contains(phrase)
  }
}

// There are so few of these that a drawn title soon repeats one.
table Token | text: Str | is_product: Bool {
  jug       | "Jarra"   | true
  smooth    | "Lisa"    | true
  strong    | "Forte"   | true
  brand     | "Arno"    | false
  offer     | "Oferta"  | false
  dash      | "-"       | false
}

test "a word goes just when it repeats the first, or follows itself or a repetition" (
  tokens: List<Token>,
) {
  first = tokens.first_where(token => token.is_product) else return
  var kept = List<Str>(), follows_repetition = false
  for at, token in tokens {
    is_allowed = token == first or tokens.get(at - 1) == token or follows_repetition
    is_repetition =
      tokens[..at].has(token) and (token is :brand or (token.is_product and is_allowed))
    if token.is_product and not is_repetition { kept.push(token.text) }
    follows_repetition = is_repetition
  }

  expect arno_shop.barest(tokens.map(token => token.text).join(" ")) == kept.join(" ")
}

table Dash    | text: Str {
  hyphen      | " -"
  doubled     | " --"
  en          | " –"
  em          | " —"
  after_comma | ", -"
  after_emoji | " 🔥 -"
}

test "a dash before a digit stays for as long as both of its neighbors do" (
  context: Context,
  dash: Dash,
  number: Number,
  unit: Amount?,
  is_range: Bool,
) {
  value = "{number.text}{unit?.unit else ""}"
  first = if is_range { "99kg" } else { "Grau" }

  // With other sizes in the title, neither neighbor can leave as a fact.
  phrase = "{first}{dash.text} {value}"
  expect arno_shop.barest(context.around("Lisa 77cm 88cm Forte {phrase}")).contains(phrase)
  expect arno_shop.barest("Jarra 77cm 88cm Forte Oferta{dash.text} {value}")
    == "Jarra 77cm 88cm Forte {value}"
}

expect arno_shop.barest("Jarra {each("|", "•", "·", "🔥", "- 🔥")} 10 Pares") == "Jarra 10 Pares"

// `spaces` says whether there's one before and after the opening bracket, and then the closing one.
data Brackets { is_square: Bool, spaces: [Bool; 4] }

fn Brackets.around(self, inside: Str) -> Text {
  gaps = @spaces.map(is_space => if is_space { " " } else { "" })
  (opening, closing) = if @is_square { ("[", "]") } else { ("(", ")") }

  // A bracket with a word on both of its sides would just be part of one longer word.
  before = if @spaces[1] { gaps[0] } else { " " }
  after = if @spaces[2] { gaps[3] } else { " " }
  "{before}{opening}{gaps[1]}{inside}{gaps[2]}{closing}{after}"
}

fn Brackets.spaced(self) -> Brackets {
  Brackets { ..self, spaces: [@spaces[0], true, true, @spaces[3]] }
}

test "brackets go with all that's between them, however they're spaced" (
  inner: Brackets,
  outer: List<Brackets>,
  has_dash: Bool,
) {
  set_time_limit(120s)
  pieces: List<Str> = [
    "Oferta",
    "Frete Grátis",
    "Azul Royal",
    "Cor Azul",
    "30 x 40 cm",
    "Arno",
    "🔥",
    "",
    "Oferta Promoção",
    "Oferta, Frete Grátis - Promo",
  ]
  groups = pieces.map(piece => inner.around(piece))
    + [inner.spaced().around("Arno Azul - 5 kg, Oferta Jarra")]
  for group in groups {
    var nested = copy group
    for brackets in outer { nested = brackets.spaced().around(nested) }
    expect arno_shop.barest("Jarra{if has_dash { " - " } else { "" }}{nested}Lisa") == "Jarra Lisa"
  }
}

test "no cut leaves brackets empty, or takes only one of a pair" (
  groups: List<(List<Part>, Brackets?)>,
  excess: u8,
) {
  var title = "Jarra"
  for (parts, brackets) in groups {
    if parts.is_empty() { continue }
    inside = parts.map(part => part.text).join(" ")
    title.add(if brackets is some(pair) { pair.around(inside) } else { " {inside} " })
  }

  limit = title.char_count() - Int(excess) % title.char_count()
  catalog = "titulo;categoria;marca\n{title};nothing;\n;nothing;Arno"
  short = match arno_shop.trim_file(catalog, limit).1[0] {
    :shortened(change) => change.title.replace(" ", "")
    :left_whole(:too_long(shortest)) => shortest.replace(" ", "")
    else => return
  }

  expect not short.contains("()") and not short.contains("[]")
  expect short.count("(") == short.count(")") and short.count("[") == short.count("]")
}

table SizeLabel | text: Str {
  spelled       | "Tamanho"
  short         | "Tam."
  with_colon    | "TAM:"
  opened        | "no Tamanho"
  numbering     | "Numeração"
  ordinal       | "Nº"
}

test "a labeled number stays before any word that could be its unit, whatever its field says" (
  context: Context,
  label: SizeLabel,
  number: Number,
  unit: UnknownPhrase,
  is_in_field: Bool,
  was_said_before: Bool,
) {
  labeled = "{label.text} {number.text}"
  measure = "{labeled} {unit.text()}"
  title = context.around(if was_said_before { "{labeled} - {measure}" } else { measure })
  expect arno_shop.barest(title, size_field: if is_in_field { number.text } else { "" })
    .contains(measure)
}

test "a labeled number goes only before the end, punctuation, sales talk, a brand or a color" {
  label = each(SizeLabel.all).text
  for next in [
    "", ", Lisa", ". Lisa", " - Lisa", " (Lisa)", " Oferta Lisa", " Arno", " Azul Naval",
  ] {
    expect not arno_shop.barest("Jarra {label} 42{next}", size_field: "42").contains("42")
  }

  for next in [" Lisa", " ½", " 220V", " Desconto 10%", " Jarra"] {
    expect arno_shop.barest("Jarra {label} 42{next}", size_field: "42").contains("{label} 42")
  }
}

expect arno_shop.barest("Jarra Tam {each("GG", "M", "2XL", "14 oz", "5kg")} Lisa") == "Jarra Lisa"

test "a measure stays before its name, even if either was said before" (
  context: Context,
  name: MeasureName,
  spelling: Spelling,
  measure: Measure,
  is_in_phrase: Bool,
  was_measure_said: Bool,
) {
  named = "{measure.text} {name.spelled(spelling)}"
  earlier = if was_measure_said { "{measure.text} " } else { "" }
  title = context.around("Lisa {earlier}{if is_in_phrase { "de " } else { "" }}{named}")
  expect arno_shop.barest(title).contains(named)
    and arno_shop.barest("{name.text} {title}").contains(named)
}

table WeightName | text: Str {
  net            | "Peso Líquido"
  gross          | "Peso Bruto"
  capitals       | "PESO LIQUIDO"
  with_colon     | "Peso Bruto:"
}

test "a weight stays after all of its name, even if that was said before" (
  context: Context,
  name: WeightName,
  measure: Measure,
  is_in_phrase: Bool,
) {
  named = "{name.text} {measure.text}{if is_in_phrase { " Cada" } else { "" }}"
  title = context.around("Lisa {named}")
  for first in ["Pote"] + name.text.words().list() {
    expect arno_shop.barest("{first} {title}").contains(named)
  }
}
