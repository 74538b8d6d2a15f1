// What the drawn titles are made of. A test knows what each part means, so it can judge a result as
// plain text, with no help from the splitter.

// `column` is the attribute field that a fact belongs in, or else says what the part is.
pub table Part | text: Str        | short: Str     | column: Str {
  steel        | "Aço Inoxidável" | "Inox"         | "product"
  male         | "Masculino"      | "Masc."        | "product"
  female       | "Masculina"      | "Masc."        | "product"
  power        | "1200 W"         | "1200 W"       | "product"
  lidless      | "Sem Tampa"      | "Sem Tampa"    | "product"
  arno         | "Arno"           | "Arno"         | "marca"
  oster        | "Oster"          | "Oster"        | "marca"
  liters       | "1,5 Litros"     | "1,5 L"        | "tamanho"
  area         | "30 x 40 cm"     | "30 x 40 cm"   | "tamanho"
  light        | "5 kg"           | "5 kg"         | "tamanho"
  heavy        | "15 kg"          | "15 kg"        | "tamanho"
  large        | "GG"             | "GG"           | "tamanho"
  fabric       | "LEGGING"        | "LEGGING"      | "product"
  blue         | "Azul Royal"     | "Azul Royal"   | "cor"
  black        | "Preta"          | "Preta"        | "cor"
  offer        | "Oferta"         | "Oferta"       | "padding"
  free         | "Frete Grátis"   | "Frete Grátis" | "padding"
  again        | "Jarra"          | "Jarra"        | "padding"
  dash         | "-"              | "-"            | "padding"
}

// Only whole words count, so "5 kg" isn't in "15 kg".
pub fn Part.is_in(self, title: Str) -> Bool {
  " {title} ".contains(" {@text} ") or " {title} ".contains(" {@short} ")
}

// A phrase is tried among other parts, which may say some of the same things.
pub data Context { before: List<Part>, after: List<Part> }

pub fn Context.around(self, phrase: Str) -> Text {
  (["Jarra"] + @before.map(part => part.text) + [phrase] + @after.map(part => part.text)).join(" ")
}

pub type SmallLimit = Int where 1 <= it <= 60

// No list has every shade, unit or name, so this stands for any word that the program doesn't know.
pub data UnknownWord { letters: List<u8> }

pub fn UnknownWord.text(self) -> Text {
  "Z" + @letters.map(letter => "{Char('a' + letter % 26)}").join("")
}

// An unknown word, perhaps after an opener.
pub data UnknownPhrase { has_opener: Bool, word: UnknownWord }

pub fn UnknownPhrase.text(self) -> Text {
  if @has_opener { "com {@word.text()}" } else { @word.text() }
}

pub table Number | text: Str {
  whole          | "12"
  comma          | "2,5"
  point          | "0.75"
  fraction       | "1/2"
  area           | "30x40"
}

pub table Amount | number: Str | unit: Str {
  milliliters    | "350"       | "ml"
  liters         | "1,5"       | "L"
  cubic          | "2"         | "m³"
  grams          | "5"         | "g"
  kilos          | "1/2"       | "KG"
  pounds         | "10"        | "lbs"
}

pub table Link | sign: Str {
  times        | "x"
  capital      | "X"
  cross        | "×"
  star         | "*"
  hyphen       | "-"
  dash         | "–"
  tilde        | "~"
  slash        | "/"
  comma        | ","
  point        | "."
  to           | " a "
  accented     | " à "
  up_to        | " até "
}

// The ways in which a name can be part of a longer phrase, with `before` as it's abbreviated.
pub table Tie | before: Str         | short: Str      | after: Str {
  alone       | ""                  | ""              | ""
  joiner      | "Fio Masculino da " | "Fio Masc. da " | ""
  opener      | "Linha "            | "Linha "        | ""
  suffix      | ""                  | ""              | " Pro"
  joined      | ""                  | ""              | " de Mesa"
  bracket     | "("                 | "("             | " Lisa)"
}

pub table Praise | text: Str {
  pretty         | "Linda"
  plural         | "Lindos"
  prettiest      | "Lindíssimo"
  incredible     | "INCRIVEL"
  marvelous      | "Maravilhosa"
  sensational    | "Sensacional"
}
