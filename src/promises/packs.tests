// A pack stays whole, with its count.
import server/scenarios
import ./helpers/command { expect_rows }
import ./helpers/shop { arno_shop, mixed_shop }
import ./helpers/titles { Amount, Context }

test "a pack keeps its count" with scenarios {
  _ = expect_rows([
    (
      "Cerveja Pilsen Puro Malte Heineken Lata Gelada Fardo 12 x 350ml;Casa;Heineken;;",
      "Cerveja Pilsen Puro Malte Lata Gelada Fardo 12 x 350ml;Casa;Heineken;;",
    ),
    ("Refrigerante Guaraná Antarctica Zero Açúcar Garrafa Fardo 6x2L;Marcas;Antarctica;;", none),
    ("Arroz Longo Fino Agulhinha Polido Selecionado Camil Fardo 2x 5kg;Marcas;Camil;;", none),
    (
      "Quadro Decorativo Sala Abstrato Moldura Madeira Vidro 30 x 40 cm;Casa;;;",
      "Quadro Decorativo Sala Abstrato Moldura Madeira Vidro;Casa;;30 x 40 cm;",
    ),
  ])
}

test "a pack is still a size" {
  expect mixed_shop.trimmed(["Suco 1L Fardo 6x1L"], 17) == ["too long: Suco 1L Fardo 6x1L"]
  expect mixed_shop.trimmed(["Suco Arno 6 x 1L", "Suco Oster 6x1L"], 12)
    == ["too long: Suco Arno 6 x 1L", "too long: Suco Oster 6x1L"]
}

table Times | sign: Str {
  lower     | "x"
  upper     | "X"
  cross     | "×"
}

data Pack { count: u8, times: Times, amount: Amount, is_count_last: Bool, spaces: [Bool; 3] }

fn Pack.text(self) -> Text {
  gaps = @spaces.map(is_space => if is_space { " " } else { "" })
  amount = "{@amount.number}{gaps[0]}{@amount.unit}"
  times = "{gaps[1]}{@times.sign}{gaps[2]}"
  if @is_count_last { "{amount}{times}{@count}" } else { "{@count}{times}{amount}" }
}

test "a pack stays whole, however it's spaced" (context: Context, pack: Pack, is_in_field: Bool) {
  size_field = if is_in_field { pack.text() } else { "" }
  expect arno_shop.barest(context.around(pack.text()), size_field).contains(" {pack.text()}")
}

test "two packs with one count each keep it" (pack: Pack, amount: Amount) {
  other = Pack { ..pack, amount }
  title = arno_shop.barest("Jarra Fardo {pack.text()} Fardo {other.text()}")
  expect title.contains(" {pack.text()}") and title.contains(" {other.text()}")
}

test "lengths, storage and a lone amount aren't packs" {
  size = each("30 x 40 cm", "30x40cm", "2 x 5m", "2x8GB", "28cm x 1kg", "5kg")
  expect arno_shop.barest("Jarra Inox {size} Xadrez") == "Jarra Inox Xadrez"
  expect arno_shop.barest("Saco 30x40 5kg XR200") == "Saco 30x40 XR200"
}
