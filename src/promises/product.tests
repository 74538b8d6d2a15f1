// An edited title still says what the product is.
import ./helpers/shop { arno_shop, mixed_shop }
import ./helpers/titles { Context, Part, Praise, SmallLimit, UnknownWord }

test "a sign is no product" {
  expect mixed_shop.trimmed([">>> Oferta <<< Arno 2L"], 10) == ["no product"]
}

test "nor is a color by itself" {
  expect mixed_shop.trimmed([each("Arno Azul Royal ~~~", "Oster Vermelha 2L")], 14)
    == ["no product"]
  expect mixed_shop.trimmed(["Rosa Seca Imperdível", "Água Arno Imperdível"], 14)
    == ["Rosa Seca", "Água Arno"]
}

test "a title of only facts, sales talk and signs is left whole" (
  parts: List<(Part, u8)>,
  limit: SmallLimit,
) {
  signs = `~+=<>()[]#@$_^?'®™→►«»`.char_list()
  var title = "Arno"
  for (part, sign) in parts {
    if part.column == "product" or part is :again { continue }
    title.add(" {part.text} {"{signs[Int(sign) % signs.size]}".repeat(3)}")
  }

  catalog = "titulo;categoria;marca\n{title};nothing;\n;nothing;Arno\n;nothing;Oster"
  expect arno_shop.trim_file(catalog, limit).0 == catalog
}

test "an opener and its word both stay, whatever praise comes between them" (
  context: Context,
  first: Praise,
  second: Praise?,
  extra: UnknownWord,
) {
  set_time_limit(120s)
  praise: Text = if second is some(more) { "{first.text} e {more.text}" } else { first.text }
  word = extra.text()
  for opener in ["com", "c/", "em", "na", "+"] {
    title = arno_shop.barest(context.around("Lisa {opener} {praise} {word}"))
    expect title.contains("Lisa {opener} ") and title.contains(word)
  }
}
