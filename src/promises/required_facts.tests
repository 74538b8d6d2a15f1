// A fact that the category requires stays, even if its words could be read as something else.
import ./helpers/shop { Category, arno_shop, mixed_shop }
import ./helpers/titles { Context, Tie }

test "a required fact stays, and an unknown category requires them all" {
  expect mixed_shop.trimmed(["Blusa Arno Azul GG"], 13, "roupas") == ["Blusa Azul GG [Arno]"]
  expect mixed_shop.trimmed(["Blusa Arno Azul GG"], 12, "roupas") == ["too long: Blusa Azul GG"]
  expect mixed_shop.trimmed(["Blusa Arno Azul GG Promo"], 13, "ropas")
    == ["too long: Blusa Arno Azul GG"]
}

test "a required fact stays even if its words could be something else" {
  (title, color) =
    each(("Vestido Longo Coral", "Coral"), ("Blusa Algodão 96% Off White", "Off White"))
  listing = mixed_shop.row(title, color_field: color, category: "roupas")
  expect mixed_shop.trimmed_rows([listing], 18) == ["too long: {title}"]
}

test "a required brand doesn't leave as a color's shade" {
  listing = mixed_shop.row("Gelatina Vermelha Royal", brand_field: "Royal", category: "branded")
  expect mixed_shop.trimmed_rows([listing], 22) == ["too long: Gelatina Vermelha Royal"]
}

// Each of these could be read as another kind of piece, alone or with the words before it.
table Lookalike | before: Str | name: Str {
  shade         | "Azul "     | "Tiffany"
  companion     | "Verde e "  | "Coral"
  color         | ""          | "Pink"
  shaded        | ""          | "Rosa Choque"
  letters       | ""          | "XG"
  length        | ""          | "2M"
  praise        | ""          | "Maravilhosa"
  repeated      | "Casa com " | "Linda Casa"
  opened        | "Lar com "  | "Promo Lar"
  discount      | "96% "      | "Off White"
  sale          | "Super "    | "Oferta Boa"
}

test "a required brand or color stays, whatever else its words could be" (
  context: Context,
  lookalike: Lookalike,
  is_own_brand: Bool,
) {
  name = lookalike.name
  title = context.around("{lookalike.before}{name}")
  expect arno_shop.barest(title, brand_field: name, category: "branded").contains(name)
  expect arno_shop.barest(title, brand_field: "", other_brand: name, category: "branded")
    .contains(name)

  brand_field = if is_own_brand { name } else { "" }
  expect arno_shop.barest(title, "", name, brand_field, other_brand: name, category: "colored")
    .contains(name)
}

test "so does a required color or size that has no field, and is also a brand" (context: Context) {
  facts: List<(Str, Category)> = [("Pink", :colored), ("XG", :sized), ("2M", :sized)]
  for (name, category) in facts {
    expect arno_shop.barest(context.around(name), brand_field: name, category: category.name)
      .contains(name)
  }
}

test "a label, or being only a part of a brand, settles what a word is" {
  expect arno_shop.barest("Jarra Cor Coral", brand_field: "Coral") == "Jarra"
  expect arno_shop.barest("Jarra Marca Pink", brand_field: "Pink") == "Jarra"
  expect arno_shop.barest("Jarra Ouro Verde", brand_field: "Ouro Verde") == "Jarra"
  expect arno_shop.barest("Jarra da Arno Jarra da Arno") == "Jarra da Arno"
}

expect arno_shop.barest("Blusa Algodão 96% Off White") == "Blusa Algodão 96% Off White"

test "a brand is written as it was typed, wherever it stands" (context: Context, tie: Tie) {
  for brand in ["Clube Masculino", "Aço Inoxidável Sul", "Mil Litros"] {
    title = context.around("Lisa {tie.before}{brand}{tie.after}")
    expect arno_shop.barest(title, brand_field: brand, category: "branded")
      .contains("{tie.short}{brand}")
  }
}
