// Two different titles never become identical, even if their limits differ.
import server/scenarios
import ./helpers/command { expect_rows }
import ./helpers/shop { Shop, bela_shop, mixed_shop }

test "a title never becomes one that's in use, even further down or in another case" {
  expect mixed_shop.trimmed(["Caneca Imperdível", "CANECA!"], 12)
    == ["not distinct: Caneca", "fits"]
  expect mixed_shop.trimmed(["Caneca!!!!!!!!!!", "Caneca"], 12) == ["not distinct: Caneca", "fits"]
}

test "some sales talk stays if that keeps two titles apart" {
  expect mixed_shop.trimmed(
    ["Copo Imperdível Promo", "Copo Imperdível Oferta", "Copo Imperdível Promo!"],
    11,
  ) == ["Copo", "Copo Oferta", "Copo Promo!"]
}

test "sales talk is spared before a repetition is" {
  expect mixed_shop.trimmed(["Copo Liso", "Copo Liso Copo Imperdível Promo"], 15)
    == ["fits", "Copo Liso Promo"]
}

test "titles that were the same may stay the same" {
  expect mixed_shop.trimmed(["Copo Imperdível", "Copo Imperdível"], 11) == ["Copo", "Copo"]
}

test "a later row keeps some sales talk if that fits, and is otherwise left whole" with scenarios {
  said = expect_rows(
    rows: [
      ("Caneca Térmica Imperdível Promo;Casa;;;", "Caneca Térmica;Casa;;;"),
      ("Caneca Térmica Frete Grátis Oferta;Casa;;;", "Caneca Térmica Oferta;Casa;;;"),
      ("Caneca Térmica Imperdível Promo;Casa;;;", "Caneca Térmica;Casa;;;"),
      ("Caneca Térmica Envio Imediato;Casa;;;", none),
    ],
    limit: 21,
  )
  expect said.contains("it would look like another product's title")
}

test "two words with one abbreviation don't make two titles the same" {
  expect mixed_shop.trimmed(["Motor Controle", "Motor Contínuo"], 13)
    == ["Motor Cont.", "Mot. Contínuo"]
  expect mixed_shop.trimmed(["Motor Controle", "Motor Contínuo"], 11)
    == ["Motor Cont.", "not distinct: Motor Cont."]
}

test "a mention stays if that keeps two titles apart" {
  expect bela_shop.with_terms("Leve,Lisa").trimmed(["Bota Leve Lisa", "Bota Lisa Leve"], 9)
    == ["Bota Lisa", "Bota Leve"]
}

// Each title comes with its own limit.
fn trimmed_to(rows: [(Str, Int)]) -> List<Text> {
  shop = Shop { categories: rows.map(row => "up to {row.1};produto;{row.1}\n").join("") }
  shop.trimmed_rows(rows.map(row => shop.row(row.0, category: "up to {row.1}")), limit: 60)
}

test "one title may fit in one row, and be shortened in others" {
  title = "Copo Promo Oferta"
  expect trimmed_to([(title, 17), (title, 10), (title, 4), (title, 3)])
    == ["fits", "Copo Promo", "Copo", "too long: Copo"]
}

test "a title that fits in another row still can't become a different one that looks like it" {
  expect trimmed_to([("Caneca - !", 10), ("Caneca", 10), ("Caneca - !", 6)])
    == ["fits", "fits", "not distinct: Caneca"]
}

test "a title never becomes one that's left whole under a lower limit, in either order" {
  whole = each("Copo Liso", "COPO LISO")
  expect trimmed_to([(whole, 5), ("Copo Liso Oferta", 9)])
    == ["too long: {whole}", "not distinct: Copo Liso"]
  expect trimmed_to([("Copo Liso Oferta", 9), (whole, 5)])
    == ["not distinct: Copo Liso", "too long: {whole}"]
}

test "some sales talk stays if that keeps a title apart from one that's left whole" {
  expect trimmed_to([("Copo Liso Imperdível Promo", 15), ("Copo Liso", 5)])
    == ["Copo Liso Promo", "too long: Copo Liso"]
}

test "a row is kept apart from one that's left whole in another category" with scenarios {
  said = expect_rows(
    rows: [
      ("Panela de Pressão Funda Imperdível Promo;Casa;;;", "Panela de Pressão Funda Promo;Casa;;;"),
      ("Panela de Pressão Funda;Outlet;;;", none),
    ],
    required: "categoria;obrigatorios;limite\nCasa;produto;30\nOutlet;produto;20\n",
  )
  expect said.contains("row 3: LEFT WHOLE (limit 20)")
}

test "a title that's left whole for another's sake is kept from others in turn" {
  expect trimmed_to([("Copo Liso Promo Promo", 15), ("Copo Liso Promo", 9), ("Copo Liso", 5)])
    == ["not distinct: Copo Liso Promo", "not distinct: Copo Liso", "too long: Copo Liso"]
}

test "a title that's shortened leaves its old form free, in either order" {
  expect trimmed_to([("Copo Promo Oferta", 10), ("Copo Promo", 4)]) == ["Copo Promo", "Copo"]
  expect trimmed_to([("Copo Promo", 4), ("Copo Promo Oferta", 10)]) == ["Copo", "Copo Promo"]
}

test "the earlier row gets a title that two want, whichever has the lower limit" {
  (first, second) = each((4, 8), (8, 4))
  expect trimmed_to([("Copo Promo", first), ("Copo Oferta", second)])
    == ["Copo", "not distinct: Copo"]
}

test "a title that's left whole isn't kept from a row that has no room for it" {
  expect trimmed_to([("Copo Imperdível", 8), ("Copo!!!!!!!!", 8), ("Jarra", 100)])
    == ["Copo", "not distinct: Copo", "fits"]
}

test "a later row gets a title if it would otherwise be left looking like the earlier one's" {
  expect trimmed_to([("Copo Imperdível", 8), ("Copo!!!!", 4)]) == ["not distinct: Copo", "Copo"]
}

// There are so few words that one row's title is often what another's would become.
data Crowded { is_plain: Bool, talk: [Bool; 2], has_sign: Bool, limit: CrowdedLimit }

type CrowdedLimit = Int where 3 <= it <= 24

fn Crowded.title(self) -> Text {
  var title = if @is_plain { "Copo Liso" } else { "Copo" }
  if @talk[0] { title += " Promo" }
  if @talk[1] { title += " Oferta" }
  if @has_sign { title += " !" }
  title
}

test "rows with their own limits never end with one title, unless they began with one" (
  rows: List<Crowded>,
) {
  titles = rows.map(row => row.title())
  results = trimmed_to(List.filled_by(rows.size, at => (titles[at][..], rows[at].limit)))
  finals = List.filled_by(rows.size, at => {
    if results[at].starts_with("Copo") { results[at] } else { titles[at] }
  })

  for at, row in rows {
    expect (results[at] == "fits") == (titles[at].size <= row.limit)
    expect finals[at] == titles[at] or finals[at].size <= row.limit
    for other in 0..at {
      expect finals[other] != finals[at] or titles[other] == titles[at]
    }
  }
}
