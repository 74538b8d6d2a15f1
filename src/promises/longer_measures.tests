// A range, a list of sizes or any other measure of several words isn't cut in half.
import ./helpers/shop { arno_shop, mixed_shop }
import ./helpers/titles { Context, Link }

test "half of a measure isn't taken for all of it" {
  title = each(
    "Fralda 5 - 10kg",
    "Fralda 5 à 10 kg",
    "Tapete 30x 40cm",
    "Tapete 30 cm x40",
    "Panela 4, 5L",
    "Caixa 1 000 Litros",
    "Papel 180g m²",
    "Piso 10 m Quadrados",
    "Tênis Tam 42 BR",
    "Blusa Tam P M G",
  )
  expect mixed_shop.trimmed([title], title.char_count() - 1) == ["too long: {title}"]
}

// A measure may leave or stay, but only all of it.
fn expect_all_or_nothing(context: Context, measure: Str) {
  title = arno_shop.barest(context.around("Lisa {measure} Forte"))
  expect title.contains("Lisa {measure} Forte") or title.contains("Lisa Forte")
}

test "two numbers that share a unit aren't parted, however they're linked" (
  context: Context,
  link: Link,
  spaces: [Bool; 3],
  is_weight: Bool,
) {
  gaps = spaces.map(is_space => if is_space { " " } else { "" })
  unit = if is_weight { "kg" } else { "cm" }
  measure = "30{gaps[0]}{link.sign}{gaps[1]}40{gaps[2]}{unit}".replace("  ", " ")
  expect_all_or_nothing(context, measure)
}

test "nor is any other measure of several words" (context: Context) {
  set_time_limit(120s)
  measures: List<Str> = [
    "30cm x40",
    "30cmx 40cm",
    "30cm * 40",
    "5kg até 10",
    "1 000 kg",
    "2x 8GB",
    "180 g m²",
    "180g /m²",
    "12 km h",
    "2000 L Hora",
    "10m Quadrados",
    "150 Centímetros Cúbicos",
    "50\" Polegadas",
    "Tam 42 BR",
    "Tam 9 US",
    "Tam 37 38 39",
    "Tam 34 à 39",
    "Tam P, M",
    "30 *40cm",
    "P M G GG",
    "G - GG",
    "Tam P à G",
  ]
  for measure in measures { expect_all_or_nothing(context, measure) }
}

expect arno_shop.barest("Blusa Tam P, M, G") == "Blusa Tam P, M G"

test "a unit of two words leaves whole, or stays whole in a pack" {
  size = each("10 Metros Quadrados", "1 Metro Quadrado", "2,5 metros cubicos", "1 Metro Cúbico")
  expect arno_shop.barest("Piso Vinílico {size} Liso") == "Piso Vinílico Liso"
  expect arno_shop.barest("Areia Fina 3 x 2 Metros Cúbicos") == "Areia Fina 3 x 2 Metros Cúbicos"
}

test "sales talk that begins with a number is no part of a measure" {
  title = "Tênis Tam 42{each(" ", ", ", " - ", " * ")}{each("12x Sem Juros", "50% OFF")}"
  expect arno_shop.barest(title) == "Tênis"
}

test "a size may still go from beside another number" {
  expect arno_shop.barest("Celular Modelo 13 - 128GB") == "Celular Modelo 13"
  expect arno_shop.barest("Garrafa Kit 2 500ml") == "Garrafa Kit 2"
  expect arno_shop.barest("Garrafa 500ml - 12 Unidades") == "Garrafa 12 Unidades"
  expect arno_shop.barest("Espelho 60cm Quadrado") == "Espelho Quadrado"
}
