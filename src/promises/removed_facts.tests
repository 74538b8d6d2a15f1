// A fact leaves a title only as a last step, and is copied into its field if that's empty.
import csv
import server/scenarios { CommandResult, run_command, write_file }
import ./helpers/catalogs { Field, Item, Layout, catalog_of, check_catalog }
import ./helpers/command { expect_rows, fitting, with_tool }
import ./helpers/shop { arno_shop, mixed_shop }
import ./helpers/titles { Part }

test "facts go last, and as few as possible" {
  title = "Motor Arno 2 Litros Cor Azul Promo"
  expect mixed_shop.trimmed([title], 27) == ["Mot. Arno 2 Litros Cor Azul"]
  expect mixed_shop.trimmed([title], 26) == ["Motor Arno 2 Litros [Azul]"]
  expect mixed_shop.trimmed([title], 17) == ["Motor Arno [2 Litros] [Azul]"]
  expect mixed_shop.trimmed([title], 5) == ["Motor [Arno] [2 Litros] [Azul]"]
  expect mixed_shop.trimmed([title], 3) == ["too long: Mot."]
}

test "a fact stays if its field says something else, or if the title has two" {
  listing = mixed_shop.row("Jarra Preta", color_field: "preto")
  expect mixed_shop.trimmed_rows([listing], 9) == ["Jarra [Preta]"]
  expect mixed_shop.trimmed_rows([mixed_shop.row("Jarra Preta", color_field: "Azul")], 9)
    == ["too long: Jarra Preta"]
  expect mixed_shop.trimmed(["Jarra Azul Tampa Preta"], 21) == ["too long: Jarra Azul Tampa Preta"]
}

// A drawn title often has two facts of a kind, and then neither is removed.
test "a fact leaves only for a field that's empty or says the same" {
  field = each(Field.all)
  part: Part = each(:arno, :oster, :liters, :area, :black, :blue)
  item = Item { parts: [part], brand: field, size: field, color: field }
  check_catalog([item], Layout {}, 5)

  is_edited = arno_shop.trim_file(catalog_of([item]), 5).1[0] is :shortened(_)
  expect is_edited == (field is :empty | :blank or field.says(part))
}

test "removed facts are copied into empty fields, and no other field changes" with scenarios {
  with_tool(() => {
    write_file("required", "categoria,obrigatorios\nCasa,produto\n")
    write_file(
      "jugs",
      """
        titulo,categoria,marca,cor
        "Jarra Arno 1,5 L (Azul)",Casa, ,
        Leiteira Arno Preta,Casa,ARNO
        """,
    )
    expect run_command("jugs -r required --limit 8") == CommandResult {
      stdout: """
        titulo,categoria,marca,cor
        "Jarra",Casa,Arno,Azul
        Leiteira,Casa,ARNO,Preta
        """,
      stderr: """
        row 2: shortened
          was: Jarra Arno 1,5 L (Azul) (23)
          now: Jarra (5)
          marca: Arno (copied to its field)
          tamanho: 1,5 L (NOT SAVED, as there's no such column)
          cor: Azul (copied to its field)
        row 3: shortened
          was: Leiteira Arno Preta (19)
          now: Leiteira (8)
          marca: Arno (already in its field)
          cor: Preta (copied to its field)
        0 already fit, 2 shortened, 0 left whole

        """,
    }
  })
}

test "a fact may leave a catalog that has no column for it, and the report says so" with scenarios {
  with_tool(() => {
    write_file("required", "categoria;obrigatorios\nCasa;produto\n")
    write_file("rows", "titulo;categoria\nCaneca de Porcelana Esmaltada Branca;Casa\n")
    ran = run_command("rows -r required --limit 30")
    expect ran.exit_code == 0
      and ran.stdout == "titulo;categoria\nCaneca de Porcelana Esmaltada;Casa\n"
    expect ran.stderr.contains("cor: Branca (NOT SAVED")
  })
}

test "a color stays if its field has another one, or its category is misspelled" with scenarios {
  said = expect_rows(
    rows: [
      ("Toalha de Banho Felpuda Preta;Casa;;;Azul", none),
      ("Tapete de Sala Felpudo Preto;Casa;;;preta", "Tapete de Sala Felpudo;Casa;;;preta"),
      ("Cortina de Linho Lavável Cinza;Cazza;;;", none),
    ],
    limit: 25,
  )
  expect said.contains("required facts aren't listed")
}

test "a fact is copied as it's spelled" {
  expect mixed_shop.trimmed(["Gelatina Dr. Oetker"], 8) == ["Gelatina [Dr. Oetker]"]
}

test "a removed fact reaches its field as it was typed" with scenarios {
  _ = expect_rows(
    rows: [
      fitting("Fermento;Casa;Dr. Oetker;;"),
      ("Gelatina Diet Marca: Dr. Oetker.;Casa;;;", "Gelatina Diet;Casa;Dr. Oetker;;"),
      ("Caneca Térmica Azul Petróleo;Casa;;;", "Caneca Térmica;Casa;;;Azul Petróleo"),
      (
        "Caixa Plástica 30 cm x 40 cm x 12 cm;Casa;;;",
        "Caixa Plástica;Casa;;30 cm x 40 cm x 12 cm;",
      ),
    ],
    limit: 15,
  )
}

table Mark  | text: Str {
  space     | " "
  period    | ". "
  comma     | ", "
  colon     | ": "
  bang      | "! "
  dash      | " - "
  ampersand | " & "
}

table Wrapping | before: Str | after: Str {
  bare         | ""          | ""
  brackets     | "("         | ")"
  stars        | "**"        | "**"
  labeled      | "Marca: "   | "."
}

test "a field gets the name with what's inside it, and nothing that's around it" (
  marks: List<Mark>,
  wrapping: Wrapping,
) {
  brand = "Za" + marks.map(mark => "{mark.text}Zb").join("")
  title = "Jarra {wrapping.before}{brand}{wrapping.after}"
  text = arno_shop.trim_file("titulo;categoria;marca\n{title};nothing;\n;nothing;{brand}", 5).0
  expect csv.rows(text, ';')[1] == ["Jarra", "nothing", brand]
}

test "another row's brand leaves only after a label, or if it's sold in this category"
    with scenarios {
  _ = expect_rows(
    rows: [
      fitting("Cano PVC Tigre;Canos;Tigre;;"),
      fitting("Jarra Arno;casa;Arno;;"),
      ("Tigre Pelúcia Grande Macio;Casa;;;", none),
      ("Panela Funda Lisa Arno;Casa;;;", "Panela Funda Lisa;Casa;Arno;;"),
      ("Joelho Soldável Marca Tigre;Casa;;;", "Joelho Soldável;Casa;Tigre;;"),
      ("Boneco Macio Amarelo Tigre;Casa;;;", "Boneco Macio Tigre;Casa;;;Amarelo"),
    ],
    limit: 20,
  )
}

table Shelf | category: Str | family: Int {
  plain     | "nothing"     | 0
  respelled | " NÓTHING"    | 0
  other     | "sized"       | 1
}

data Branded { shelf: Shelf, is_arno: Bool, has_label: Bool, has_field: Bool, is_repeated: Bool }

fn Branded.brand(self) -> Str {
  if @is_arno { "Arno" } else { "Oster" }
}

test "a brand reaches an empty field just if a label or the category, as typed, vouches for it" (
  rows: List<Branded>,
) {
  var catalog = "titulo;categoria;marca\n"
  for at, row in rows {
    label = if row.has_label { "Marca " } else { "" }
    again = if row.is_repeated { " {row.brand()}" } else { "" }
    field = if row.has_field { row.brand() } else { "" }
    catalog.add("Jarra Z{at} {label}{row.brand()}{again};{row.shelf.category};{field}\n")
  }

  limit = "Jarra Z{rows.size}".size
  (text, outcomes) = arno_shop.trim_file("{catalog};;Arno\n;;Oster\n", limit)
  saved = csv.rows(text, ';')[1..]
  for at, row in rows {
    is_vouched_for = row.has_label or rows.any(other => {
      other.has_field and other.is_arno == row.is_arno and other.shelf.family == row.shelf.family
    })

    expect saved[at][2] == if is_vouched_for { row.brand() } else { "" }
    if not is_vouched_for {
      expect outcomes[at] is :left_whole(:too_long(shortest))
        and shortest == "Jarra Z{at} {row.brand()}"
    }
  }
}
