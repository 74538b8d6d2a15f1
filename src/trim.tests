import ./abbreviations { Abbreviations }

fn described(outcome: Outcome) -> Text {
  match outcome {
    :fits => "fits"
    :shortened(change) => change.title
    :left_whole(:no_product) => "no product"
    :left_whole(:too_long(shortest)) => "too long: {shortest}"
    :left_whole(:not_distinct(candidate)) => "not distinct: {candidate}"
  }
}

fn trimmed(titles: [Str], limit: Limit) -> List<Text> {
  abbreviations = Abbreviations.read("termo,abreviacao\ncontrole,Cont.\ncontínuo,Cont.\nmotor,Mot.")
  rules = Rules { limit, vocabulary: Vocabulary { abbreviations } }
  trim_titles(titles.map(title => Listing { title }), rules).map(described)
}

test "only a title that's over the limit is edited" {
  expect trimmed(["Copo  Oferta", "Jarra  Oferta", "Caneca Oferta", ""], 12)
    == ["fits", "Jarra Oferta", "Caneca", "fits"]
}

test "a title that can't be shortened safely is left whole" {
  expect trimmed(["Sofá Couro Sintético Oferta", "Oferta Imperdível!"], 12)
    == ["too long: Sofá Couro Sintético", "no product"]
}

test "a title never becomes one that's in use, even further down or in another case" {
  expect trimmed(["Caneca Imperdível", "CANECA!"], 12) == ["not distinct: Caneca", "fits"]
  expect trimmed(["Caneca!!!!!!!!!!", "Caneca"], 12) == ["not distinct: Caneca", "fits"]
}

test "some sales talk stays if that keeps two titles apart" {
  expect trimmed(["Copo Imperdível Promo", "Copo Imperdível Oferta", "Copo Imperdível Promo!"], 11)
    == ["Copo", "Copo Oferta", "Copo Promo!"]
}

test "titles that were the same may stay the same" {
  expect trimmed(["Copo Imperdível", "Copo Imperdível"], 11) == ["Copo", "Copo"]
}

test "two words with one abbreviation don't make two titles the same" {
  expect trimmed(["Motor Controle", "Motor Contínuo"], 13) == ["Motor Cont.", "Mot. Contínuo"]
  expect trimmed(["Motor Controle", "Motor Contínuo"], 11)
    == ["Motor Cont.", "not distinct: Motor Cont."]
}
