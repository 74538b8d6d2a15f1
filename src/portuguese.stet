// The words that the program knows. Any other word is part of the product unless a field names it,
// and then only goes as a repetition or a drop term. So it's safer for sales talk to be missing
// here than for a word to be wrongly listed as that.
import ./phrases { Phrases }
import ./words { Word }

const praise_words = """
  lindo, linda, lindos, lindas, lindíssimo, lindíssima, incrível, maravilhoso, maravilhosa
  sensacional
  """

// The sales talk that describes another word, and isn't a thing that's offered.
pub const praise = Phrases.listed(praise_words)

// "Original", "Novo" and "Top" are left out, since each can tell one product from another.
pub fn sales_talk() -> Phrases {
  var phrases = Phrases.listed("""
    promoção, super promoção, mega promoção, promoção relâmpago, promoção do dia, promo, oferta
    super oferta, mega oferta, oferta relâmpago, oferta do dia, oferta especial, oferta da semana
    liquidação, queima de estoque, queima total, black friday, desconto, super desconto
    imperdível, aproveite, aproveite já, confira, compre já, compre agora, garanta já, só hoje
    últimas unidades, últimas peças, estoque limitado, mais vendido
    mais vendida, campeão de vendas, sucesso de vendas, lançamento, super lançamento, novidade
    frete grátis, frete gratuito, envio grátis, entrega grátis, envio imediato, envio rápido
    envio já, envio hoje, envio em 24h, envio 24h, entrega rápida, entrega imediata
    pronta entrega, à pronta entrega, nota fiscal, nf-e, melhor preço, menor preço, ótimo preço
    preço baixo, preço imbatível, preço de fábrica, direto da fábrica, barato
    super barato, mais barato, alta qualidade, de alta qualidade, ótima qualidade
    de ótima qualidade, excelente qualidade, de excelente qualidade, melhor qualidade
    qualidade garantida, satisfação garantida, top de linha, o melhor do mercado
    {praise_words}
    melhor do mercado, promoção por tempo limitado, oferta por tempo limitado
    frete grátis para todo brasil, frete grátis para todo o brasil, nota fiscal e garantia
    """)
  for percent in 1..100 {
    phrases.add("{percent}% off")
    phrases.add("{percent}% de desconto")
  }

  for installments in 2..=24 { phrases.add("{installments}x sem juros") }
  phrases
}

// These go with the sales talk that follows them, as in "com Frete Grátis".
pub const sales_talk_openers = Phrases.listed("com, c/, em, na, +")

// Names that look like something that could be dropped.
pub const known_names = Phrases.listed("""
  pula pula, pisca pisca, tico tico, reco reco, bora bora, pega pega, mata mata, quebra quebra
  bate bate, lambe lambe, fru fru, tchau tchau, cri cri, incrível hulk, bobina nota fiscal
  talão nota fiscal, cartaz oferta, cartaz promoção, placa oferta, placa promoção
  etiqueta oferta, etiqueta promoção, 2g, 2.4g, 2,4g, 3g, 4g, 5g, 3m
  feijão preto, feijão branco, chá verde, chá preto, chá branco, vinho branco, chocolate branco
  arroz branco, milho verde, ouro branco, pimenta preta, frutas vermelhas, quadro branco, luz branca
  luz amarela, sal rosa, rosa mosqueta, argila verde, argila branca, própolis verde
  """)

// A joiner holds on to the words on both of its sides, as in "Oferta de Natal".
pub const joiners = Phrases.listed("de, do, da, dos, das, e, ou, a, ao, x, ×, /, &, por")

// An opener holds on to the word after it, as in "sem Nota Fiscal" and "para Samsung".
pub const openers = Phrases.listed("""
  com, c/, sem, s/, para, pra, p/, em, no, na, nos, nas, o, os, as, não, até, +, compatível, tipo
  estilo, modelo, linha, sabor, aroma, suporta, anti
  """)

// A suffix holds on to the word before it, as in "13 Pro" and "8GB RAM".
pub const suffixes =
  Phrases.listed("pro, max, plus, ultra, lite, ram, rom, ssd, cada, claro, clara, escuro, escura")

// These are about their neighbor alone, so "Zero Açúcar Zero Lactose" repeats nothing.
pub const qualifiers = Phrases.listed("zero, free, livre, baixo, baixa, alto, alta, macho, fêmea")

const weights_and_volumes = """
  mg, g, gr, grs, kg, kgs, grama, gramas, quilo, quilos, oz, lb, lbs
  ml, l, lt, lts, litro, litros, mililitro, mililitros, m3, m³, metro cúbico, metros cúbicos
  """

// A count times a number with one of these is a pack.
pub const pack_units = Phrases.listed(weights_and_volumes)

const storage = "mb, gb, tb"
pub const storage_units = Phrases.listed(storage)

// Units of length, weight, volume and storage. A number with one of these is a size.
pub const size_units = Phrases.listed("""
  mm, cm, m, mt, mts, km, m2, m², milímetro, milímetros, centímetro, centímetros, metro
  metros, metro quadrado, metros quadrados, pol, polegada, polegadas, ", '', ”
  {weights_and_volumes}, {storage}
  """)

pub const other_units = Phrases.listed("""
  v, volt, volts, w, watt, watts, kw, va, ah, mah, amperes, hz, khz, mhz, ghz, rpm, btu, btus, hp
  cv, psi, bar, mp, dpi, mbps, lm, lúmens, k, %, °, °c, graus, h, hora, horas, min, minutos, dias
  mês, meses, ano, anos, un, und, unid, unidade, unidades, pç, pçs, peça, peças, par, pares
  folhas, fios, cápsulas, caps, lugares, portas, bocas
  """)

pub const hour_units = Phrases.listed("h, hs, hr, hrs, hora, horas")

pub fn is_unit(word: Word) -> Bool { size_units.has(word) or other_units.has(word) }

// One of these may finish a size's unit, as in "2000 Litros Hora" and "Tam 42 BR".
pub const unit_endings = Phrases.listed("""
  quadrados, cúbico, cúbicos, lineares, h, hora, min, minuto, br, bra, eu, eur, uk, us, usa
  """)

// Unlike "a" and "ao", these aren't joiners, since they only hold on to a size.
pub const range_words = Phrases.listed("à, á, até, ~")

// These come before a model as well as a size.
const number_words = "nº, n°, número"
pub const number_labels = Phrases.listed(number_words)

pub const brand_labels = Phrases.listed("marca, da marca")
pub const size_labels = Phrases.listed("tamanho, tam, no tamanho, numeração, {number_words}")
pub const color_labels = Phrases.listed("cor, na cor, de cor")

pub fn is_label(word: Word) -> Bool {
  brand_labels.has(word) or size_labels.has(word) or color_labels.has(word)
}

// Unlike a label, one of these says what was measured, which the size's field wouldn't.
const measure_names = """
  aro, tela, altura, largura, comprimento, profundidade, diâmetro, espessura, capacidade, peso
  """

pub const names_after_measure = Phrases.listed(measure_names)

// Each of these has one word or two.
pub const names_before_measure = Phrases.listed("{measure_names}, peso líquido, peso bruto")

pub const letter_sizes =
  Phrases.listed("gg, xg, xgg, exg, 1xg, 2xg, 3xg, 4xg, 5xg, 6xg, 7xg, 8xg, 9xg")

// These are only sizes after a label, or if the row's own field says so.
pub const doubtful_letter_sizes = Phrases.listed("""
  pp, p, m, g, eg, g1, g2, g3, rn, xs, s, l, xl, xxl, único, pequeno, médio, grande
  """)

pub fn is_letter_size(word: Word) -> Bool {
  letter_sizes.has(word) or doubtful_letter_sizes.has(word)
}

// Each of these takes the endings -o, -a, -os and -as.
const color_stems = ["pret", "branc", "vermelh", "amarel", "rox", "dourad", "pratead"]

// Returns "preto" for "pretas". Any word that isn't such a color is returned as it is.
pub fn masculine_color(key: Str) -> Text {
  for stem in color_stems {
    if key.strip_prefix(stem) is "o" | "a" | "os" | "as" { return "{stem}o" }
  }

  key
}

pub const colors = Phrases.listed("""
  {color_stems.map(stem => "{stem}o, {stem}a, {stem}os, {stem}as").join(", ")}
  azul, azuis, azul-marinho, verde, verdes, rosa, cinza, marrom, bege, lilás, pink, bordô, turquesa
  """)

// These are also foods and materials, so they need a label or another color beside them.
pub const doubtful_colors = Phrases.listed("""
  laranja, vinho, prata, ouro, cobre, bronze, creme, café, chocolate, caramelo, mostarda, salmão
  coral, violeta, grafite, chumbo, nude, marsala, gelo, areia
  """)

pub const shades = Phrases.listed("""
  claro, clara, escuro, escura, fosco, fosca, metálico, metálica, neon, pastel, marinho, royal, bebê
  celeste, turquesa, petróleo, tiffany, musgo, militar, oliva, água, limão, menta, bandeira, pink
  choque, chumbo, grafite, mescla, espacial
  """)
