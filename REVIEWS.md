# Reviews
Bugs 1, 2, 3, 5, 10 and 12 have been fixed since, and so has "What isn't a size is saved as one".

## 2027-01-08, of eeae7d1
I read the code and its claims, and ran the built program on:
- about 130 titles made for the edges of the rules, and pairs of variants and siblings;
- category limits that are odd, listed twice, or that make rows clash;
- files with a BOM, CRLF, blank or short rows, stray quotes or a cut end, `--out` through a link or
  at a place that can't be written, and the program piped into itself;
- 1.3 million drawn rows with four limits. None caused a panic, a title over its limit, two titles
  becoming one, or a change to a typed field;
- catalogs of 100,000 rows (8 s, or 17 s with a word list and half left whole), and a title of
  100,000 words (1 s).

I found nothing wrong with category limits. There are seven bugs elsewhere.

### Bugs, worst first
Unless it says otherwise, the limit is 60, the catalog has the columns
`titulo;categoria;marca;tamanho;cor` with the last three empty, and the category requires only
`produto`.

**1. A trim's color is saved as the product's color.**
- Input: `Tênis Casual Masculino Preto de Couro Legítimo com Sola Branca`.
- Right: it's left whole, as it is with `… Macio Preto com Sola Branca`. README.md and NOTES.md say
  that a title with two colors, or two sizes, keeps both.
- Got: `Tênis Casual Masculino Preto de Couro Legítimo com Sola`, with `cor` set to `Branca`, and
  exit code 0. A black shoe is now listed as white.
- Likewise, `Camisa Polo Masculina Piquet Algodão Premium Preta e Gola Branca` gets the `cor`
  `Branca`, and `Mesa de Jantar Retangular Madeira Maciça de 160cm com Tampo 25mm` gets the
  `tamanho` `25mm`.

**2. Sales talk leaves its number behind, which then describes the product.**
- Input: `Barra de Chocolate Meio Amargo Artesanal 80g Cacau Desconto 30%`.
- Right: "Desconto 30%" goes whole, as "30% de Desconto" would, or stays whole. No owner wants a
  title to say something false.
- Got: `Barra de Chocolate Meio Amargo Artesanal 80g Cacau 30%`, and exit code 0.
- Likewise, `Camiseta Básica Masculina Gola Redonda Malha Algodão Desconto 10%` becomes
  `… Algodão 10%`, and `Desodorante Antitranspirante Aerosol Masculino Entrega Rápida 24h` becomes
  `… Masculino 24h`. "20% Desconto" and "Promoção 20%" leave "20%" too.

**3. A listing loses what tells it from its variant, if only one of the two has a field filled in.**
- Input: `Camiseta Básica Masculina Algodão Penteado Gola Redonda Preta M` with the `tamanho` `M`,
  and the same title with `Verde` for `Preta` and an empty `tamanho`.
- Right: both are left whole, as they are if both fields are filled or both are empty. The titles
  differ only in color (rule 11 in NOTES.md, and "similar products" in SPEC.md).
- Got: the first becomes `Camiseta Básica Masculina Algodão Penteado Gola Redonda M`, in either
  order of the rows.
- Likewise for siblings (rule 14). With `Masculina` and `Feminina` as drop terms, take
  `Camiseta Básica Algodão Penteado Fio Trinta Gola Redonda Masculina M` with the `tamanho` `M`, and
  the same title with `Feminina` and an empty `tamanho`. The first loses "Masculina".

**4. A required brand is lost if its field was typed without accents.**
- Input: `Colar Feminino Incrível Joias Ponto de Luz Zircônia Folheado 45cm`, with the `marca`
  `Incrivel Joias`, in a category that requires `marca, produto, tamanho`.
- Right: it's left whole, as it is if the field has the accent. SPEC.md says that required facts are
  kept, and README.md that values are compared regardless of accents.
- Got: `Colar Feminino Joias Ponto de Luz Zircônia Folheado 45cm`, and exit code 0.
- Likewise, with the `marca` `Sao Joao` and `São;S.` approved, the brand is abbreviated in
  `Vela Aromática São João Lavanda Pote de Vidro Artesanal Média`.

**5. Half of a size is removed, and saved as the size.**
- Input: `Chuteira Society Masculina Couro Sintético Costurada Leve Tam 9 ½`.
- Right: "Tam 9 ½" stays or goes whole. README.md says that a size that may be half of a measure
  stays.
- Got: `Chuteira Society Masculina Couro Sintético Costurada Leve ½`, with the `tamanho` `9`.
- Likewise, `Sutiã Feminino Renda com Bojo e Aro Alças Reguláveis Tam 42 DD` becomes
  `… Reguláveis DD`, with the `tamanho` `42`.

**6. A pack is cut in two.**
- Input: `Cerveja Pilsen Puro Malte Extra Gelada Fardo de Latas 350ml 12x`, and
  `Cerveja Pilsen Puro Malte Extra Fardo Fechado Lata 12x ( 350ml )`.
- Right: both are left whole, as they are with "350ml x12" and "12x (350ml)". README.md says that
  all of a pack stays, however it's spaced, and NOTES.md that its count may come last.
- Got: `… Latas 12x` and `… Lata 12x`, each with the `tamanho` `350ml`.

**7. An approved abbreviation isn't used if its term begins in a color or a size.**
- Input: `Lâmpada LED Bulbo Bivolt Alta Potência Soquete E27 9W Branco Frio`, with `Branco Frio;BF`
  approved.
- Right: `Lâmpada LED Bulbo Bivolt Alta Potência Soquete E27 9W BF`, which has 56 characters. That's
  step 3 in README.md, and nothing there or in NOTES.md excepts such a term.
- Got: it's left whole, with exit code 1, and the report gives all 65 characters as "the shortest
  safe title".
- Likewise for `Litros Hora;L/h` in `Bomba Submersa para Aquário e Fonte Silenciosa 2000 Litros Hora`.

### For the owner to decide
These follow the written rules, or fall in gaps that README.md or NOTES.md names, but could hurt a
seller. I saw each, at a limit that the title was over. Are they acceptable?
- **An overlong title can pass as fitting.** In a comma file with the header
  `sku,categoria,titulo,marca,cor`, the short row
  `1,X,Garrafa Térmica Inox Parede Dupla Tampa Rosca com Alça 1,5L Azul Escuro` is read as a title
  that ends in "1". The report says "1 already fit", and the exit code is 0.
- **A fact can be removed and saved nowhere.** If the column is headed `Cor principal`, "Azul" leaves
  the title. The report says NOT SAVED, but the exit code is 0.
- **A minus goes with its neighbor.** "Lente Grau Azul - 2,5" and "Lente Grau Oferta - 2,5" both
  become "Lente Grau 2,5". A spaced decimal comma goes too, outside a size: "1, 5V" becomes "1 5V".
- **What isn't a size is saved as one:** "Mouse Sem Fio 2.4G" gets the `tamanho` `2.4G`. A measure's
  name may also be left alone, as "Peso Líquido" is from "Peso Líquido 5 kg", and "Altura" from
  "20cm Altura".
- **Names lose a word:** "Lanterna Verde", "Ouro Rosa" and "Hot Pink" their color, "Perfume Floral
  Linda" its "Linda", "Ylang Ylang" one "Ylang", and "Porta Retrato Porta Joias" a "Porta". "Pelúcia
  Macia Tigre" gets the `marca` `Tigre` if its category has that brand.
- **Sales talk goes even where it's the product, or is denied.** "Impressora Térmica Nota Fiscal"
  becomes "Impressora Térmica", and "Não Emite Nota Fiscal" becomes "Não Emite".
- **A variant with two unknown words is missed.** "Azul" goes beside an "Off White". A label counts
  as one of the two, so "Cor Preta" goes beside a "Cor Terracota".
- **A keep term that's typed without accents doesn't protect a title that has them.** With
  `Coracao Linda` kept, "Perfume Coração Linda" still loses its "Linda".

## 2027-01-08, a second review, of 535f30b
The code hasn't changed since the review above, so I looked elsewhere. I ran the built program on:
- about 150 titles, mostly with ordinary words that resemble sales talk, a color or a size, and
  variants that spell one fact in two ways;
- files with cells of several lines, ditto marks, tabs, bars, lone CRs, a second header or near-miss
  headings; `--out` at a hard link to an input; a full disk, closed outputs and repeated options;
- 180,000 drawn rows with odd Unicode and brackets, most with abbreviations or a word list. None
  caused a panic or an edited title over its limit. None was left whole at a limit 3 higher than
  one that it was shortened to, and a second run on the output changed nothing;
- 50,000 rows with 67 columns, long descriptions and 10,000 brands (4 s, with the other columns
  intact), and 100,000 rows that compete for the same few titles (11 s).

I found six more bugs, which are numbered on from the first seven.

### Bugs, worst first
The limit, the columns and the required facts are as above. The exit code is 0 unless it's given.

**8. A model or a number loses its "Super" or "Mega" if sales talk comes next.**
- Input: `Placa de Vídeo Gamer GeForce Dual Fan 12GB RTX 4070 Super Promoção`.
- Right: `… RTX 4070 Super`, as with `Super - Promoção`, or else it's left whole. The 4070 is another
  card, and SPEC.md says that similar products stay distinguishable.
- Got: `Placa de Vídeo Gamer GeForce Dual Fan 12GB RTX 4070`, even if another row sells that card as
  `Placa de Vídeo Gamer GeForce Dual Fan RTX 4070 12GB`.
- Likewise, `Roteador Wireless Dual Band Quatro Antenas Gigabit 1200 Mega Oferta` becomes
  `… Gigabit 1200`, though README.md says that a number keeps a unit that the program doesn't know.

**9. Two variants both lose their colors, if they write the same size in different ways.**
- Input: `Garrafa Térmica Inox Parede Dupla Tampa Rosca com Alça 1,5L Preta`, and the same title
  ending in `1,5 Litros Verde`. `Litros;L` is approved, and the category requires `produto, tamanho`.
- Right: both are left whole, as they are if the second has `1,5 L`. They differ only in color (rule
  11 in NOTES.md, which also says that words are compared once they're abbreviated).
- Got: `… com Alça 1,5L` and `… com Alça 1,5 L`. Only a space tells the two bottles apart.
- Likewise for `1,5L` and `1.5L`, with no abbreviations.
- Likewise for a brand that's in both rows' fields but only one title. With the `marca` `Nike`,
  `Tênis Corrida Masculino Leve Amortecido Respirável Macio Preto` loses its "Preto" beside
  `Tênis Nike Corrida Masculino Leve Amortecido Respirável Macio Branco`, which is left whole (exit
  code 1). Without that "Nike", both keep their colors.

**10. After a size label, a number is removed and its unit is left behind.**
- Input: `Luva de Boxe Muay Thai Couro Sintético Velcro Tamanho 14 Onças`.
- Right: "14 Onças" stays, or goes whole as "Tamanho 14 oz" does. SPEC.md says that numbers stay
  beside their units, and README.md that this holds for a unit that the program doesn't know.
- Got: `Luva de Boxe Muay Thai Couro Sintético Velcro Onças`, with the `tamanho` `14`.
- Likewise, `Halter Sextavado Emborrachado Musculação Academia Tamanho 5 Kilos` becomes
  `… Academia Kilos`, and `Barraca Camping Iglu Impermeável com Mosquiteiro Tamanho 4 Pessoas`
  becomes `… Mosquiteiro Pessoas`.

**11. Part of what's sold is removed, and saved as the color.**
- Input: `Cesta Presente Dia dos Namorados Vime Artesanal Vermelha com Vinho`.
- Right: it's left whole, as it is with `com Espumante`. README.md says that a color stays before
  such a word, as in "Preto com Cromado". NOTES.md says that "Vinho" is a fact after a label, or if
  the row's field says so, and here there's neither.
- Got: `Cesta Presente Dia dos Namorados Vime Artesanal`, with the `cor` `Vermelha com Vinho`. The
  gift basket no longer has its wine.
- Likewise, `Kit Cabelos Loiros Profissional Shampoo Matizador Roxo e Creme 300ml` becomes
  `… Shampoo Matizador 300ml`, and `Aliança de Casamento Compromisso Anatômica Lisa Preta com Ouro 18k`
  becomes `… Lisa 18k`.

**12. A drop term leaves its "100%" behind, which then describes the next word.**
- Input: `Camisa Polo Masculina Manga Curta Piquet 100% Original Algodão`, with `Original` as a drop
  term, as it is in example/palavras.csv.
- Right: "100% Original" stays or goes whole. The seller never said that the shirt is pure cotton.
  It's like bug 2, but with the word list and no sales talk.
- Got: `Camisa Polo Masculina Manga Curta Piquet 100% Algodão`.
- Likewise, `Perfume Importado Masculino Amadeirado Eau de Parfum 100% Original` becomes
  `… Eau de Parfum 100%`.

**13. A list of sizes is cut if it's written with bars, bullets or semicolons.**
- Input: `Camiseta Básica Masculina Algodão Penteado Gola Redonda Tam P | M | G`.
- Right: it's left whole, as it is with `Tam P - M - G` or `Tam P, M, G`. README.md says that a list
  of sizes stays.
- Got: `Camiseta Básica Masculina Algodão Penteado Gola Redonda M G`, with the `tamanho` `P`. So the
  title offers two sizes, and the field gives only the third.
- Likewise for `Tam P • M • G` and `Tam P; M; G`. With `M | G | GG`, the `tamanho` is `GG`.

### For the owner to decide
As above, these follow the written rules or fall in named gaps, and I saw each. All exit with 0. Are
they acceptable?
- **A heading that's slightly off is ignored without a word.** Under `Limite de caracteres`, a
  category's limit of 50 isn't used, and a title of 56 characters "already fits". Under `categorias`
  in the word list, one category's drop term is dropped from every row.
- **Ditto marks can hide rows.** If two rows each have a lone `"` in the same column, all that's
  between the marks is read as one cell. An overlong title there is neither shortened nor reported.
- **Only the last `-w` counts.** With two word lists, the first one's keep terms protect nothing.
- **A drop term can leave the word that qualified it.** "Não é Original" becomes "Não é", and "Semi
  Novo" becomes "Semi".
- **A number before a closing quote is read as inches.** `Livro … "Fahrenheit 451"` becomes
  `Livro … "Fahrenheit`, with the `tamanho` `451"`.
- **A word without accents is taken for another that has them.** A cabin bag, "Mala … Bordo 10kg",
  gets the `cor` `Bordo`. With `Pará;PA` approved, "para Sorvete" becomes "PA Sorvete".
- **A shade may be the product's word.** "Banheira … Branca Bebê" loses its "Bebê" to the `cor`.
- **Prata, Nude and Vinho don't count as a second color.** "Relógio … Prata Mostrador Azul" gets the
  `cor` `Azul`, and "Kit … Preto, Nude e Vinho" gets `Preto` and keeps only the other two.
- **An emoji goes even where it means something.** "🚫 Glúten" becomes "Glúten", and
  "Tapete … 150 ✖ 200cm" becomes "Tapete … 150", with the `tamanho` `200cm`.
