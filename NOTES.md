# Notes

## Rules that must always hold
1. A title that's within its own row's limit is never touched, and nor is anything that the seller
   typed in another cell.
2. Every edited title fits its own row's limit, still says what the product is, and keeps the facts
   that its category requires.
3. A title that can't be shortened safely is left whole, and reported.
4. Two different titles never become identical.
5. A fact or a drop term stays if it's what tells a listing from a variant or a sibling, and an
   empty field never hides one of those.
6. A fact that leaves a title is copied into its attribute field, if that's empty. The copy has all
   the letters and digits of its value in the title, in order, and no others.
7. A number stays beside its unit, and sales talk or a drop term never leaves its percentage behind.
8. A model, a pack's count and a named measure stay in the title.
9. A color never leaves a title while the next word could be the rest of its name.
10. A title with two different colors or sizes keeps both.
11. A product word is dropped only as part of a drop term for its row, or as a repetition. A
    repetition is of the title's first product word, or directly after itself or another repetition.
12. Every word of a keep term stays as it was typed.

## Other rules

### The files
- A row may leave off its last cells. One with more cells than the header stops the run. So does an
  unquoted comma in a file that has only one column.
- A cell with a bare inch mark, as in `TV 50"`, is written back in quotes, with the same value.
- A category that's listed twice requires the facts of both rows. An unknown fact is refused.
- A category's limit is read as `--limit` is, so "+40" and "040" are 40, and "40.0" is refused. A
  bad one stops the run even if no row has that category.
- An abbreviation is written exactly as approved, and only where it's shorter. A title may leave out
  the term's accents. A blank or conflicting abbreviation, or a term with a digit, is refused.
  `palavra`, `word` and `abreviatura` also work as headings.
- Two lines of the word list have the same term if they differ only in case, or in punctuation at
  its ends. Accents count. A title may leave out all of a term's accents, but not just some. If
  that makes it match two terms, a keep term wins, and then the one that's spelled as in the title.

### Which row gets a title
- Characters are Unicode code points, as typed. Spaces count, and an edit collapses runs of them.
- If two rows want titles that look the same, the earlier row gets it. The later one keeps one more
  piece or mention, or removes a fact, if that helps. Rows whose titles were exactly the same may
  end with the same title, or with different ones if their limits differ.
- A title that's left whole is kept in that way from any row, earlier or later, whose limit has room
  for it. A title that's shortened leaves its old form free. But "Copo!!!!" with a limit of 4 gets
  "Copo" before an earlier row with a limit of 8 does, since it would otherwise be left looking like
  that row.
- A row's variants may be in any category, and have their words in any order. Words are compared
  once they're abbreviated. Facts can't be removed if the row and a variant differ in those and
  agree in their other facts. Of a mention, only the product words are looked for in its siblings.
- To compare two rows as if both had a field filled, the empty one is taken to hold its title's last
  word such as "G" or "2XL" for a size, or such as "Vinho" for a color. Nothing is written to it.

### What's product, a fact or sales talk
- What's part of a phrase is product, as in "para Samsung", "Até 150 kg", "Sem Nota Fiscal" and
  "com Linda Caixa". That holds after a color or a labeled number too, so "Tam 42" stays before
  "Preto de Couro".
- A color that comes before any product word is product, as in "Rosa Artificial". But a title with
  no other product word is left whole, and a sign such as ">>>" isn't one.
- A brand is the one in the row's field. If that's empty, it's any brand in another row's field, as
  the fields were before the run. A label before any one of its mentions lets such a brand be
  removed, and its repetitions may go even if it stays.
- A size is a length, weight, volume, storage or clothing size. Volts, watts and counts are product.
  "Metros Quadrados" and "Metros Cúbicos" are each one unit.
- A bare "42" is a size only after a label such as "Tam.". "Vinho" is a color after a color and "e",
  "com" or "/", as well as where a label or the row's field says so.
- Digits, an X and any other unit's letters, as in "1000XM" or "905XXL", are read like "667XL". But
  "1XG" to "9XG" are always clothing sizes. After "Nº" or "Número", three digits ("667") or two with
  XL ("60XL") are a model, unless the row's `tamanho` says the same.
- Praise is sales talk, unless it's in a known brand, in a phrase or after a label. "Original",
  "Novo" and "Top" aren't, since each can tell two products apart.

### What stays
- Words that could be two different facts, or a fact and sales talk, stay unless a label settles it.
  So "Vermelha Royal" stays if the brand is Royal. A color inside a longer brand is just the brand.
- An unknown word directly after a label stays, even if it's praise or a repetition: "Marca Linda".
- A size labeled "Nº" stays even after "Tam" has given the same size, but "Nº 36 Nº 36" may lose its
  second half.
- If a title has two sizes, colors or brands in different places, both stay. One that's inside a
  phrase only counts if it's a different color or size, and isn't in a brand. So "Spigen" may go
  from "Capa Spigen para Samsung", and "Preta" from "Tênis Preto de Couro Sola Preta".
- A pack's count may come last, as in "350ml x12". A pack's weight or volume counts as a size, so
  "Lata 350ml Fardo 12 x 350ml" has two, and keeps both.
- A bare number, a dash or comma and a size may be one measure, so all of "Kit 2 - 500ml" stays. The
  size may go from "Kit 2 500ml", or if it's storage, as in "iPhone 13 - 128GB".
- "Tela: 7 pol" is a named measure, but "Tela - 7 pol" and "7 pol, Tela" aren't. The name stays even
  if it's a repetition, as in "Altura Regulável Altura 75 cm".
- After a color, punctuation is a dash, a bar, a bullet, a bracket, an emoji or any of `, ; . : !
  *`. So the color may go from "Azul (Naval)". Other signs, such as `+` and quotes, count as words.
  A color that stays before a word isn't dropped as a repetition, and keeps its other mentions from
  being removed as a fact: "Branco 18L Branco Neve" keeps both.
- A percentage may have a sign or a space, as in "-20%" and "30 %". Hours are a number with h, hs,
  hr, hrs, hora or horas. Brackets, stars and emoji part either from a word, as other punctuation
  does.
- Nothing is dropped or abbreviated if that would put a number beside a unit that isn't its own, so
  "Dois Oferta G" doesn't become "2 G". If only mentions of drop terms keep the two apart, the last
  that would have gone stays.

### Repetitions
- A repetition also needs an earlier piece of the product, which stays, that is the word or begins
  with it. Either may leave out its accents, so "Vovo" repeats "Vovó", but "Vovô" doesn't. A first
  word that an abbreviation would change doesn't count, so "Manga Curta Manga Longa" keeps a
  "Manga".
- For rule 11, the first product word may be a leading color, but not a sign such as ">>>".
  "Directly" allows no dash or comma between. The repetition before may be a fact's, as in "Tênis
  Nike Leve Nike Leve", unless it stays as part of a name, as the second "Branco" does before
  "Frio".
- Zero, Free, Livre, Baixo, Baixa, Alto, Alta, Macho and Fêmea are never repetitions. Nor is a word
  that directly follows a bare number, since it could be a unit that the program doesn't know, as in
  "Cabo 2,5 AWG Fio 1,5 AWG". "c/12" and "½" count, but not "A15" or a size such as "Tam 42".

### Punctuation
- Other punctuation just before a dash that comes before a digit stays or goes with that dash. A bar
  or a bullet is no dash.
- Emptied brackets, round or square, take any dash or comma beside them. Where a bracket touches one
  of several pieces inside it, that piece is product, so "(Oferta Única)" stays. But "(Oferta
  Promoção )" holds only sales talk, and is one piece of it.
- A removed fact or a dropped mention is written without its label or the punctuation at its ends,
  and without brackets, stars or emoji. So "Marca: Dr. Oetker." is saved as "Dr. Oetker", but
  "Tiffany & Co." loses its period.

### The word list
- A piece of sales talk, a repetition or a fact stays whole if any of its words is in a keep term.
- For a drop term, a brand, size or color counts even inside a phrase, so "para Samsung" and "Até
  150 kg" stay. So do a leading color, the rest of a measure, and a label with the word after it.
  A model is one like "667XL" or "Nº 667", so "G203" may go if it's listed.
- A known name such as "Luz Branca" or "5G" may go as a drop term, but it isn't cut in two, and nor
  is a piece of sales talk. A mention stays if it runs from one pair of brackets into the next.
- The number in "1200 W" is a bare one, since watts aren't a size. So "Leve 1200 W" keeps its
  "Leve", but "Leve 1200W" may not.
- A mention that's all sales talk or repetition goes in that step, even if a sibling lacks it, and
  gets no line in the report. But no word of it goes as a repetition if it has a percentage in it or
  beside it.
