# Notes

## Open questions about the spec
- May a drop term go from before a percentage that's sales talk, as in "Lacrado 20% Off"? The ticket
  gives that exception only for sales talk, so the term stays.
- Should an unlisted repetition stay after a percentage? "Suco de Uva 100% Suco Natural" may become
  "Suco de Uva 100% Natural". It still goes, since the owner asked for just the rules given.

## Rules that must always hold
1. A title that's within its own row's limit is never touched, and nor is anything that I typed in
   another cell.
2. Every edited title fits its own row's limit.
3. An edited title still says what the product is, and keeps the facts that its category requires.
4. A number stays beside its unit.
5. Two different titles never become identical.
6. A fact that leaves a title is copied into its attribute field, if that's empty.
7. A title that can't be shortened safely is left whole, and I'm told about it.
8. A color never leaves a title while the next word could be the rest of its name.
9. A model, a pack's count and a named measure stay in the title, with their numbers beside their
   units.
10. A product word is dropped only as a repetition, or as part of a drop term for its row. A
    repetition is of the title's first product word, or directly after itself or another repetition.
11. A fact stays if it's what tells a listing from one of its variants.
12. A copied fact has all the letters and digits of its value in the title, in order, and no others.
13. Every word of a keep term stays as I typed it.
14. A listed word stays if it's what tells a listing from a sibling.
15. Sales talk or a drop term never leaves its percentage behind.
16. A title with two different colors or sizes keeps both.
17. An empty field never hides a variant or a sibling.

## Other rules
- The program can't tell whether "Couro Sintético" may become "Couro", so it reports such a title.
- A fact stays in the title if its attribute field already says something else. Otherwise a black
  shirt whose field says "Azul" would be listed as blue.
- A fact that isn't required may be removed even if the catalog has no column for it. No column is
  added, and the report says NOT SAVED.
- A fact is copied without its label or the punctuation at its ends, and without brackets, stars or
  emoji. So "Marca: Dr. Oetker." is saved as "Dr. Oetker", but "Tiffany & Co." loses its period.
- If a category has no line of required facts, all of its facts are required.
- A category's limit is read as `--limit` is, so "+40" and "040" are 40, and "40.0" is refused. A
  bad one stops the run even if no row has that category. The report gives a category's limit even
  if it equals `--limit`.
- Characters are Unicode code points, as typed. Spaces count, and an edit collapses runs of them.
- A title isn't given a form that differs from another's only in case, accents or punctuation. If
  two want the same form, the earlier row gets it. The later one keeps one more piece, or one more
  mention of a drop term, if that helps.
- A title that's left whole is kept from any row, earlier or later, whose limit has room for it.
  That row keeps one more piece or removes a fact if that helps, and is otherwise left whole too. A
  title that's shortened leaves its old form free. But "Copo!!!!" with a limit of 4 gets "Copo"
  before an earlier row with a limit of 8 does, since it would otherwise be left looking like that
  row.
- Rows whose titles were exactly the same may end with the same title, or with different ones if
  their limits differ.
- A row's variants are the rows that have all of its product words and at most one more, in any
  order and any category. Words are compared once they're abbreviated. Facts can't be removed if the
  row and a variant differ in those and agree in their other facts.
- To compare two rows as if both had a field filled, the empty one is taken to hold its title's last
  word such as "G" or "2XL" for a size, or such as "Vinho" for a color. Nothing is written to it.
- A brand is the one in the row's field. If that's empty, it's any brand in another row's field.
  Such a brand is only removed if a label comes before one of its mentions, or if a row of the same
  category had it in its field before the run. Otherwise it stays, though its repetitions may go.
- Words that could be two different facts, or a fact and sales talk, stay unless a label settles it.
  So "Vermelha Royal" stays if the brand is Royal. A color inside a longer brand is just the brand.
- A recognized brand is never abbreviated, even in a phrase such as "da Rio Grande".
- A size is a length, weight, volume, storage or clothing size. Volts, watts and counts are product.
  "Metros Quadrados" and "Metros Cúbicos" are each one unit.
- A bare "42" is a size only after a label such as "Tam.". "M" or "Vinho" is a fact after a label,
  or if the row's field says so. "Vinho" is also one after a color and "e", "com" or "/".
- An unknown word directly after a label stays, even if it's praise or a repetition: "Marca Linda".
- Digits, an X and any other unit's letters, as in "1000XM" or "905XXL", are read like "667XL". But
  "1XG" to "9XG" are always clothing sizes.
- A size labeled "Nº", "N°" or "Número" stays unless the row's `tamanho` says the same. It stays
  even after "Tam" has given the same size, but "Nº 36 Nº 36" may lose its second half.
- After "Nº" or "Número", three digits ("667") or two with XL ("60XL") are a model, unless the row's
  `tamanho` says the same.
- A pack's count may come last, as in "350ml x12". A pack's weight or volume still counts as a size,
  so "Lata 350ml Fardo 12 x 350ml" has two, and keeps both.
- A bare number, a dash or comma and a size may be one measure, so all of "Kit 2 - 500ml" stays. The
  size may go from "Kit 2 500ml", or if it's storage, as in "iPhone 13 - 128GB".
- A dash directly before a word that begins with a digit is never dropped by itself, and nor is
  other punctuation just before it. They still go with a neighbor that goes. A bar or a bullet is no
  dash.
- When everything between round or square brackets goes, they go too, in the same step, along with
  any dash or comma beside them. Where a bracket touches one of several pieces inside it, that piece
  is product, so "(Oferta Única)" stays. But if they hold only sales talk and punctuation, as in
  "(Oferta, Frete Grátis)" or "(Oferta Promoção )", they're one piece of sales talk.
- A measure's name stays with it even if it's a repetition, as in "Altura Regulável Altura 75 cm".
  "Tela: 7 pol" is a named measure, but "Tela - 7 pol" and "7 pol, Tela" aren't.
- What's part of a phrase is product, as in "para Samsung", "Até 150 kg", "Sem Nota Fiscal" and
  "com Linda Caixa".
- A color that comes before any product word is product, as in "Rosa Artificial".
- If a title has two sizes, colors or brands in different places, both stay. One that's inside a
  phrase only counts if it's a different color or size, and isn't in a brand. So "Spigen" may go
  from "Capa Spigen para Samsung", and "Preta" from "Tênis Preto de Couro Sola Preta".
- After a color, punctuation is a dash, a bar, a bullet, a bracket, an emoji or any of `, ; . : !
  *`. So the color may go from "Azul (Naval)". Other signs, such as `+` and quotes, count as words.
- A color that stays before a word isn't dropped as a repetition, and keeps its other mentions from
  being removed as a fact: "Branco 18L Branco Neve" keeps both.
- Praise is sales talk, unless it's in a known brand, in a phrase or after a label. So "Perfume
  Linda" may lose its "Linda", unless it's a keep term.
- A percentage may have a sign or a space, as in "-20%" and "30 %". Hours are a number with h, hs,
  hr, hrs, hora or horas. Brackets, stars and emoji part either from a word, as other punctuation
  does.
- "Original", "Novo" and "Top" aren't sales talk, since each can tell two products apart.
- A word that directly follows a bare number is never a repetition, since it could be a unit that
  the program doesn't know, as in "Cabo 2,5 AWG Fio 1,5 AWG". "c/12" and "½" count, but not "A15" or
  a size. So "Tênis Leve Tam 42 Tênis" may lose its last word, though it keeps its "Tam 42".
- What follows a color or a labeled number doesn't count as a brand, size, color or sales talk if
  it's part of a phrase. So "Tam 42" stays before "Preto de Couro".
- A repetition also needs an earlier piece of the product, which stays, that is the word or begins
  with it. Either may leave out its accents, so "Vovo" repeats "Vovó", but "Vovô" doesn't. A first
  word that an abbreviation would change doesn't count, so "Manga Curta Manga Longa" keeps a
  "Manga".
- For rule 10, the first product word may be a leading color, but not a sign such as ">>>".
  "Directly" allows no dash or comma between. The repetition before may be a fact's, as in "Tênis
  Nike Leve Nike Leve", unless it stays as part of a name, as the second "Branco" does before
  "Frio".
- A size or a color is never a repetition in a title that also has a different one.
- Zero, Free, Livre, Baixo, Baixa, Alto, Alta, Macho and Fêmea are never repetitions.
- Nothing is dropped or abbreviated if that would put a number beside a unit that isn't its own.
  That includes an abbreviation that's a number, so "Dois Oferta G" doesn't become "2 G".
- A title with no product words is left whole. A sign such as ">>>" isn't one, and nor is a color.
- A required fact that the title never had doesn't stop it from being shortened.
- An abbreviation is written exactly as approved, and only where it's shorter. A title may leave out
  the term's accents. A blank or conflicting abbreviation, or a term with a digit, is refused.
- `palavra`, `word` and `abreviatura` also work as headings in the abbreviations.
- A category that's listed twice requires the facts of both rows. An unknown fact is refused.
- A row may leave off its last cells. One with more cells than the header stops the run. So does an
  unquoted comma in a file that has only one column.
- A cell with a bare inch mark, as in `TV 50"`, is written back in quotes, with the same value.
- `--out` may not be one of the inputs, since dropped words can't be recovered.
- Two lines of the word list have the same term if they differ only in case, or in punctuation at
  its ends. Accents count. A title may leave out all of a term's accents, but not just some. If
  that makes it match two terms, a keep term wins, and then the one that's spelled as in the title.
- A piece of sales talk, a repetition or a fact stays whole if any of its words is in a keep term.
- For a drop term, a brand, size or color counts even inside a phrase, so "para Samsung" and "Até
  150 kg" stay. So do a leading color, the rest of a measure, and a label with the word after it.
  Known names such as "Luz Branca" and "5G" may go. A model is one like "667XL" or "Nº 667", so
  "G203" may go if it's listed.
- For a drop term, a known name or a piece of sales talk is a phrase too, and isn't cut in two.
- A mention stays if it runs from one pair of brackets into the next.
- The number in "1200 W" is a bare one, since watts aren't a size. So "Leve 1200 W" keeps its
  "Leve", but "Leve 1200W" may not.
- If only mentions of drop terms keep a number from another word's unit, the last that would have
  gone stays.
- A mention that's all sales talk or repetition goes in that step, even if a sibling lacks it, and
  gets no line in the report. But no word of it goes as a repetition if it has a percentage in it or
  beside it. Only a mention's product words are looked for in its siblings.
- The report gives a mention without its brackets or the punctuation at its ends, as it does a fact.
