#!/bin/sh
# Runs the built program on a large catalog, on one product with thousands of variants, and on
# enormous titles.
set -eu

printf 'termo;abreviacao\naço inoxidável;Inox\n' > abbreviations
printf 'categoria;obrigatorios\nCasa;produto\n' > required
more_options=

# Trims the file `in`, and checks the report's last line and that no two titles are the same.
# $2 is the most seconds that it may take.
expect_summary() {
  timeout "${2:-120}" "$PROGRAM" in -a abbreviations -r required $more_options --out out 2> report \
    || [ $? = 1 ] || { echo "failed or ran out of time before: $1"; exit 1; }
  [ "$(tail -n 1 report)" = "$1" ] || { echo "expected $1, but got $(tail -n 1 report)"; exit 1; }
  [ -z "$(cut -d ';' -f 1 out | sort | uniq -d)" ] || { echo 'two titles are the same'; exit 1; }
}

# Writes a catalog of $1 rows, with each row's number in place of the %d in the title $2.
write_catalog() {
  awk -v rows="$1" -v title="$2" 'BEGIN {
    print "titulo;categoria;marca;tamanho;cor"
    for (row = 1; row <= rows; row++) printf title ";Casa;Arno;;\n", row
  }' > in
}

write_catalog 100000 'Oferta Panela de Pressão Arno Modelo P%d Aço Inoxidável Fundo Triplo Panela 4,5 L Vermelha'
expect_summary '0 already fit, 100000 shortened, 0 left whole'

write_catalog 20000 'Garrafa Térmica Arno Aço Inoxidável Parede Dupla Tampa Rosca %d ml Vermelha Oferta'
expect_summary '0 already fit, 20000 shortened, 0 left whole'

awk 'BEGIN {
  print "titulo;categoria"
  print "Copo;Casa"
  printf "Copo"; for (i = 0; i < 30000; i++) printf " Oferta Copo"; print ";Casa"
  printf "Jarra"; for (i = 0; i < 30000; i++) printf " Lisa M%d Azul", i; print ";Casa"
  printf "Pote"; for (i = 0; i < 30000; i++) printf " 1 x"; print ";Casa"
  printf "Caixa"; for (i = 0; i < 30000; i++) printf " 1 x"; print " 5kg;Casa"
  printf "Mesa"; for (i = 0; i < 15000; i++) printf " Azul Naval Altura 5 cm 2x 5kg"; print ";Casa"
}' > in
expect_summary '1 already fit, 1 shortened, 4 left whole'

# A description has been pasted into each row's color.
awk 'BEGIN {
  print "titulo;categoria;cor"
  for (row = 1; row <= 200; row++) {
    printf "Panela de Pressão Modelo P%d Aço Inoxidável Fundo Triplo Frete Grátis;Casa;", row
    for (i = 0; i < 800; i++) printf " ótima"
    print ""
  }
}' > in
expect_summary '0 already fit, 200 shortened, 0 left whole' 20

# Whichever cell is enormous, its size and the title's add to the time, and don't multiply it.
for heading in categoria marca tamanho cor descricao; do
  awk -v heading="$heading" 'BEGIN {
    print "titulo;" heading
    printf "Copo"; for (i = 0; i < 10000; i++) printf " Oferta Copo"
    printf ";"; for (i = 0; i < 30000; i++) printf " ótima"; print ""
  }' > in
  expect_summary '0 already fit, 1 shortened, 0 left whole' 20
done

# Deep brackets, many pairs of them, and two enormous titles that differ by one product word.
awk 'BEGIN {
  print "titulo;categoria"
  printf "Copo"; for (i = 0; i < 30000; i++) printf " ("
  printf " Oferta "; for (i = 0; i < 30000; i++) printf ")"; print ";Casa"
  printf "Mesa"; for (i = 0; i < 20000; i++) printf " ( Oferta )"; print ";Casa"
  printf "Jarra"; for (i = 0; i < 60000; i++) printf " Z%d", i; print " Azul;Casa"
  printf "Jarra"; for (i = 0; i < 60000; i++) printf " Z%d", i; print " M;Casa"
}' > in
expect_summary '0 already fit, 2 shortened, 2 left whole' 20

# A long word list, with a line for each of many categories.
more_options='-w words'
awk 'BEGIN {
  print "termo;acao;categoria"
  print "Lacrada;descartar\nSem Óleo;descartar\nAço Inoxidável;manter"
  for (i = 0; i < 30000; i++) printf "Z%d;descartar\nLacrada;manter;C%d\n", i, i
}' > words

write_catalog 100000 'Oferta Panela Arno Modelo P%d Aço Inoxidável Fundo Triplo Lacrada Sem Óleo'
expect_summary '0 already fit, 100000 shortened, 0 left whole'

# These are all siblings.
write_catalog 20000 'Garrafa Térmica Arno Aço Inoxidável Parede Dupla Lacrada Sem Óleo %d ml'
expect_summary '0 already fit, 20000 shortened, 0 left whole'

# Enormous titles with a mention at every turn, and sales talk in deep, tight brackets.
awk 'BEGIN {
  print "titulo;categoria"
  printf "Jarra"; for (i = 0; i < 30000; i++) printf " Z%d", i; print ";Casa"
  printf "Forno"; for (i = 0; i < 20000; i++) printf " Sem Óleo"; print ";Casa"
  printf "Copo"; for (i = 0; i < 20000; i++) printf " (Oferta"
  for (i = 0; i < 20000; i++) printf " Promo)"; print ";Casa"
  printf "Mesa"; for (i = 0; i < 10000; i++) printf " A15 Lacrada G (Oferta"; print ";Casa"
  printf "Pote Lacrada"; for (i = 0; i < 20000; i++) printf " 1 cm x"; print ";Casa"
}' > in
expect_summary '0 already fit, 3 shortened, 2 left whole' 30

# Each row has a category and a limit of its own. Half of the rows would become a title that's left
# whole further down, and so they keep their "Promo".
more_options=
awk 'BEGIN {
  print "categoria;obrigatorios;limite"
  for (i = 0; i < 50000; i++) printf "A%d;produto;%d\nB%d;produto;30\n", i, 52 + i % 4, i
}' > required
awk 'BEGIN {
  print "titulo;categoria"
  title = "Panela de Pressão Funda Tripla Modelo P%05d"
  for (i = 0; i < 50000; i++) printf title " Imperdível Promo;A%d\n", i, i
  for (i = 0; i < 50000; i++) printf title ";B%d\n", i, i
}' > in
expect_summary '0 already fit, 50000 shortened, 50000 left whole'

# Each title would become the next, which is left whole, so it takes a pass for each to find out.
awk 'BEGIN {
  print "categoria;obrigatorios;limite"
  for (i = 0; i < 50; i++) printf "C%d;produto;%d\n", i, 3 + 6 * i
}' > required
awk 'BEGIN {
  print "titulo;categoria"
  for (i = 49; i >= 0; i--) {
    printf "Copo"; for (j = 0; j < i; j++) printf " Promo"; printf ";C%d\n", i
  }
}' > in
expect_summary '0 already fit, 0 shortened, 50 left whole' 20

# In half of the rows, all three fields change how the title is read. The other half are their
# variants, and have no fields.
more_options='-w words'
printf 'categoria;obrigatorios\nCasa;produto\n' > required
awk 'BEGIN {
  print "titulo;categoria;marca;tamanho;cor"
  print "Copo;Casa;Oster;;"
  title = "Camiseta Básica Lacrada Penteada Gola Redonda Modelo P%05d Oster Arno M "
  for (i = 0; i < 3000; i++) printf title "Terracota;Casa;Arno;M;Terracota\n", i
  for (i = 0; i < 3000; i++) printf title "Mostarda;Casa;;;\n", i
}' > in
expect_summary '1 already fit, 0 shortened, 6000 left whole'
