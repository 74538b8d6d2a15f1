termo;abreviacao
aço inoxidável;Inox
masculino;Masc.
masculina;Masc.
manga curta;MC
litros;L
com;c/
