termo;acao;categoria
Lacrado;descartar;
Original;descartar;
Original;manter;Áudio
Perfume Linda;manter;
