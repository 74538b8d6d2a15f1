categoria;obrigatorios;limite
Calçados;marca, produto, tamanho;50
Roupas;produto, tamanho;
Cozinha;produto, tamanho;
Áudio;marca, produto;
