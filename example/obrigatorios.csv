categoria;obrigatorios
Calçados;marca, produto, tamanho
Roupas;produto, tamanho
Cozinha;produto, tamanho
Áudio;marca, produto
