sku;titulo;categoria;marca;tamanho;cor
101;Tênis Nike Revolution 6 Masculino Corrida Tênis Preto Tam 42 Promoção Frete Grátis;Calçados;Nike;;
102;Camiseta Hering Básica Masculina Algodão Manga Curta Gola V Azul Marinho GG;Roupas;;;
103;Camiseta Hering Básica Masculina Algodão Manga Curta Gola V Verde Musgo GG;Roupas;Hering;;
104;OFERTA!!! Panela de Pressão Tramontina Aço Inoxidável Fundo Triplo Indução 4,5 Litros Vermelha;Cozinha;Tramontina;;
105;Caneca de Porcelana 300ml Promoção;Cozinha;;;
106;Fone de Ouvido Bluetooth Sem Fio com Microfone e Cancelamento de Ruído JBL Tune 770NC;Áudio;JBL;;
107;Mouse Gamer Logitech G203 Lightsync RGB Original Lacrado Preto;Informática;Logitech;;
108;Oferta Perfume Linda Floral Desodorante Colônia Feminino 100ml;Beleza;;;
