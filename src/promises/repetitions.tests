// A repeated word or fact goes only where it says nothing new.
import server/scenarios
import ./helpers/command { expect_rows }
import ./helpers/shop { arno_shop }
import ./helpers/titles { Context, Part, Tie }

test "a repeated word or size that says something new stays" with scenarios {
  _ = expect_rows([
    ("Adaptador Conversor Entrada HDMI Saída VGA Entrada USB Áudio P2;Casa;;;", none),
    ("Boné Aba Curva Ajustável Masculino New Era New York Yankees MLB;Casa;;;", none),
    ("Torneira Elétrica Parede Cozinha Móvel Quente Frio Branco Frio;Casa;;;", none),
    ("Kit Anilhas Ferro Fundido Pintadas Musculação 5kg, 5kg, 10kg Par;Casa;;;", none),
  ])
}

test "a word may repeat the first one, or follow itself or a repetition" with scenarios {
  _ = expect_rows(
    rows: [
      ("Calça Jeans Masculina Slim Calça Masculina;Casa;;;", "Calça Jeans Masculina Slim;Casa;;;"),
      ("Oferta Camisa Polo Piquet Camisa;Casa;;;", "Oferta Camisa Polo Piquet;Casa;;;"),
      ("Toalha Banho Algodão Algodão Macia;Casa;;;", "Toalha Banho Algodão Macia;Casa;;;"),
      ("Mesa Madeira Pé Madeira Promoção;Casa;;;", "Mesa Madeira Pé Madeira;Casa;;;"),
    ],
    limit: 30,
  )
}

// There are so few of these that a drawn title soon repeats one.
table Token | text: Str | is_product: Bool {
  jug       | "Jarra"   | true
  smooth    | "Lisa"    | true
  strong    | "Forte"   | true
  brand     | "Arno"    | false
  offer     | "Oferta"  | false
  dash      | "-"       | false
}

test "a word goes just when it repeats the first, or follows itself or a repetition" (
  tokens: List<Token>,
) {
  first = tokens.first_where(token => token.is_product) else return
  var kept = List<Str>(), follows_repetition = false
  for at, token in tokens {
    is_allowed = token == first or tokens.get(at - 1) == token or follows_repetition
    is_repetition =
      tokens[..at].has(token) and (token is :brand or (token.is_product and is_allowed))
    if token.is_product and not is_repetition { kept.push(token.text) }
    follows_repetition = is_repetition
  }

  expect arno_shop.barest(tokens.map(token => token.text).join(" ")) == kept.join(" ")
}

test "a word of the product is still there, unless each mention was in an approved term" (
  context: Context,
  between: List<Part>,
  tie: Tie,
) {
  for word in ["Aço", "Inoxidável"] {
    middle = between.map(part => " {part.text}").join("")
    title = context.around("{tie.before}Aço Inoxidável{tie.after}{middle} Cabo {word} Forte")
    expect arno_shop.barest(title).contains(word)
  }
}

test "a word that's only about its neighbor stays with each neighbor" (context: Context) {
  set_time_limit(120s)
  for word in ["Sem", "Anti", "Zero", "Baixo", "Alta", "Free", "Livre", "Macho", "Femea"] {
    phrase = "Za {word} Zb Zc {word} Zd"
    expect arno_shop.barest(context.around(phrase)).contains(phrase)
  }
}
