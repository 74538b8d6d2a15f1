// Decides which facts a title may do without.
import ./facts { Fact, value_key }
import ./listings { Listing, Rules }
import ./pieces { Piece }
import ./stock { Stock }

pub data Removed { fact: Fact, value: Text }

// Another row's brand may be an ordinary word here, as Tigre is in "Tigre Pelúcia".
fn is_vouched_for(brand: Str, pieces: [Piece], listing: Listing, stock: Stock) -> Bool {
  pieces.any(piece => piece.kind is :fact(:brand) and piece.span.label_size > 0)
    or stock.has(listing.category, brand)
}

// Returns the fact's value, if the title may do without it.
pub fn removable(fact: Fact, pieces: [Piece], listing: Listing, rules: Rules) -> Removed? {
  claim if result is some(removed) {
    removed.fact == fact
      and not rules.categories.requires(listing.category, fact)
      and every piece in pieces {
        if piece.states(fact) { piece.value == removed.value }
      }
      and every piece in pieces {
        if piece.kind == :fact(fact) { not piece.is_held }
      }
  }

  if rules.categories.requires(listing.category, fact) { return none }
  if pieces.any(piece => piece.kind == :fact(fact) and piece.is_held) { return none }

  // If there are two, as in "Blusa Azul Gola Branca", their places say what each one describes.
  [piece] = pieces.filter(piece => piece.states(fact))[..] else return none

  field = listing.fields.get(fact)
  if not field.is_empty() and value_key(fact, field) != piece.key { return none }
  if fact is :brand
      and field.is_empty()
      and not is_vouched_for(piece.value, pieces, listing, rules.stock) {
    return none
  }

  Removed { fact, value: piece.value }
}

// Returns the values of all of these facts, or none if any of them has to stay.
pub fn removals(facts: [Fact], pieces: [Piece], listing: Listing, rules: Rules) -> List<Removed>? {
  claim if result is some(removed) {
    removed.size == facts.size
      and every at, fact in facts { removable(fact, pieces, listing, rules) == removed[at] }
  }

  var removed = List<Removed>()
  for fact in facts { removed.push(try removable(fact, pieces, listing, rules)) }

  removed
}
