// Finds listings of one product that differ only in brand, size or color, so that each keeps the
// facts that tell it from the others.
import xxh
import ./facts { Fact, fact_sets }
import ./pieces { Piece }
import ./readings { Basis }
import ./words { loose_key }

// Returns the words that the piece adds to the product, once they're abbreviated.
pub fn product_words(piece: Piece) -> List<Text> {
  var words = List<Text>()
  if piece.kind is not :product or piece.is_repeat { return words }

  for word in loose_key(piece.short).words() { words.push(word) }
  words
}

// What a title says, whatever its order, padding and abbreviations.
pub data Profile { product: Text, facts: List<(Fact, Text)>, basis: Basis }

pub fn Profile.new(pieces: [Piece], basis: Basis) -> Profile {
  var words = List<Text>(), facts = List<(Fact, Text)>()
  for piece in pieces { words.append(product_words(piece)) }

  for fact in Fact.all {
    for piece in pieces {
      if piece.states(fact) { facts.push((fact, piece.key)) }
    }
  }

  words.sort()
  words.dedup()
  Profile { product: words.join(" "), facts, basis }
}

// What a title would say if it were silent about the `hidden` facts.
data View { hidden: List<Fact>, product: Text, facts: List<(Fact, Text)> }

fn View.new(profile: Profile, hidden: [Fact]) -> View {
  facts = profile.facts.filter(each => not hidden.has(each.0))
  View { hidden, product: profile.product, facts }
}

// It's a sum, so a word can be taken out of it without reading the others again.
fn fingerprint(product: Str) -> u64 {
  var sum: u64 = 0
  for word in product.words() { sum = sum +% xxh.xxh64(word) }
  sum
}

// One more product word could be a size or a shade that wasn't recognized, as in "Camiseta M". So
// each profile also counts without any one word, where that leaves the product of some listing.
fn with_near_variants(profiles: [Profile]) -> Set<Profile> {
  products = Set.of(profiles.map(profile => fingerprint(profile.product)))
  var all = Set.of(profiles)
  for profile in profiles {
    whole = fingerprint(profile.product)
    for extra in profile.product.words() {
      if not products.has(whole -% fingerprint(extra)) { continue }
      product = profile.product.words().filter(word => word != extra).join(" ")
      all.add(Profile { product, facts: copy profile.facts, basis: profile.basis })
    }
  }

  all
}

pub type Variants {
  rows: List<List<Profile>>,  // a profile for each of a row's readings
  distinct: List<Profile>,

  // For each view, the positions in `distinct` of what it could describe. Two with each basis are
  // enough, since one of them has other facts than any given row.
  examples: Map<View, List<Size>>,
}

pub fn Variants.new(take rows: List<List<Profile>>) -> Variants {
  all = with_near_variants(rows.flat_map(profiles => profiles))
  var family_sizes = Map<Text, Int>(), examples = Map<View, List<Size>>()
  for profile in all { family_sizes.increment(profile.product) }

  // This saves memory in most catalogs.
  distinct = all.keys().filter(profile => family_sizes[profile.product] > 1)
  for at, profile in distinct {
    for hidden in fact_sets {
      edit found = examples.get_or_insert(View(profile, hidden), [])
      if found.count(other => distinct[other].basis == profile.basis) < 2 { found.push(at) }
    }
  }

  Variants { rows, distinct, examples }
}

// Returns true if, without these facts, the row's title could just as well describe another
// variant.
pub fn Variants.would_confuse(self, row: Size, removed: [Fact]) -> Bool {
  @rows[row].any(own => {
    found = @examples.get(View(own, removed)) else return false
    found.any(
      at => @distinct[at].facts != own.facts and @distinct[at].basis.is_comparable(own.basis)
    )
  })
}
