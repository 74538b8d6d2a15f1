// Finds listings of one product that differ only in brand, size or color, so that each keeps the
// facts that tell it from the others.
import xxh
import ./facts { Fact, fact_sets }
import ./pieces { Piece }
import ./words { loose_key }

// Returns the words that the piece adds to the product, once they're abbreviated.
pub fn product_words(piece: Piece) -> List<Text> {
  var words = List<Text>()
  if piece.kind is not :product or piece.is_repeat { return words }

  for word in loose_key(piece.short).words() { words.push(word) }
  words
}

// What a title says, whatever its order, padding and abbreviations.
pub data Profile { product: Text, facts: List<(Fact, Text)> }

pub fn Profile.new(pieces: [Piece]) -> Profile {
  var words = List<Text>(), facts = List<(Fact, Text)>()
  for piece in pieces { words.append(product_words(piece)) }

  for fact in Fact.all {
    for piece in pieces {
      if piece.states(fact) { facts.push((fact, piece.key)) }
    }
  }

  words.sort()
  words.dedup()
  Profile { product: words.join(" "), facts }
}

// What a title would say if it were silent about the `hidden` facts.
data View { hidden: List<Fact>, profile: Profile }

fn View.new(profile: Profile, hidden: [Fact]) -> View {
  View {
    hidden,
    profile: Profile { ..profile, facts: profile.facts.filter(each => not hidden.has(each.0)) },
  }
}

// It's a sum, so a word can be taken out of it without reading the others again.
fn fingerprint(product: Str) -> u64 {
  var sum: u64 = 0
  for word in product.words() { sum = sum +% xxh.xxh64(word) }
  sum
}

// One more product word could be a size or a shade that wasn't recognized, as in "Camiseta M". So
// each profile also counts without any one word, where that leaves the product of some listing.
fn with_near_variants(profiles: [Profile]) -> Set<Profile> {
  products = Set.of(profiles.map(profile => fingerprint(profile.product)))
  var all = Set.of(profiles)
  for profile in profiles {
    whole = fingerprint(profile.product)
    for extra in profile.product.words() {
      if not products.has(whole -% fingerprint(extra)) { continue }
      product = profile.product.words().filter(word => word != extra).join(" ")
      all.add(Profile { product, facts: copy profile.facts })
    }
  }

  all
}

// For each view, the number of different variants that it could describe.
pub type Variants { counts: Map<View, Int> }

pub fn Variants.new(profiles: [Profile]) -> Variants {
  distinct = with_near_variants(profiles)
  var family_sizes = Map<Text, Int>(), counts = Map<View, Int>()
  for profile in distinct { family_sizes.increment(profile.product) }
  for profile in distinct {
    if family_sizes[profile.product] == 1 { continue }  // This saves memory in most catalogs.
    for hidden in fact_sets { counts.increment(View(profile, hidden)) }
  }

  Variants { counts }
}

// Returns true if, without these facts, the title could just as well describe another variant.
pub fn Variants.would_confuse(self, profile: Profile, removed: [Fact]) -> Bool {
  @counts.get(View(profile, removed)) is some(count) and count > 1
}
