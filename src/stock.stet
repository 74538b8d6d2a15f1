// The brands that the seller has in each category, going by the catalog's fields as they were
// typed.
import ./facts { value_key }
import ./words { loose_key }

pub type Stock { brands: Set<(Text, Text)> = Set() }

pub fn Stock.empty() -> Stock { Stock {} }

pub fn Stock.add(edit self, category: Str, brand: Str) {
  @brands.add((loose_key(category), value_key(:brand, brand)))
}

pub fn Stock.has(self, category: Str, brand: Str) -> Bool {
  @brands.has((loose_key(category), value_key(:brand, brand)))
}
