// Keeps track of the titles that are in use, so that no product is given another one's.
import ./words { loose_key }

// Titles are compared loosely, since a buyer sees no difference between "Tênis!" and "TENIS".
pub type Taken {
  pub readonly originals: Map<Text, Text> = Map(),  // the original title behind each loose key
}

pub fn Taken.new() -> Taken { Taken {} }

// Rows that began with exactly the same title may end with the same one.
pub fn Taken.is_free(self, title: Str, original: Str) -> Bool {
  owner = @originals.get(loose_key(title)) else return true
  owner == original
}

pub fn Taken.add(edit self, title: Str, original: Str) {
  _ = @originals.get_or_insert(loose_key(title), original)
}
