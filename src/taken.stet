// Keeps track of the titles that are in use, so that no product is given another one's.
import ./words { loose_key }

// Titles are compared loosely, since a buyer sees no difference between "Tênis!" and "TENIS".
pub type Taken {
  pub readonly owners: Map<Text, Owner> = Map(),  // by loose key
}

pub type Owner = only(original: Text) | several

pub fn Taken.new() -> Taken { Taken {} }

// Rows that began with exactly the same title may end with the same one.
pub fn Taken.is_free(self, title: Str, original: Str) -> Bool {
  owner = @owners.get(loose_key(title)) else return true
  owner is :only(first) and first == original
}

pub fn Taken.add(edit self, title: Str, original: Str) {
  edit owner = @owners.get_or_insert(loose_key(title), :only(original))
  if owner is :only(first) and first != original { owner = :several }
}

// No row that began with another title can be given this one.
pub spec fn Taken.holds(self, title: Str, original: Str) -> Bool {
  @owners.get(loose_key(title)) is some(owner) and if owner is :only(first) { first == original }
}
