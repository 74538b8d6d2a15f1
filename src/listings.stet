// A catalog's row, and the seller's rules that its title is read and shortened by.
import ./categories { Categories }
import ./cuts { Limit }
import ./facts { Fields, Hints }
import ./pieces { Piece, split_title }
import ./spans { Vocabulary }
import ./stock { Stock }
import ./word_list { WordList }

pub data Listing { title: Text, category: Text = "", fields: Fields = Fields {} }

pub data Rules {
  limit: Limit,  // for a category that has none of its own
  vocabulary: Vocabulary,
  categories: Categories,
  stock: Stock,
  word_list: WordList = WordList.empty(),
}

pub fn Listing.limit(self, rules: Rules) -> Limit {
  rules.categories.limit(@category) else rules.limit
}

pub fn Listing.hints(self, rules: Rules) -> Hints { Hints(@fields, rules.vocabulary.brands) }

pub spec fn Listing.pieces(self, rules: Rules) -> List<Piece> {
  split_title(@title, @hints(rules), rules.vocabulary)
}
