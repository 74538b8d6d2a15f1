// Finds listings that differ only in mentions of drop terms, so that each keeps the words that tell
// it from the others.
import ./pieces { Piece }
import ./readings { Basis }
import ./variants { product_words }
import ./word_list { Mention }

// A title's product words, as they're compared for variants.
pub data Wording {
  words: List<Text> = [],
  rest: Text = "",  // those outside the mentions, which siblings have in common
  mentions: Map<Mention, List<Text>> = Map(),  // those of each mention, in the title's order
  basis: Basis = Basis {},
}

pub fn Wording.new(parts: [Piece]) -> Wording {
  var wording = Wording {}, rest = List<Text>()
  for part in parts {
    words = product_words(part)
    wording.words.extend(words)
    if part.mention is some(mention) {
      wording.mentions.get_or_insert(mention, []).extend(words)
    } else {
      rest.extend(words)
    }
  }

  rest.sort()
  rest.dedup()
  wording.rest = rest.join(" ")
  wording
}

spec fn Wording.is_sibling_of(self, other: Wording) -> Bool {
  @rest == other.rest and other.basis.is_comparable(@basis)
}

// For each family of siblings, the words that all of those with one basis have.
type CommonWords = Map<Text, Map<Basis, Set<Text>>>

spec fn is_counted(wording: Wording, common: CommonWords) -> Bool {
  common.get(wording.rest) is some(family)
    and family.get(wording.basis) is some(shared)
    and every word in shared { wording.words.has(word) }
}

fn find_common_words(rows: [List<Wording>]) -> CommonWords {
  claim every row in rows {
    every wording in row { is_counted(wording, result) }
  }

  var common: CommonWords = Map()
  for row in rows {
    for wording in row {
      own = Set.of(wording.words)
      edit family = common.get_or_insert(wording.rest, Map())
      family[wording.basis] = if family.get(wording.basis) is some(others) {
        others.intersection(own)
      } else {
        own
      }
    }
  }

  common
}

// If `own` has the mention, none of its siblings in `rows` lacks any of the mention's words.
spec fn tells_no_sibling_apart(mention: Mention, own: Wording, rows: [List<Wording>]) -> Bool {
  words = own.mentions.get(mention) else return true
  every row in rows {
    every other in row {
      if other.is_sibling_of(own) {
        every word in words { other.words.has(word) }
      }
    }
  }
}

// It's a mention of the row as it is, and no sibling lacks any of its words in any of its readings.
pub spec fn is_shared(mention: Mention, row: [Wording], rows: [List<Wording>]) -> Bool {
  row.first()?.mentions.has(mention) == true
    and every own in row { tells_no_sibling_apart(mention, own, rows) }
}

fn is_common(mention: Mention, own: Wording, common: CommonWords) -> Bool {
  claim if result and own.mentions.get(mention) is some(words) {
    every other: Wording {
      if is_counted(other, common) and other.is_sibling_of(own) {
        every word in words { other.words.has(word) }
      }
    }
  }

  words = own.mentions.get(mention) else return true
  common[own.rest].all((basis, shared) => {
    not own.basis.is_comparable(basis) or words.all(word => shared.has(word))
  })
}

// Each row has a wording for each of its readings. Returns, for each row, the mentions that tell it
// from none of its siblings.
pub fn find_shared_mentions(rows: [List<Wording>]) -> List<List<Mention>> {
  claim result.size == rows.size
  claim every at, row in rows {
    every mention in result[at] { is_shared(mention, row, rows) }
  }

  common = find_common_words(rows)
  rows.map(row => {
    first = row.first() else return []
    first.mentions.keys().filter(mention => row.all(own => is_common(mention, own, common)))
  })
}
