// Finds listings that differ only in mentions of drop terms, so that each keeps the words that tell
// it from the others.
import ./pieces { Piece }
import ./variants { product_words }
import ./word_list { Mention }

// A title's product words, as they're compared for variants.
pub data Wording {
  words: List<Text> = [],
  rest: Text = "",  // those outside the mentions, which siblings have in common
  mentions: Map<Mention, List<Text>> = Map(),  // those of each mention, in the title's order
}

pub fn Wording.new(parts: [Piece]) -> Wording {
  var wording = Wording {}, rest = List<Text>()
  for part in parts {
    words = product_words(part)
    wording.words.extend(words)
    if part.mention is some(mention) {
      wording.mentions.get_or_insert(mention, []).extend(words)
    } else {
      rest.extend(words)
    }
  }

  rest.sort()
  rest.dedup()
  wording.rest = rest.join(" ")
  wording
}

// Returns, for each family of siblings, the words that all of them have.
fn find_common_words(wordings: [Wording]) -> Map<Text, Set<Text>> {
  var common = Map<Text, Set<Text>>()
  for wording in wordings {
    own = Set.of(wording.words)
    common[wording.rest] = if common.get(wording.rest) is some(others) {
      others.intersection(own)
    } else {
      own
    }
  }

  common
}

// Returns, for each title, the mentions that tell it from none of its siblings.
pub fn find_shared_mentions(wordings: [Wording]) -> List<List<Mention>> {
  common = find_common_words(wordings)
  wordings.map(wording => {
    shared = common[wording.rest]
    wording.mentions.keys()
      .filter(mention => wording.mentions[mention].all(word => shared.has(word)))
  })
}
