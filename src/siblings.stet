// Finds listings that differ only in mentions of drop terms, so that each keeps the words that tell
// it from the others.
import ./pieces { Piece }
import ./variants { product_words }
import ./word_list { Mention }

// A title's product words, as they're compared for variants.
pub data Wording {
  words: List<Text> = [],
  rest: Text = "",  // those outside the mentions, which siblings have in common
  mentions: Map<Mention, List<Text>> = Map(),  // those of each mention, in the title's order
}

pub fn Wording.new(parts: [Piece]) -> Wording {
  var wording = Wording {}, rest = List<Text>()
  for part in parts {
    words = product_words(part)
    wording.words.extend(words)
    if part.mention is some(mention) {
      wording.mentions.get_or_insert(mention, []).extend(words)
    } else {
      rest.extend(words)
    }
  }

  rest.sort()
  rest.dedup()
  wording.rest = rest.join(" ")
  wording
}

// Returns, for each family of siblings, the words that all of them have.
fn find_common_words(wordings: [Wording]) -> Map<Text, Set<Text>> {
  claim every wording in wordings {
    result.get(wording.rest) is some(shared) and every word in shared { wording.words.has(word) }
  }

  var common = Map<Text, Set<Text>>()
  for wording in wordings {
    own = Set.of(wording.words)
    common[wording.rest] = if common.get(wording.rest) is some(others) {
      others.intersection(own)
    } else {
      own
    }
  }

  common
}

// No sibling of `own` among `wordings` lacks any of the mention's words.
pub spec fn is_shared(mention: Mention, own: Wording, wordings: [Wording]) -> Bool {
  own.mentions.get(mention) is some(words) and every other in wordings {
    other.rest != own.rest or every word in words { other.words.has(word) }
  }
}

// Returns, for each title, the mentions that tell it from none of its siblings.
pub fn find_shared_mentions(wordings: [Wording]) -> List<List<Mention>> {
  claim result.size == wordings.size
  claim every at, own in wordings {
    every mention in result[at] { is_shared(mention, own, wordings) }
  }

  common = find_common_words(wordings)
  wordings.map(wording => {
    shared = common[wording.rest]
    wording.mentions.keys()
      .filter(mention => wording.mentions[mention].all(word => shared.has(word)))
  })
}
