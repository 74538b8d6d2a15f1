// Marks the pieces that only say again what an earlier piece has said.
import text_search
import ./facts { Fact }
import ./pieces { Piece }
import ./portuguese { is_unit }
import ./spans { Kind, Span }
import ./words { Word, has_balanced_brackets, has_letter_or_digit }

// A number, a single letter or a "Zero" may mean something else each time that it appears.
fn can_be_repeat(own: [Word]) -> Bool {
  own[0].core.char_count() > 1
    and not own[0].has_digit()
    and not is_unit(own[0])
    and not portuguese.qualifiers.has(own[0])
    and has_balanced_brackets(own)
}

// "Tenis" and "Tênis" are one word, but "Vovó" and "Vovô" aren't.
spec fn is_same_word(a: Str, b: Str) -> Bool {
  a == b or a == text_search.fold(b) or text_search.fold(a) == b
}

// The piece gives the same fact as `other`, or has or begins with the product word that `other` is.
pub spec fn says(piece: Piece, other: Piece, words: [Word]) -> Bool {
  piece.span.kind == other.span.kind and match other.span.kind {
    :product => is_same_word(piece.key, other.key)
      or (words.get(piece.span.start) is some(first) and is_same_word(first.key, other.key))
    :fact(_) => piece.key == other.key
    :filler | :separator | :bracket => false
  }
}

// Each repetition comes after a piece that says the same, and that isn't a repetition itself.
pub spec fn repeats_are_sound(pieces: [Piece], words: [Word]) -> Bool {
  every at, piece in pieces {
    if piece.is_repeat {
      any first in 0..at {
        not pieces[first].is_repeat and says(pieces[first], piece, words)
      }
    }
  }
}

// The piece at `at` is the first of the product that isn't just a sign.
spec fn begins_product(pieces: [Piece], at: Int) -> Bool {
  0 <= at < pieces.size and every other in 0..=at {
    (pieces[other].span.kind is :product and has_letter_or_digit(pieces[other].key))
      == (other == at)
  }
}

spec fn are_same_words(words: [Word], a: Int, b: Int) -> Bool {
  words.get(a) is some(one) and words.get(b) is some(other) and is_same_word(one.key, other.key)
}

// A product word may be a repetition if it repeats the first one, or directly follows itself or
// another repetition. A size or a color may if the title has no different one.
spec fn may_repeat(pieces: [Piece], at: Int, words: [Word]) -> Bool {
  piece = pieces.get(at) else return false
  start = piece.span.start
  match piece.span.kind {
    :product => are_same_words(words, start - 1, start)
      or (at > 0 and pieces[at - 1].is_repeat)
      or any first in 0..pieces.size {
        begins_product(pieces, first) and are_same_words(words, pieces[first].span.start, start)
      }
    :fact(:brand) => true
    :fact(_) => every other in pieces {
      other.span.kind != piece.span.kind or other.key == piece.key
    }
    else => false
  }
}

pub spec fn repeats_are_allowed(pieces: [Piece], words: [Word]) -> Bool {
  every at, piece in pieces { not piece.is_repeat or may_repeat(pieces, at, words) }
}

pub spec fn differ_only_in_repeats(pieces: [Piece], before: [Piece]) -> Bool {
  pieces.size == before.size
    and every at, piece in pieces { piece == Piece { ..before[at], is_repeat: piece.is_repeat } }
}

// The product words that a title has had so far.
type Said { spellings: Set<Text> = Set(), without_accents: Set<Text> = Set() }
  claim every folded in @without_accents {
    any spelling in @spellings { text_search.fold(spelling) == folded }
  }

fn Said.add(edit self, key: Str) {
  claim every spelling in @spellings { spelling == key or (old @spellings).has(spelling) }

  @spellings.add(key)
  @without_accents.add(text_search.fold(key))
}

// "Tenis" repeats "Tênis", but "Vovó" doesn't repeat "Vovô".
fn Said.has(self, key: Str) -> Bool {
  claim if result {
    any spelling in @spellings { is_same_word(spelling, key) }
  }

  @spellings.has(key) or @spellings.has(text_search.fold(key)) or @without_accents.has(key)
}

spec fn is_said(spelling: Str, pieces: [Piece], words: [Word]) -> Bool {
  any piece in pieces {
    piece.span.kind is :product
      and not piece.is_repeat
      and (piece.key == spelling or words.get(piece.span.start)?.key == spelling)
  }
}

spec fn is_stated(kind: Kind, key: Str, pieces: [Piece]) -> Bool {
  any piece in pieces {
    piece.kind == kind and piece.key == key and not piece.is_repeat
  }
}

fn repeats(word: Word, other: Word) -> Bool {
  word.key == other.key
    or word.key == text_search.fold(other.key)
    or text_search.fold(word.key) == other.key
}

// The second "Entrada" says something new in "Entrada HDMI Saída VGA Entrada USB". A piece that's
// held excuses nothing after it, since that could be the rest of its name.
fn is_placed_like_repeat(pieces: [Piece], at: Size, first: Size?, words: [Word]) -> Bool {
  start = pieces[at].span.start
  (first is some(head) and repeats(words[start], words[pieces[head].span.start]))
    or (start > 0 and repeats(words[start], words[start - 1]))
    or (at > 0 and pieces[at - 1].is_repeat and not pieces[at - 1].is_held)
}

fn has_one_value(pieces: [Piece], fact: Fact) -> Bool {
  first = pieces.first_where(piece => piece.kind == :fact(fact)) else return true
  pieces.all(piece => piece.kind != :fact(fact) or piece.key == first.key)
}

pub fn mark_repeats(edit pieces: List<Piece>, words: [Word], spans: [Span]) {
  proved require pieces.size == spans.size
  proved require every at, piece in pieces {
    piece.span == spans[at] and piece.kind == piece.span.kind and not piece.is_repeat
  }

  claim differ_only_in_repeats(pieces, old pieces)
  claim repeats_are_sound(pieces, words) and repeats_are_allowed(pieces, words)

  first_product =
    pieces.find_where(piece => piece.kind is :product and has_letter_or_digit(piece.key))
  has_one_size = has_one_value(pieces, :size)
  has_one_color = has_one_value(pieces, :color)
  var said = Said {}, brands = Set<Text>(), recent = Set<(Kind, Text)>()
  for at, span in spans {
    invariant differ_only_in_repeats(pieces, old pieces)
    invariant repeats_are_sound(pieces, words) and repeats_are_allowed(pieces, words)
    invariant every later in at..pieces.size { not pieces[later].is_repeat }
    invariant every key in brands { is_stated(:fact(:brand), key, pieces[..at]) }
    invariant every (kind, key) in recent { is_stated(kind, key, pieces[..at]) }
    invariant every spelling in said.spellings { is_said(spelling, pieces[..at], words) }

    key = copy pieces[at].key
    pieces[at].is_repeat = match span.kind {
      :product => said.has(key)
        and can_be_repeat(words[span.start..span.end])
        and is_placed_like_repeat(pieces, at, first_product, words)
      :fact(:brand) => not brands.add(key)
      :fact(:size) => has_one_size and not recent.add((span.kind, key))
      :fact(:color) => has_one_color and not recent.add((span.kind, key))
      :filler | :separator | :bracket => false
    }

    // A repetition may be dropped, so in "Vovó Vovo Vovô" the last word can't rely on the second.
    if span.kind is not :product or pieces[at].is_repeat { continue }

    // Nor can "Manga" rely on a "Manga Curta" that may become "MC".
    first = words[span.start]
    is_first_kept = pieces[at].short.starts_with("{first.text()} ")
    said.add(key)
    if is_first_kept { said.add(first.key) }

    // In "Shampoo 300ml Condicionador 300ml", the second size is the conditioner's. So a size or a
    // color only repeats one that has no new product word after it.
    recent = Set()
  }
}
