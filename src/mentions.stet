// Decides which mentions of drop terms a title could do without. It goes word by word, since a
// mention may be only some of a piece, as "Digital" is of "Digital Sem Óleo".
import ./facts { Hints, is_model_or_clothing_size }
import ./facts_in_phrases { find_brand_words, find_colors, find_everywhere, is_known_name }
import ./holds { is_no_name_or_count, name_and_count }
import ./holds/labels { follows_label }
import ./holds/longer_measures { words_after, words_before }
import ./holds/percentages { is_beside_percentage, would_leave_figure }
import ./phrases { Phrases }
import ./pieces { Piece }
import ./portuguese { known_names, is_unit, joiners, openers }
import ./spans { Span, stands_alone }
import ./word_list { Mention }
import ./words { Word, has_letter_or_digit, join_words }

// A position is a word's place in the title.
pub type Positions = Set<Size>

pub fn add_range(edit positions: Positions, start: Size, end: Size) {
  claim every at: Size {
    positions.has(at) == ((old positions).has(at) or start <= at < end)
  }

  for at in start..end { positions.add(at) }
}

pub fn overlaps(positions: Positions, start: Size, end: Size) -> Bool {
  claim result == any at in start..end { positions.has(at) }

  for at in start..end {
    if positions.has(at) { return true }
  }

  false
}

fn find_product_words(words: [Word], pieces: [Piece]) -> Positions {
  var product = Positions()
  for piece in pieces {
    if piece.span.kind is not :product { continue }
    for at in piece.span.start..piece.span.end {
      if not words[at].is_separator() { product.add(at) }
    }
  }

  product
}

// The word at `at` isn't in the piece if that's a fact, and isn't its name or its count.
pub spec fn can_spare(piece: Piece, at: Int, words: [Word], hints: Hints) -> Bool {
  is_no_name_or_count(at, words, piece.span, hints)
    and not (piece.span.kind is :fact(_) and piece.span.start <= at < piece.span.end)
}

// Finds the words that the pieces can't do without. A held piece of the product may have others.
fn find_held_words(words: [Word], pieces: [Piece], hints: Hints) -> Positions {
  claim every piece in pieces {
    every at: Size { result.has(at) or can_spare(piece, at, words, hints) }
  }

  var held = Positions()
  for piece in pieces {
    span = piece.span
    held.extend(name_and_count(words, span, hints))
    if span.kind is :fact(_) or (piece.is_held and span.kind is not :product) {
      add_range(edit held, span.start, span.end)
    }
  }

  held
}

// Finds the words that say what's sold, whichever piece they're in.
fn find_essential_words(words: [Word], pieces: [Piece], sizes: [Span], hints: Hints) -> Positions {
  var colors = Positions()
  for color in find_colors(words, hints) { add_range(edit colors, color.start, color.value.end) }

  var essential = find_brand_words(words, hints).union(colors)
  for size in sizes {
    // "5G" is a name, unless it has a count or the like.
    partners = name_and_count(words, size, hints)
    if partners.is_empty() and is_known_name(words, size.start, size.end) { continue }

    essential.extend(partners)
    add_range(
      edit essential,
      size.start - words_before(words, size),
      size.end + words_after(words, size),
    )
  }

  for at, word in words {
    if is_model_or_clothing_size(word) { essential.add(at) }
    if follows_label(words, at) and not word.is_separator() {
      add_range(edit essential, at - 1, at + 1)
    }
  }

  first_name = find_product_words(words, pieces)
    .keys()
    .first_where(at => has_letter_or_digit(words[at].key) and not colors.has(at))
  if first_name is some(at) { essential.add(at) }
  essential
}

// Finds the words that are in one phrase with the word before, where is_tied doesn't say so.
fn find_phrase_ties(words: [Word], pieces: [Piece], abbreviated: Phrases) -> Positions {
  var ties = Positions(), awaits_word = false
  for at, word in words {
    if known_names.end_of(words, at) is some(end) { add_range(edit ties, at + 1, end) }
    if abbreviated.end_of(words, at) is some(end) { add_range(edit ties, at + 1, end) }

    // In "com Linda Caixa", the opener reaches past the praise.
    if awaits_word { ties.add(at) }
    awaits_word =
      openers.has(word) or joiners.has(word) or (awaits_word and portuguese.praise.has(word))
  }

  for piece in pieces {
    if piece.span.kind is :filler { add_range(edit ties, piece.span.start + 1, piece.span.end) }
  }

  ties
}

// Finds the second word of each pair such as "Windows 11" or "6 Garrafas".
fn find_number_ties(words: [Word], pieces: [Piece], sizes: [Span]) -> Positions {
  var sized = Positions(), ties = Positions()
  for size in sizes { add_range(edit sized, size.start, size.end) }

  product = find_product_words(words, pieces)
  for at, word in words {
    if not word.ends_with_bare_number() or sized.has(at) { continue }
    if at > 0 and product.has(at - 1) { ties.add(at) }
    if product.has(at + 1) { ties.add(at + 1) }
  }

  ties
}

fn is_between_number_and_unit(words: [Word], mention: Mention) -> Bool {
  words.get(mention.start - 1)?.ends_with_digit() == true
    and words.get(mention.end) is some(next)
    and is_unit(next)
}

// Taking "Liso Novo" out of "(Fino Liso) (Novo Lacrado)" would join two pairs of brackets.
fn bridges_brackets(words: [Word]) -> Bool {
  text = join_words(words)
  text.find_in(ascii_set(")]")) is some(closed)
    and text[closed..].find_in(ascii_set("([")) is not none
}

// The word at `at` is in a keep term.
pub spec fn is_kept(at: Int, mentions: [Mention]) -> Bool {
  any mention in mentions {
    mention.action is :keep and mention.start <= at < mention.end
  }
}

pub fn find_kept_words(mentions: [Mention]) -> Positions {
  claim every at: Size { result.has(at) or not is_kept(at, mentions) }

  var kept = Positions()
  for mention in mentions {
    if mention.action is :keep { add_range(edit kept, mention.start, mention.end) }
  }

  kept
}

// A cut before the word at `at` comes between no number and its unit.
pub spec fn parts_no_number_from_unit(words: [Word], at: Int) -> Bool {
  if words.get(at - 1)?.ends_with_digit() == true and words.get(at) is some(next) {
    if is_unit(next) returns is_its_unit { not is_its_unit }
  }
}

// It's a drop term's, parts no number from its unit, has no percentage beside it, and has no word
// that's kept or can't be spared.
pub spec fn is_loose(
  mention: Mention,
  mentions: [Mention],
  words: [Word],
  pieces: [Piece],
  hints: Hints,
) -> Bool {
  mentions.has(mention)
    and mention.action is :drop
    and parts_no_number_from_unit(words, mention.start)
    and parts_no_number_from_unit(words, mention.end)
    and (if is_beside_percentage(words, mention.start, mention.end) returns is_beside {
      not is_beside
    })
    and every at in mention.start..mention.end {
      not is_kept(at, mentions) and every piece in pieces { can_spare(piece, at, words, hints) }
    }
}

// Returns the mentions that may go, in the title's order. Of two that overlap, the earlier in
// `mentions` counts. `abbreviated` has the terms of the approved abbreviations.
pub fn find_loose(
  mentions: [Mention],
  words: [Word],
  pieces: [Piece],
  hints: Hints,
  abbreviated: Phrases,
) -> List<Mention> {
  claim every mention in result { is_loose(mention, mentions, words, pieces, hints) }

  sizes = find_everywhere(:size, words, hints)
  staying = find_kept_words(mentions)
    .union(find_held_words(words, pieces, hints))
    .union(find_essential_words(words, pieces, sizes, hints))
  ties = find_phrase_ties(words, pieces, abbreviated).union(find_number_ties(words, pieces, sizes))

  var loose = List<Mention>()
  for mention in mentions {
    if loose.last() is some(last) and last.end > mention.start { continue }
    may_go = mention.action is :drop
      and not overlaps(staying, mention.start, mention.end)
      and not ties.has(mention.start)
      and not ties.has(mention.end)
      and stands_alone(words, Span { kind: :product, start: mention.start, end: mention.end })
      and not bridges_brackets(words[mention.start..mention.end])
      and not is_between_number_and_unit(words, mention)
      and not would_leave_figure(mention, words, pieces)
    if may_go { loose.push(mention) }
  }

  loose
}
