// No number ends up beside another word's unit. Dropping "Oferta" from "Camiseta Fio 30 Oferta G"
// would make it say 30 grams, so something between the two has to stay. That's a piece if no
// product word is there, and otherwise it may have to be a mention of a drop term.
import ../pieces { Piece }
import ../portuguese { is_unit }
import ../spans { Span }
import ../word_list { Mention }
import ../words { Word, last_word_ends_with_digit, split_words }

fn may_start_with_unit(piece: Piece) -> Bool {
  [piece.text[..], piece.short[..]].any(
    text => split_words(text).first() is some(first) and is_unit(first)
  )
}

fn may_end_with_digit(piece: Piece) -> Bool {
  last_word_ends_with_digit(piece.text)
    or (piece.is_abbreviated() and last_word_ends_with_digit(piece.short))
}

// "Dois Litros" may become "2 L", but "Dois Grande" mustn't become "2 G".
fn would_invent_number(piece: Piece, words: [Word], span: Span) -> Bool {
  is_before_own_unit = words.get(span.end) is some(next) and is_unit(next)
  not is_before_own_unit
    and not words[span.end - 1].ends_with_digit()
    and last_word_ends_with_digit(piece.short)
}

// It's the same piece, except that less of it may be given up.
spec fn keeps_more_than(piece: Piece, was: Piece) -> Bool {
  piece == Piece { ..was, kind: piece.kind, short: piece.short, is_held: piece.is_held }
    and (piece.kind == was.kind or piece.kind is :product)
    and (piece.short == was.short or piece.short == piece.text)
    and (piece.is_held or not was.is_held)
}

// Brackets before the span don't count, since they could go with it.
fn follows_number(words: [Word], span: Span) -> Bool {
  words[..span.start].last_where(word => not word.opens_bracket())?.ends_with_digit() == true
}

// A piece that keeps a number away from someone else's unit becomes part of the product.
pub fn keep_numbers_from_other_units(edit pieces: List<Piece>, words: [Word], spans: [Span]) {
  claim pieces.size == old pieces.size
  claim every at, piece in pieces { keeps_more_than(piece, (old pieces)[at]) }

  var unit_may_come_next = false
  for at, span in reverse spans {
    edit piece = pieces[at]
    if piece.kind is :bracket { continue }
    if unit_may_come_next and follows_number(words, span) {
      piece.kind = :product
      piece.is_held = true
    }

    if unit_may_come_next and would_invent_number(piece, words, span) { piece.short = piece.text }

    always_stays = piece.kind is :product and not piece.is_padding()
    unit_may_come_next = may_start_with_unit(piece) or (unit_may_come_next and not always_stays)
  }
}

// What a walk through a title's parts has passed since the last number, of what outlasts padding.
type Gap =
  | safe               // There's no number, or a word that stays has come after it.
  | open               // Nothing has come after the number.
  | spaced(Mention)    // Only mentions have, and this is the one that would be dropped last.
  | reopened(Mention)  // Another number has come after that spacer, but it may go too.

// The mention that has to stay if a unit is next.
fn Gap.spacer(self) -> Mention? {
  match self {
    :safe | :open => none
    :spaced(spacer) | :reopened(spacer) => spacer
  }
}

fn Gap.after_number(self) -> Gap {
  if @spacer() is some(spacer) { :reopened(spacer) } else { :open }
}

fn Gap.after_mention(self, mention: Mention) -> Gap {
  match self {
    :safe => :safe
    :open | :reopened(_) => :spaced(mention)
    :spaced(spacer) => :spaced(if mention.place > spacer.place { mention } else { spacer })
  }
}

// Finds the mentions that have to stay between a number and a unit. Of several, as in "Tam 42 Leve
// Lisa G", it's the one that would be dropped last.
pub fn find_spacers(parts: [Piece]) -> Set<Mention> {
  var spacers = Set<Mention>(), gap = Gap.safe
  for part in parts {
    if part.kind is :bracket { continue }
    if gap.spacer() is some(spacer) and part.mention != spacer and may_start_with_unit(part) {
      spacers.add(spacer)
      gap = :safe
    }

    if part.outlasts_padding() {
      gap = if part.mention is some(mention) { gap.after_mention(mention) } else { :safe }
    }

    if may_end_with_digit(part) { gap = gap.after_number() }
  }

  spacers
}
