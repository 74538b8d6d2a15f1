// Turns a title into pieces, each of which is kept or dropped as a whole.
import text_search
import ./facts { Fact, Fields, value_key }
import ./holds { find_held }
import ./portuguese { is_unit }
import ./spans { Kind, Span, Vocabulary, find_spans }
import ./words { Word, has_balanced_brackets, join_words, key_of, split_words }

pub data Piece {
  kind: Kind,
  text: Text,
  short: Text,                // the text with its approved abbreviations
  value: Text = "",           // for a fact, what its attribute field would hold
  key: Text,                  // what's compared to tell whether two pieces say the same thing
  is_repeat: Bool = false,    // whether an earlier piece has said it already
  is_held: Bool = false,      // whether it has to stay, even if it's optional or a repetition
  is_attached: Bool = false,  // whether it follows the piece before with no space
}

// Returns true if the piece tells a buyer nothing that the rest of the title doesn't.
pub fn Piece.is_padding(self) -> Bool {
  not @is_held and (@is_repeat or @kind is :filler | :separator)
}

// Returns true if the piece gives this fact, and isn't just repeating it.
pub fn Piece.states(self, fact: Fact) -> Bool { @kind == :fact(fact) and not @is_repeat }

fn Piece.new(words: [Word], span: Span, vocabulary: Vocabulary) -> Piece {
  own = words[span.start..span.end]
  var piece = Piece {
    kind: span.kind,
    text: join_words(own),
    short: vocabulary.abbreviations.apply(words[..span.end], span.start),
    key: key_of(own),
    is_attached: own[0].is_attached,
  }

  if span.kind is :fact(fact) {
    piece.value = own[span.label_size..].map(word => word.core).join(" ")
    piece.key = value_key(fact, piece.value)
    if fact is :brand { piece.short = piece.text }  // The words in a name aren't ordinary words.
  }

  piece
}

// A number or a single letter may mean something else each time that it appears.
fn can_be_repeat(own: [Word]) -> Bool {
  own[0].core.char_count() > 1
    and not own[0].has_digit()
    and not is_unit(own[0])
    and has_balanced_brackets(own)
}

fn mark_repeated_words(edit pieces: List<Piece>, words: [Word], spans: [Span]) {
  var said = Set<Text>(), said_without_accents = Set<Text>()
  for at, span in spans {
    if span.kind is not :product { continue }
    key = copy pieces[at].key

    // "Tenis" repeats "Tênis", but "Vovó" doesn't repeat "Vovô".
    was_said = said.has(key) or said.has(text_search.fold(key)) or said_without_accents.has(key)
    pieces[at].is_repeat = was_said and can_be_repeat(words[span.start..span.end])

    // A repetition may be dropped, so in "Vovó Vovo Vovô" the last word can't rely on the second.
    if pieces[at].is_repeat { continue }
    for spelling in [key[..], words[span.start].key[..]] {
      said.add(spelling)
      said_without_accents.add(text_search.fold(spelling))
    }
  }
}

// In "Shampoo 300ml Condicionador 300ml", the second size is the conditioner's. So a size or a
// color only repeats one that has no new product word after it.
fn mark_repeated_facts(edit pieces: List<Piece>) {
  var brands = Set<Text>(), recent = Set<(Kind, Text)>()
  for edit piece in pieces {
    match piece.kind {
      :fact(:brand) => piece.is_repeat = not brands.add(piece.key)
      :fact(_) => piece.is_repeat = not recent.add((piece.kind, piece.key))
      :product => if not piece.is_repeat { recent = Set() }
      :filler | :separator => {}
    }
  }
}

fn Piece.may_start_with_unit(self) -> Bool {
  [@text[..], @short[..]].any(text => split_words(text).first() is some(first) and is_unit(first))
}

// "Dois Litros" may become "2 L", but "Dois Grande" mustn't become "2 G".
fn would_invent_number(piece: Piece, words: [Word], span: Span) -> Bool {
  is_before_own_unit = words.get(span.end) is some(next) and is_unit(next)
  not is_before_own_unit
    and not words[span.end - 1].ends_with_digit()
    and split_words(piece.short).last() is some(last)
    and last.ends_with_digit()
}

// Dropping "Oferta" from "Camiseta Fio 30 Oferta G" would make it say 30 grams. So a piece that
// keeps a number away from someone else's unit becomes part of the product.
fn keep_numbers_from_other_units(edit pieces: List<Piece>, words: [Word], spans: [Span]) {
  var unit_may_come_next = false
  for at, span in reverse spans {
    edit piece = pieces[at]
    if unit_may_come_next and span.start > 0 and words[span.start - 1].ends_with_digit() {
      piece.kind = :product
      piece.is_repeat = false
    }

    if unit_may_come_next and would_invent_number(piece, words, span) { piece.short = piece.text }

    always_stays = piece.kind is :product and not piece.is_repeat
    unit_may_come_next = piece.may_start_with_unit() or (unit_may_come_next and not always_stays)
  }
}

pub fn split_title(title: Str, fields: Fields, vocabulary: Vocabulary) -> List<Piece> {
  words = split_words(title)
  spans = find_spans(words, fields, vocabulary)
  var pieces = spans.map(span => Piece(words, span, vocabulary))
  for at, is_held in find_held(words, spans, fields.size) { pieces[at].is_held = is_held }
  mark_repeated_words(edit pieces, words, spans)
  mark_repeated_facts(edit pieces)
  keep_numbers_from_other_units(edit pieces, words, spans)
  pieces
}
