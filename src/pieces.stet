// Turns a title into pieces, each of which is kept or dropped as a whole.
import unicode
import ./abbreviations { Abbreviations }
import ./facts { Fact, Hints, is_known_color, value_key }
import ./facts_in_phrases { find_brand_words }
import ./holds { find_held, keeping_more_is_safe, names_stay_whole }
import ./holds/percentages { leaves_no_figure }
import ./holds/stray_units { keep_numbers_from_other_units }
import ./repetitions { mark_repeats, repeats_are_allowed, repeats_are_sound }
import ./spans { Kind, Span, Vocabulary, covers, find_spans, is_unit_of_number }
import ./word_list { Mention }
import ./words {
  Word, gap, has_letter_or_digit, join_words, key_of, letters, nesting, plain_name, spelled,
  spelled_in_two, split_words,
}

pub data Piece {
  span: Span,  // its words, and what they were first read as
  kind: Kind,
  text: Text,
  short: Text,  // the text with its approved abbreviations
  value: Text = "",  // for a fact, what its attribute field would hold
  key: Text,  // what's compared to tell whether two pieces say the same thing
  nesting: Int = 0,  // how many more brackets it opens than it closes
  is_repeat: Bool = false,  // whether an earlier piece has said it already
  is_held: Bool = false,  // whether it has to stay, even if it's optional or a repetition
  may_be_minus: Bool = false,  // whether it's a dash before a digit, and only goes with a neighbor
  is_attached: Bool = false,  // whether it follows the piece before with no space
  whole: Size,  // its position among the pieces as they were read, which all of its parts share
  mention: Mention? = none,  // the mention of a drop term that it's part of
}

// What an edit does with a piece.
pub type Form = dropped | as_typed | abbreviated

// A comma stays attached to whatever is now before it. Any other piece gets a space once the one
// that it touched has gone, as in "( Oferta )Lisa".
spec fn Piece.is_glued(self, previous: Form?) -> Bool {
  @is_attached and (previous is not some(:dropped) or @text.bytes is [',' | ';' | '!', ..])
}

// The title that the pieces make, in order, when each has its own one of these forms.
pub spec fn written(pieces: [Piece], forms: [Form]) -> [u8] {
  last = pieces.last() else return ""
  before = written(pieces[..pieces.size - 1], forms)
  start = if before.is_empty() {
    before
  } else {
    before + gap(last.is_glued(forms.get(pieces.size - 2)))
  }

  match forms.get(pieces.size - 1) else :dropped {
    :dropped => before
    :as_typed => start + last.text.bytes
    :abbreviated => start + last.short.bytes
  }
}

// A piece that has to stay may become part of the product, but its kind can't change otherwise.
pub spec fn Piece.is_cut_from(self, words: [Word]) -> Bool {
  @span.start < @span.end <= words.size
    and @text == spelled(words[@span.start..@span.end])
    and @is_attached == words[@span.start].is_attached
    and (@kind == @span.kind or @kind is :product)
}

// A fact's value is its own words after the label, with all of their letters and digits in order
// and no others. Each key comes from the piece's own words.
pub spec fn Piece.is_read_from(self, words: [Word]) -> Bool {
  first = @span.start + @span.label_size
  first <= @span.end <= words.size
    and if @span.kind is :fact(fact) {
      @value == plain_name(words[first..@span.end])
        and letters(@value) == letters(spelled(words[first..@span.end]))
        and @key == value_key(fact, @value)
    } else {
      @key == key_of(words[@span.start..@span.end])
    }
}

// Its short text differs only by approved abbreviations.
pub spec fn Piece.is_approved(self, words: [Word], abbreviations: Abbreviations) -> Bool {
  @short == @text
    or (@span.start <= @span.end <= words.size
      and abbreviations.allow(@short, words[@span.start..@span.end], typed: -1))
}

// Even its short text has the word at `at` as it was typed.
pub spec fn Piece.spells_out(self, at: Int, words: [Word], abbreviations: Abbreviations) -> Bool {
  @short == @text
    or (@span.start <= @span.end <= words.size
      and abbreviations.allow(@short, words[@span.start..@span.end], typed: at - @span.start))
}

// Each piece is still in one part, and none is marked as being in a drop term.
pub spec fn are_undivided(pieces: [Piece]) -> Bool {
  every at, piece in pieces { piece.whole == at and piece.mention is none }
}

// Each word is in exactly one piece, in order, and a number is in the same piece as its unit.
pub spec fn is_split_of(pieces: [Piece], words: [Word]) -> Bool {
  covers(pieces.map(piece => piece.span), words.size) and every piece in pieces {
    piece.is_cut_from(words) and not is_unit_of_number(words, piece.span.start)
  }
}

// Returns true if the piece tells a buyer nothing that the rest of the title doesn't.
pub fn Piece.is_padding(self) -> Bool {
  not @is_held and not @may_be_minus and (@is_repeat or @kind is :filler | :separator)
}

// Returns true if the piece is still there once all of the padding and the facts have gone.
pub fn Piece.outlasts_padding(self) -> Bool { @is_held or (@kind is :product and not @is_repeat) }

pub fn Piece.is_abbreviated(self) -> Bool { @short != @text }

// A sign such as ">>>" or a leading color stays as product, but alone it doesn't say what's sold.
pub fn Piece.names_product(self) -> Bool {
  @kind is :product and has_letter_or_digit(@key) and not is_known_color(split_words(@text))
}

// Returns true if the piece gives this fact, and isn't just repeating it.
pub fn Piece.states(self, fact: Fact) -> Bool { @kind == :fact(fact) and not @is_repeat }

// As in "Grau - 2,5" and "5kg - 10kg". A bar or a bullet is neither a minus nor a range.
fn is_dash_before_digit(words: [Word], at: Size) -> Bool {
  ["-", "–", "—"].any(dash => words[at].opening.ends_with(dash))
    and words.get(at + 1) is some(next)
    and next.starts_with_digit()
}

fn Piece.new(
  words: [Word],
  whole: Size,
  span: Span,
  is_held: Bool,
  brand_words: Set<Size>,
  vocabulary: Vocabulary,
) -> Piece {
  proved require span.start + span.label_size <= span.end
  claim result.span == span and result.is_cut_from(words) and result.is_read_from(words)
  claim result.is_approved(words, vocabulary.abbreviations)

  own = words[span.start..span.end]
  text = join_words(own)
  var piece = Piece {
    span,
    kind: span.kind,
    nesting: nesting(text),
    text,
    short: vocabulary.abbreviations.apply(words[..span.end], span.start, fixed: brand_words),
    key: key_of(own),
    is_held,
    may_be_minus: span.kind is :separator and is_dash_before_digit(words, span.end - 1),
    is_attached: own[0].is_attached,
    whole,
  }

  if span.kind is :fact(fact) {
    piece.value = plain_name(words[span.start + span.label_size..span.end])
    piece.key = value_key(fact, piece.value)
  }

  piece
}

pub spec fn holds_are_marked(pieces: [Piece], words: [Word], hints: Hints) -> Bool {
  held = pieces.map(piece => piece.is_held)
  names_stay_whole(held, words, pieces.map(piece => piece.span), hints)
}

pub spec fn talk_leaves_no_figure(pieces: [Piece], words: [Word], vocabulary: Vocabulary) -> Bool {
  opaque
  every piece in pieces { leaves_no_figure(piece.span, words, vocabulary.sales_talk) }
}

pub fn split_title(title: Str, hints: Hints, vocabulary: Vocabulary) -> List<Piece> {
  claim is_split_of(result, split_words(title)) and are_undivided(result)
  claim every piece in result { piece.is_read_from(split_words(title)) }
  claim every piece in result {
    piece.is_approved(split_words(title), vocabulary.abbreviations)
  }

  claim repeats_are_sound(result, split_words(title))
  claim repeats_are_allowed(result, split_words(title))
  claim holds_are_marked(result, split_words(title), hints)
  claim talk_leaves_no_figure(result, split_words(title), vocabulary)

  // If nothing is given up, the pieces make the whole title.
  claim written(result, result.map(_ => Form.as_typed)) == unicode.words(title).join(" ")

  words = split_words(title)
  spans = find_spans(words, hints, vocabulary)
  held = find_held(words, spans, hints)
  brand_words = find_brand_words(words, hints)
  var pieces =
    List.filled_by(spans.size, at => Piece(words, at, spans[at], held[at], brand_words, vocabulary))
  mark_repeats(edit pieces, words, spans)
  keep_numbers_from_other_units(edit pieces, words, spans)
  prove pieces.map(piece => piece.span) == spans
  proof keeping_more_is_safe(held, pieces.map(piece => piece.is_held), words, spans, hints)
  proof pieces_spell_words(pieces, pieces.map(_ => Form.as_typed), words, pieces.size)
  pieces
}

proof fn pieces_spell_words(pieces: [Piece], forms: [Form], words: [Word], count: Int) {
  require 0 <= count <= pieces.size, is_split_of(pieces, words)
  require forms.size == pieces.size, every form in forms { form is :as_typed }
  require every word in words { not word.spelling().is_empty() }
  claim written(pieces[..count], forms) == spelled(words[..pieces[..count].last()?.span.end else 0])

  if count > 0 {
    span = pieces[count - 1].span
    pieces_spell_words(pieces, forms, words, count - 1)
    if count > 1 { spelled_in_two(words[..span.end], span.start) }
  }
}
