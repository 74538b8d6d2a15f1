// Finds where each piece of a title begins and ends, and what kind of piece it is.
import ./abbreviations { Abbreviations }
import ./facts { Fact, Hints, Value, read_brand, read_color, read_size }
import ./holds/percentages { is_needed_talk, leaves_no_figure }
import ./phrases { Phrases }
import ./portuguese { is_unit, joiners, openers }
import ./words { Word, has_balanced_brackets, join_words }

// A bracket is one that stands apart from the words that it encloses.
pub type Kind = product | fact(Fact) | filler | separator | bracket

// The words from `start` up to `end`. A fact may begin with a label, such as "Cor".
pub data Span {
  kind: Kind,
  start: Size,
  end: Size,
  label_size: Size = 0,
  has_needed_talk: Bool = false,  // whether it has sales talk that a percentage or hours need
}

// Each of the first `count` words is in exactly one span, and the spans are in order.
pub spec fn covers(spans: [Span], count: Int) -> Bool {
  (spans.last()?.end else 0) == count and every at, span in spans {
    span.start + span.label_size < span.end <= count
      and span.start == if at == 0 { 0 } else { spans[at - 1].end }
  }
}

// The word at `at` is a unit that directly follows a number.
pub spec fn is_unit_of_number(words: [Word], at: Int) -> Bool {
  0 < at < words.size and words[at - 1].ends_with_digit() and is_unit(words[at])
}

// The phrases that differ from one seller to another.
pub data Vocabulary {
  sales_talk: Phrases = portuguese.sales_talk(),
  abbreviations: Abbreviations = Abbreviations.empty(),
  brands: Phrases = Phrases.empty(),
}

// The dash in "2 - 4 Anos" is part of the range.
fn is_between_numbers(words: [Word], at: Size) -> Bool {
  0 < at < words.size - 1
    and words[at].is_separator()
    and words[at - 1].ends_with_digit()
    and words[at + 1].starts_with_digit()
    and not words[at + 1].key.bytes.any(byte => byte.is_letter() or byte == '%')
}

// Returns true if the word at `at` can't be parted from the one before it.
fn is_tied(words: [Word], at: Size) -> Bool {
  if at == 0 or at >= words.size { return false }
  before = words[at - 1]
  word = words[at]
  if before.ends_with_digit() and is_unit(word) { return true }
  if before.ends_with_digit() and word.has_digit() and word.key.contains("/") { return true }
  if is_between_numbers(words, at) or is_between_numbers(words, at - 1) { return true }
  if before.is_separator() or word.is_separator() { return false }
  joiners.has(before) or openers.has(before) or joiners.has(word) or portuguese.suffixes.has(word)
}

// Returns true if the word at `at` belongs with the product word before it. This keeps the second
// "Suporte" in "Suporte TV Suporte para Monitor" from being taken for a repetition. No list has
// every unit, so any word after a number could be its unit, as in "2,5 AWG".
fn continues_product(words: [Word], at: Size) -> Bool {
  is_tied(words, at)
    or openers.has(words[at])
    or words[at].has_digit()
    or words[at - 1].key.bytes.all(byte => byte.is_digit())
    or words[at - 1].ends_with_bare_number()
}

// Reads sales talk such as "com Nota Fiscal e Frete Grátis", and returns where it ends.
pub fn filler_end(words: [Word], start: Size, sales_talk: Phrases) -> Size? {
  claim if result is some(last) { start < last <= words.size }

  var first = portuguese.sales_talk_openers.end_of(words, start) else start

  // An opener goes with what's praised, so "com Incrível Desconto" is talk, but "com Linda Caixa"
  // isn't.
  while first > start and portuguese.praise.end_of(words, first) is some(next) { first = next }

  var end = try sales_talk.end_of(words, first)
  while words.get(end)?.key == "e" and sales_talk.end_of(words, end + 1) is some(next_end) {
    end = next_end
  }

  // "Algodão 96% Off White" has a color, and no discount.
  if words[end - 1].key == "off" and words.get(end)?.key == "white" { return none }
  end
}

fn plain_span(kind: Kind, start: Size, end: Size?) -> Span? { Span { kind, start, end: try end } }

pub fn fact_span(fact: Fact, start: Size, found: Value?) -> Span? {
  value = try found
  Span { kind: :fact(fact), start, end: value.end, label_size: value.start - start }
}

// Brackets that were typed with nothing between them are ordinary punctuation.
fn punctuation_span(words: [Word], start: Size) -> Span {
  if words[start].opens_bracket() and words.get(start + 1)?.closes_bracket() == true {
    return Span { kind: :separator, start, end: start + 2 }
  }

  if words[start].is_bracket() { return Span { kind: :bracket, start, end: start + 1 } }
  count = words[start..].find_where(word => not word.is_separator() or word.is_bracket())
  Span { kind: :separator, start, end: start + (count else (words.size - start)) }
}

// Returns the longest piece that can be read at `start`. The earlier candidate wins a tie.
fn longest_span(words: [Word], start: Size, hints: Hints, vocabulary: Vocabulary) -> Span {
  claim result.start == start and start + result.label_size < result.end <= words.size

  if words[start].is_separator() { return punctuation_span(words, start) }

  candidates = [
    plain_span(:product, start, portuguese.known_names.end_of(words, start)),
    fact_span(:brand, start, read_brand(words, start, hints)),
    fact_span(:size, start, read_size(words, start, hints)),
    fact_span(:color, start, read_color(words, start, hints)),
    plain_span(:filler, start, filler_end(words, start, vocabulary.sales_talk)),
  ]
  if candidates.filter_map(span => span).min_by(span => -span.end) is some(longest) {
    return longest
  }

  // A term of several words has to be in one piece to be abbreviated.
  end = vocabulary.abbreviations.terms.end_of(words, start) else (start + 1)
  Span { kind: :product, start, end }
}

// In "com Linda Casa", what reads as the sales talk "com Linda" runs into a brand.
fn runs_into_brand(words: [Word], span: Span, hints: Hints) -> Bool {
  if span.kind is not :filler { return false }
  for at in span.start + 1..span.end {
    if read_brand(words, at, hints) is not none { return true }
  }

  false
}

// The other half of a pair may be right beside the span, as in "( Azul)", and then goes with it.
fn leaves_no_odd_bracket(words: [Word], span: Span) -> Bool {
  span.kind is :bracket
    or has_balanced_brackets(words[span.start..span.end])
    or (words.get(span.start - 1)?.opens_bracket() == true
      and has_balanced_brackets(words[span.start - 1..span.end]))
    or (words.get(span.end)?.closes_bracket() == true
      and has_balanced_brackets(words[span.start..span.end + 1]))
}

pub fn stands_alone(words: [Word], span: Span) -> Bool {
  not is_tied(words, span.start)
    and not is_tied(words, span.end)
    and leaves_no_odd_bracket(words, span)
}

// How many round and square brackets are open.
data Depth { round: Int = 0, square: Int = 0 }

fn Depth.total(self) -> Int { @round + @square }

fn Depth.after(self, words: [Word]) -> Depth {
  text = join_words(words)
  Depth {
    round: @round + text.count("(") - text.count(")"),
    square: @square + text.count("[") - text.count("]"),
  }
}

fn is_talk_or_punctuation(words: [Word], span: Span, hints: Hints) -> Bool {
  span.kind is :filler | :separator | :bracket
    and not is_tied(words, span.start)
    and not is_tied(words, span.end)
    and not runs_into_brand(words, span, hints)
}

// Finds the brackets that hold only sales talk and punctuation, and touch a piece that therefore
// can't go by itself, as in "(Oferta, Frete Grátis)". Returns where each ends, by where it starts.
fn find_bracketed_talk(words: [Word], hints: Hints, vocabulary: Vocabulary) -> Map<Size, Size> {
  claim every start, end in result { start < end <= words.size }

  var ends = Map<Size, Size>()
  if not words.any(word => word.opening.has('(') or word.opening.has('[')) { return ends }

  var open = List<(Span, Depth)>(), depth = Depth {}, at: Size = 0
  while at < words.size {
    invariant every (first, _) in open { first.start < at }

    span = longest_span(words, at, hints, vocabulary)
    at = span.end
    if not is_talk_or_punctuation(words, span, hints) {
      open.clear()
      continue
    }

    before = depth
    depth = before.after(words[span.start..span.end])
    if depth.total() > before.total() { open.push((span, before)) }
    while open.last() is some((first, outside)) and outside.total() >= depth.total() {
      is_tight = not leaves_no_odd_bracket(words, first) or not leaves_no_odd_bracket(words, span)
      if outside == depth and is_tight { ends[first.start] = span.end }
      _ = open.pop()
    }
  }

  ends
}

// Whatever can't be lifted out of the title cleanly counts as part of the product.
pub fn find_spans(words: [Word], hints: Hints, vocabulary: Vocabulary) -> List<Span> {
  claim covers(result, words.size)
  claim every span in result { not is_unit_of_number(words, span.start) }
  claim every span in result { leaves_no_figure(span, words, vocabulary.sales_talk) }

  bracketed_talk = find_bracketed_talk(words, hints, vocabulary)
  var spans = List<Span>(), at: Size = 0, has_product = false
  while at < words.size {
    invariant if is_unit_of_number(words, at) { spans.last()?.kind == Kind.product }

    var span = longest_span(words, at, hints, vocabulary)
    if bracketed_talk.get(at) is some(end) { span = Span { kind: :filler, start: at, end } }
    span.has_needed_talk = is_needed_talk(words, span, vocabulary.sales_talk)
    if span.has_needed_talk or not stands_alone(words, span) { span.kind = :product }
    if runs_into_brand(words, span, hints) { span.kind = :product }

    // A title that begins with "Rosa" is selling a rose.
    if span.kind is :fact(:color) and not has_product { span.kind = :product }
    if span.kind is :product { has_product = true }

    follows_product = spans.last()?.kind == Kind.product
    if span.kind is :product and follows_product and continues_product(words, at) {
      edit last = spans[spans.size - 1]
      last.end = span.end
      if span.has_needed_talk { last.has_needed_talk = true }
    } else {
      spans.push(span)
    }

    at = span.end
  }

  spans
}
