// Decides how much of a title has to go, and writes what's left.
import ./facts { Fact }
import ./pieces { Form, Piece, written }
import ./spans { Kind }
import ./word_list { Mention }

// The first steps of shortening a title, in order. Each is taken a piece at a time. Drop terms come
// after these (see rank_mentions), and facts come last (see Draft.cut_without).
type PieceStep = repetition | sales_talk | punctuation | abbreviation

fn step_for(piece: Piece) -> PieceStep {
  if not piece.is_padding() { return :abbreviation }
  match piece.kind {
    :product | :fact(_) => :repetition
    :filler => :sales_talk
    :separator | :bracket => :punctuation
  }
}

fn saving(piece: Piece) -> Int {
  if piece.is_padding() { 0 } else { piece.text.char_count() - piece.short.char_count() }
}

// Returns each piece's place in the order in which they're given up. The abbreviations that save
// the most come first, so that few words change. Otherwise the end of the title goes first, since
// sellers put what matters at the front. The parts of one piece share a place.
fn rank_pieces(pieces: [Piece]) -> List<Size> {
  claim result.size == pieces.size

  var savings = List.filled(pieces.size, 0), ranks = List<Size>.filled(pieces.size, 0)
  for piece in pieces { savings[piece.whole] += saving(piece) }

  order = List
    .filled_by(pieces.size, at => at)
    .sorted_by(at => (Int(step_for(pieces[at])), -savings[pieces[at].whole], -pieces[at].whole))
  for rank, at in order {
    is_later_part = at > 0 and pieces[at - 1].whole == pieces[at].whole
    ranks[at] = if is_later_part { ranks[at - 1] } else { rank }
  }

  ranks
}

// Mentions come after all of the pieces, in the list's order, and each term's from the title's end.
fn rank_mentions(mentions: [Mention], first_rank: Size) -> Map<Mention, Size> {
  claim every mention, _ in result { mentions.has(mention) }

  var ranks = Map<Mention, Size>()
  for at, mention in mentions.sorted_by(mention => (mention.place, -mention.start)) {
    ranks[mention] = first_rank + at
  }

  ranks
}

// A title's pieces and the mentions that may be dropped from it, each with the rank of its step.
pub type Draft {
  pub readonly pieces: List<Piece>,
  pub readonly mentions: List<Mention>,
  ranks: List<Size>,
  mention_ranks: Map<Mention, Size>,
} where ranks.size == pieces.size
  claim every mention, _ in @mention_ranks { @mentions.has(mention) }

pub fn Draft.new(take pieces: List<Piece>, take mentions: List<Mention> = []) -> Draft {
  claim result.pieces == old pieces and result.mentions == old mentions

  ranks = rank_pieces(pieces)
  mention_ranks = rank_mentions(mentions, pieces.size)
  Draft { pieces, mentions, ranks, mention_ranks }
}

// One way to shorten a title.
pub data Cut {
  depth: Size = 0,  // how many steps are taken, which drop padding, abbreviate and then drop terms
  spared: Size? = none,  // the rank of a step that isn't taken, whatever the depth
  facts: List<Fact> = [],  // the facts that are removed
}

fn Cut.takes(self, rank: Size) -> Bool { rank < @depth and @spared != rank }

// The lightest cut that removes these facts. No fact goes before all of the padding has.
pub fn Draft.cut_without(self, facts: [Fact]) -> Cut {
  Cut {
    depth: if facts.is_empty() { 0 } else { @pieces.count(piece => piece.is_padding()) },
    facts,
  }
}

fn Draft.is_given_up(self, at: Size, cut: Cut) -> Bool { cut.takes(@ranks[at]) }

fn Draft.drops(self, mention: Mention, cut: Cut) -> Bool {
  @mention_ranks.get(mention) is some(rank) and cut.takes(rank)
}

// The mentions that the cut drops, in the title's order.
pub fn Draft.dropped(self, cut: Cut) -> List<Mention> {
  claim every mention: Mention { result.has(mention) == @drops(mention, cut) }
  claim every mention in result { @mentions.has(mention) }

  @mentions.filter(mention => @drops(mention, cut))
}

fn Draft.is_dropped(self, at: Size, cut: Cut) -> Bool {
  if @pieces[at].kind is :fact(fact) and cut.facts.has(fact) { return true }
  if @pieces[at].mention is some(mention) and @drops(mention, cut) { return true }
  @pieces[at].is_padding() and @is_given_up(at, cut)
}

// A separator goes with either of its neighbors, so that none is left dangling.
fn Draft.is_left_out(self, at: Size, cut: Cut) -> Bool {
  if @is_dropped(at, cut) { return true }
  if @pieces[at].kind is not :separator or @pieces[at].is_held { return false }
  (at > 0 and @is_dropped(at - 1, cut)) or (at + 1 < @pieces.size and @is_dropped(at + 1, cut))
}

fn Draft.form(self, at: Size, cut: Cut) -> Form {
  require at < @pieces.size
  claim never panics

  if @is_left_out(at, cut) { return :dropped }
  if @is_given_up(at, cut) { :abbreviated } else { :as_typed }
}

// Drops the piece at `at`, if there's one of this kind that isn't held.
fn Draft.drop_loose(self, edit forms: List<Form>, at: Int, kind: Kind) {
  if @pieces.get(at) is some(piece) and piece.kind == kind and not piece.is_held {
    forms[at] = :dropped
  }
}

// A pair of brackets goes once all that's between them has, and takes the separators beside it.
fn Draft.drop_empty_brackets(self, edit forms: List<Form>) {
  var open = List<Size>(), kept = List<Size>()
  for at, piece in @pieces {
    if piece.nesting > 0 { open.push(at) }
    if open.is_empty() { continue }
    if forms[at] is not :dropped and piece.kind is not :bracket { kept.push(at) }
    if piece.nesting >= 0 { continue }

    first = open.remove(open.size - 1)
    if kept.last() is some(last) and last >= first { continue }
    for end in [first, at] { @drop_loose(edit forms, end, :bracket) }
    for beside in [first - 1, at + 1] { @drop_loose(edit forms, beside, :separator) }
    if kept.last() is some(last) and forms[last] is :dropped { _ = kept.pop() }
  }
}

// What becomes of each piece.
pub fn Draft.forms(self, cut: Cut) -> List<Form> {
  claim result.size == @pieces.size
  claim every at, piece in @pieces {
    if must_stay(piece, cut.facts, @dropped(cut)) { result[at] is not :dropped }
  }

  claim every at, piece in @pieces {
    if piece.kind is :fact(fact) and cut.facts.has(fact) { result[at] is :dropped }
  }

  var forms = List.filled_by(@pieces.size, at => @form(at, cut))
  @drop_empty_brackets(edit forms)
  forms
}

pub spec fn must_stay(piece: Piece, removed: [Fact], dropped: [Mention]) -> Bool {
  if piece.mention is some(mention) and dropped.has(mention) { return false }
  if piece.kind is :fact(fact) and removed.has(fact) { return false }
  piece.is_held or (not piece.is_repeat and piece.kind is :product | :fact(_))
}

pub fn Draft.write(self, cut: Cut) -> Text {
  claim result == written(@pieces, @forms(cut))

  forms = @forms(cut)
  var title = ""
  for at, piece in @pieces {
    form = forms[at]
    if form is :dropped { continue }
    is_parted =
      forms.get(at - 1) is some(:dropped) and piece.text.bytes is not [',' | ';' | '!', ..]
    if not title.is_empty() and (is_parted or not piece.is_attached) { title.add(" ") }
    title.add(if form is :abbreviated { piece.short } else { piece.text })
  }

  title
}

pub type Limit = Int where it >= 1

pub fn fits(title: Str, limit: Limit) -> Bool { title.char_count() <= limit }

// Returns `start`, made just deep enough to fit, or as deep as it can be if it never does.
pub fn Draft.deepen(self, start: Cut, limit: Limit) -> Cut {
  claim result.facts == start.facts

  // A deeper cut is never longer, so this is a binary search.
  var cut = copy start, low = start.depth, high = @pieces.size + @mentions.size
  while low < high {
    cut.depth = low + (high - low) / 2
    if fits(@write(cut), limit) { high = cut.depth } else { low = cut.depth + 1 }
  }

  cut.depth = low
  cut
}

// Lists the ranks of the steps that `cut` takes, as candidates for keeping two titles apart. Sales
// talk comes first, because it at least says something.
pub fn Draft.steps_to_spare(self, cut: Cut) -> List<Size> {
  var keys = Set<Text>(), places = Set<Size>(), talk = List<Size>(), others = List<Size>()
  for at, piece in @pieces {
    if piece.mention is some(mention) and @drops(mention, cut) and places.add(mention.place) {
      others.push(@mention_ranks[mention])
    }

    if piece.kind is :separator or not @is_given_up(at, cut) or not keys.add(piece.key) { continue }
    if piece.kind is :filler { talk.push(@ranks[at]) } else { others.push(@ranks[at]) }
  }

  talk + others
}
