// Where one word ends and the next begins, for the examples, the transcript and the editor's
// buttons.
//
// A word ends at a piece that stands apart, or at a dash or an ellipsis. A dash gives a line no
// place to wrap, so the score is laid out with dashes inside its pieces, and they're only cut out
// here.
import unicode
import ./pieces { Piece, add_tag, piece_of, stands_apart, text_on }

const dashes: List<Text> = ["—", "–", "--", "…", "..."]

// Some of a line's pieces, cut so that each dash is one by itself. `dash_starts` is in order.
pub type Parted { pub readonly pieces: List<Piece>, dash_starts: List<Size> = [] }

fn Parted.is_dash(self, at: Int) -> Bool {
  start = @pieces[at].start
  @dash_starts.get(@dash_starts.partition_point(it => it < start)) == start
}

// A tag or a bracket may cut a word into pieces. This gives the range of them all, with the
// punctuation that touches them.
pub fn Parted.word_at(self, at: Int) -> (Int, Int) {
  proved require 0 <= at < @pieces.size
  claim never panics
  claim 0 <= result.0 <= at < result.1 <= @pieces.size

  var from = at, to = at + 1
  while not stands_apart(@pieces, from) and not @is_dash(from - 1) { from -= 1 }
  while to < @pieces.size and not stands_apart(@pieces, to) and not @is_dash(to) { to += 1 }
  (from, to)
}

// The range of each word in turn. The dash that ends a word is in none, and any other punctuation
// that comes before a word's first letter is in that word.
pub fn Parted.words(self) -> List<(Int, Int)> {
  var words = List<(Int, Int)>(), from = 0
  while from < @pieces.size {
    (_, to) = @word_at(past_punctuation(@pieces, from))
    words.push((from, to))
    from = if to < @pieces.size and not stands_apart(@pieces, to) { to + 1 } else { to }
  }

  words
}

// If no letters are joined to the punctuation at `from`, this stops at the last piece of it.
fn past_punctuation(pieces: [Piece], from: Int) -> Int {
  proved require 0 <= from < pieces.size
  claim from <= result < pieces.size

  var at = from
  while pieces[at].is_punctuation() and at + 1 < pieces.size and not stands_apart(pieces, at + 1) {
    at += 1
  }

  at
}

spec fn have_the_same_talk(cut: [Piece], whole: [Piece]) -> Bool {
  cut.flat_map(text_on) == whole.flat_map(text_on)
    and cut.flat_map(piece => piece.tags) == whole.flat_map(piece => piece.tags)
}

pub fn cut_at_dashes(pieces: [Piece]) -> Parted {
  claim have_the_same_talk(result.pieces, pieces)

  // A dash may straddle two pieces.
  shown = pieces.map(piece => piece.spaced_text()).join("")
  if not dashes.any(dash => shown.contains(dash)) { return Parted { pieces } }

  var cut = List<Piece>(), dash_starts = List<Size>(), offset = 0
  for at, piece in pieces {
    invariant have_the_same_talk(cut, pieces[..at])

    if piece.style is :speech | :note and has_dash(shown, offset, offset + piece.text.size) {
      cut.append(parts_of(piece, shown, offset, edit dash_starts))
    } else {
      cut.push(piece)
    }

    offset += piece.spaced_text().size
  }

  Parted { pieces: cut, dash_starts }
}

// The piece begins at `offset` in `shown`. Each part that's a dash is added to `dash_starts`.
fn parts_of(piece: Piece, shown: Str, offset: Int, edit dash_starts: List<Size>) -> List<Piece> {
  proved require piece.style is not :silent
  claim result.flat_map(text_on) == piece.text.bytes
    and result.flat_map(it => it.tags) == piece.tags

  var parts = List<Piece>(), from = 0, at = 0, is_dash: Bool? = none
  for grapheme in unicode.graphemes(piece.text) {
    invariant 0 <= from <= at and parts.flat_map(text_on) == piece.text.bytes[..from]

    // What takes no column can't be a piece by itself.
    if unicode.display_width(grapheme) > 0 {
      is_dash_here = has_dash(shown, offset + at, offset + at + 1)
      if is_dash == not is_dash_here {
        parts.push(part(piece, from, at))
        from = at
      }

      if is_dash_here and is_dash != true { dash_starts.push(piece.start + from) }
      is_dash = is_dash_here
    }

    at += grapheme.size
  }

  parts.push(part(piece, from, piece.text.size))
  prove parts.flat_map(text_on) == piece.text.bytes

  // The tags find their word among the parts just as they did when they were read.
  for tag in piece.tags { add_tag(edit parts, tag) }
  parts[parts.size - 1].has_space_after = piece.has_space_after
  parts
}

fn part(piece: Piece, from: Int, to: Int) -> Piece {
  piece_of(piece.style, piece.start + from, piece.text[from..to])
}

// Whether any of these bytes is part of a dash.
fn has_dash(shown: [u8], from: Int, to: Int) -> Bool {
  dashes.any(
    dash => shown[max(from + 1 - dash.size, 0)..min(to - 1 + dash.size, shown.size)].contains(dash)
  )
}
