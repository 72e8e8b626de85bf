// A dash or an ellipsis parts two words, but gives a line no place to wrap. So the score is laid
// out from whole pieces, and they're cut here for whatever goes by words.
import unicode
import ./pieces { Label, Piece, piece_of, text_on }

const dashes: List<Text> = ["—", "–", "--", "…", "..."]

spec fn have_the_same_talk(cut: [Piece], whole: [Piece]) -> Bool {
  cut.flat_map(text_on) == whole.flat_map(text_on)
    and cut.flat_map(piece => piece.labels) == whole.flat_map(piece => piece.labels)
}

// Each dash becomes a piece of its own.
pub fn cut_at_dashes(pieces: [Piece]) -> List<Piece> {
  claim have_the_same_talk(result, pieces)

  // A dash may straddle two pieces.
  shown = pieces.map(piece => piece.spaced_text()).join("")
  if not dashes.any(dash => shown.contains(dash)) { return pieces }

  var cut = List<Piece>(), offset = 0
  for at, piece in pieces {
    invariant have_the_same_talk(cut, pieces[..at])

    if piece.style is :speech | :note and has_dash(shown, offset, offset + piece.text.size) {
      cut.append(parts_of(piece, shown, offset))
    } else {
      cut.push(piece)
    }

    offset += piece.spaced_text().size
  }

  cut
}

// The piece begins at `offset` in `shown`.
fn parts_of(piece: Piece, shown: Str, offset: Int) -> List<Piece> {
  proved require piece.style is not :silent
  claim result.flat_map(text_on) == piece.text.bytes
    and result.flat_map(it => it.labels) == piece.labels

  var parts = List<Piece>(), from = 0, at = 0, is_dash: Bool? = none
  for grapheme in unicode.graphemes(piece.text) {
    invariant 0 <= from <= at and parts.flat_map(text_on) == piece.text.bytes[..from]

    // What takes no column can't be a piece by itself.
    if unicode.display_width(grapheme) > 0 {
      is_dash_here = has_dash(shown, offset + at, offset + at + 1)
      if is_dash == not is_dash_here {
        parts.push(part(piece, from, at, not is_dash_here))
        from = at
      }

      is_dash = is_dash_here
    }

    at += grapheme.size
  }

  last = part(piece, from, piece.text.size, is_dash == true)
  parts.push(Piece { ..last, has_space_after: piece.has_space_after })
  prove parts.flat_map(text_on) == piece.text.bytes
  add_labels(edit parts, piece.labels)
  parts
}

// A tag that's straight after a dash is on the word before it.
fn add_labels(edit parts: List<Piece>, labels: [Label]) {
  proved require parts.size > 0 and every it in parts { it.labels.is_empty() }
  claim parts.flat_map(text_on) == (old parts).flat_map(text_on)
  claim parts.flat_map(it => it.labels) == labels

  tagged = parts.find_last_where(it => not it.is_punctuation()) else parts.size - 1
  parts[tagged].labels = labels
}

fn part(piece: Piece, from: Int, to: Int, is_dash: Bool) -> Piece {
  Piece { ..piece_of(piece.style, piece.start + from, piece.text[from..to]), is_dash }
}

// Whether any of these bytes is part of a dash.
fn has_dash(shown: [u8], from: Int, to: Int) -> Bool {
  dashes.any(
    dash => shown[max(from + 1 - dash.size, 0)..min(to - 1 + dash.size, shown.size)].contains(dash)
  )
}
