// Places the captions that name each tagged word's variants. They go in tiers under the word's row,
// so they never move a word, and a long one steps down to pass under its neighbors.
import unicode
import ./pieces { Piece }
import ./systems { Row }
import ./wrap { Columns }

// A row's number and name take at least this many columns, and a caption may reach under them.
const margin = 8

// `start` is that of its piece, which is drawn from `word_from` to `word_to`. Those count columns,
// as `from` and `to` do. A caption begins where its word does, or if `hangs_left`, ends with it.
pub data Caption {
  start: Size,
  text: Text,
  word_from: Int,
  word_to: Int,
  from: Int,
  to: Int,
  hangs_left: Bool = false,
  tier: Int = 0,
}

spec fn is_beside(a: Caption, b: Caption) -> Bool { a.to <= b.from or b.to <= a.from }

spec fn are_apart(captions: [Caption]) -> Bool {
  every j in 0..captions.size {
    every i in 0..j {
      captions[i].tier != captions[j].tier or is_beside(captions[i], captions[j])
    }
  }
}

pub fn captions_of(row: Row, page: Columns) -> List<Caption> {
  // No caption covers another.
  claim are_apart(result)

  var captions = under_words(row, page)
  turn_from_edge(edit captions, page)

  // Each is stacked below any whose word it passes, so that none is in the way of another's stem.
  captions.sort_by(it => if it.hangs_left { it.word_from } else { -it.word_from })
  stacked(captions)
}

fn under_words(row: Row, page: Columns) -> List<Caption> {
  var captions = List<Caption>()
  for run in row.runs {
    var column = run.spot.column
    for piece in run.pieces {
      for text in texts_of(piece, page) {
        (word_to, to) = (column + piece.width, column + columns_for(text))
        captions.push(Caption {
          start: piece.start,
          text,
          word_from: column,
          word_to,
          from: column,
          to,
        })
      }

      column += piece.advance()
    }
  }

  captions
}

// A word's variants share a caption if the page has room for that. Only one that's wider than the
// page by itself is cut short.
fn texts_of(piece: Piece, page: Columns) -> List<Text> {
  texts = piece.tags.map(it => "{it.tag.variant}{if it.tag.is_uncertain { "?" } else { "" }}")
  if texts.size > 1 and columns_for(texts.join(" ")) <= page { return [texts.join(" ")] }
  texts.map(text => unicode.truncate(text, page * 3 / 2 - 1))
}

// system.css sets three of a caption's characters in two columns. One more keeps it from the next.
fn columns_for(text: Str) -> Int { ((unicode.display_width(text) + 1) * 2).ceil_div(3) }

// A caption hangs left if it would pass the page's edge, or run into another that hangs left.
fn turn_from_edge(edit captions: List<Caption>, page: Columns) {
  var edge: Int = page
  for edit caption in reverse captions {
    if caption.to <= edge { continue }
    width = caption.to - caption.from
    from = max(caption.word_to - width, -margin)
    (caption.from, caption.to, caption.hangs_left) = (from, from + width, true)
    edge = min(edge, from)
  }
}

fn stacked(captions: [Caption]) -> List<Caption> {
  claim are_apart(result) and result.size == captions.size

  var placed = List<Caption>()
  for caption in captions {
    // Right under an earlier word, it would be taken for that word's.
    var tier = Int(caption.from < caption.word_from)
    for at, other in placed {
      invariant every above in placed[..at] { above.tier < tier or is_beside(above, caption) }

      if other.from < caption.to and caption.from < other.to { tier = max(tier, other.tier + 1) }
    }

    placed.push(Caption { ..caption, tier })
  }

  placed
}

// A stem joins a caption to its word, unless it's plainly under that word alone.
pub fn Caption.has_stem(self) -> Bool { @tier > 0 or @to > @word_to + 1 }
