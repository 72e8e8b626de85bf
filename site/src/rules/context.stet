// Shows an example among the words on either side of it.
import ./lines { Line }
import ./pieces { Piece }
import ./tally { Example, examples_in }
import ./transcript { Transcript }
import ./word_ends { Parted, cut_at_dashes }

const words_shown = 6

// The three parts join up as they are, with no spaces added.
pub data Context { before: Text, word: Text, after: Text }

pub fn context_of(example: Example, transcript: Transcript) -> Context {
  line = transcript.lines[example.line - 1]
  tagged = tagged_piece(line, example.start) else panic("the example is from this transcript")
  Nearby { earlier, joined, later } = nearby(line.pieces, tagged)
  pieces = joined.pieces
  at = pieces.find_where(piece => piece.has_tag_at(example.start))
    else panic("cutting keeps every tag")
  (from, to) = bare_word(joined, at)
  before = last_words(spelled(earlier) + spelled(pieces[..from]))
  after = first_words(spelled(pieces[to..]) + spelled(later))
  Context {
    before: if from == 0 and not earlier.is_empty() { "{before} " } else { before },
    word: spelled(pieces[from..to]).trim(),
    after: if to == pieces.size and not later.is_empty() { " {after}" } else { after },
  }
}

// The position of the piece that carries the tag which was typed at `start`.
fn tagged_piece(line: Line, start: Size) -> Int? {
  // Every tag that's counted can be shown in context.
  claim every token in line.tokens {
    if token.kind is :tag(_) and token.start == start { result is not none }
  }

  line.pieces.find_where(piece => piece.has_tag_at(start))
}

// Each example of a transcript is on a piece of its own line, so `context_of` always finds it.
pub proof fn examples_have_a_context(transcript: Transcript) {
  claim every example in examples_in(transcript.lines) {
    1 <= example.line <= transcript.lines.size
      and tagged_piece(transcript.lines[example.line - 1], example.start) is not none
  }
}

// The pieces of the tagged word, without the punctuation that's round it.
fn bare_word(parted: Parted, at: Int) -> (Int, Int) {
  proved require 0 <= at < parted.pieces.size and not parted.pieces[at].tags.is_empty()
  claim never panics
  claim 0 <= result.0 <= at < result.1 <= parted.pieces.size

  var (from, to) = parted.word_at(at)
  while parted.pieces[from].is_punctuation() { from += 1 }
  while parted.pieces[to - 1].is_punctuation() { to -= 1 }
  (from, to)
}

// `joined` goes from the space before a tagged piece to the one after it. The pieces on each side
// have one word more than is shown, so that a long line isn't spelled out for each tag.
data Nearby { earlier: [Piece], joined: Parted, later: [Piece] }

fn nearby(pieces: [Piece], tagged: Int) -> Nearby {
  proved require 0 <= tagged < pieces.size
  claim every tag in pieces[tagged].tags {
    any piece in result.joined.pieces { piece.has_tag_at(tag.start) }
  }

  var from = tagged, to = tagged + 1
  while from > 0 and not pieces[from - 1].has_space_after { from -= 1 }
  while to < pieces.size and not pieces[to - 1].has_space_after { to += 1 }
  prove pieces[from..to][tagged - from] == pieces[tagged]
  Nearby {
    earlier: last_few(pieces[..from]),
    joined: cut_at_dashes(pieces[from..to]),
    later: first_few(pieces[to..]),
  }
}

fn last_few(pieces: [Piece]) -> [Piece] {
  var spaces = 0
  for at, piece in reverse pieces {
    spaces += Int(piece.has_space_after)
    if spaces > words_shown { return pieces[at..] }
  }

  pieces
}

fn first_few(pieces: [Piece]) -> [Piece] {
  var spaces = 0
  for at, piece in pieces {
    spaces += Int(piece.has_space_after)
    if spaces > words_shown { return pieces[..at + 1] }
  }

  pieces
}

fn spelled(pieces: [Piece]) -> Text { pieces.map(piece => piece.spaced_text()).join("") }

fn last_words(text: Str) -> Text {
  words = text.words().list().map(word => Text(word))
  kept = words.last_items(words_shown).join(" ")
  if words.size > words_shown { "…{kept}" } else { kept }
}

fn first_words(text: Str) -> Text {
  words = text.words().list().map(word => Text(word))
  kept = words.first_items(words_shown).join(" ")
  if words.size > words_shown { "{kept}…" } else { kept }
}
