// Shows an example among the words on either side of it.
import ./lines { Line }
import ./pieces { Piece }
import ./tally { Example, examples_in }
import ./transcript { Transcript }
import ./word_ends { Parted, cut_at_dashes }

const words_shown = 6

// The three parts join up as they are, with no spaces added.
pub data Context { before: Text, word: Text, after: Text }

pub fn context_of(example: Example, transcript: Transcript) -> Context {
  line = transcript.lines[example.line - 1]
  tagged = tagged_piece(line, example.start) else panic("the example is from this transcript")
  parted = parted_around(line.pieces, tagged)
  pieces = parted.pieces
  at = pieces.find_where(piece => piece.has_tag_at(example.start))
    else panic("cutting keeps every tag")
  (from, to) = bare_word(parted, at)
  before = last_words(spelled(pieces[..from]))
  after = first_words(spelled(pieces[to..]))
  Context {
    before: if from > 0 and pieces[from - 1].has_space_after { "{before} " } else { before },
    word: spelled(pieces[from..to]).trim(),
    after: if to < pieces.size and pieces[to - 1].has_space_after { " {after}" } else { after },
  }
}

// The position of the piece that carries the tag which was typed at `start`.
fn tagged_piece(line: Line, start: Size) -> Int? {
  // Every tag that's counted can be shown in context.
  claim every token in line.tokens {
    if token.kind is :tag(_) and token.start == start { result is not none }
  }

  line.pieces.find_where(piece => piece.has_tag_at(start))
}

// Each example of a transcript is on a piece of its own line, so `context_of` always finds it.
pub proof fn examples_have_a_context(transcript: Transcript) {
  claim every example in examples_in(transcript.lines) {
    1 <= example.line <= transcript.lines.size
      and tagged_piece(transcript.lines[example.line - 1], example.start) is not none
  }
}

// The pieces of the tagged word, without the punctuation that's round it.
fn bare_word(parted: Parted, at: Int) -> (Int, Int) {
  proved require 0 <= at < parted.pieces.size and not parted.pieces[at].tags.is_empty()
  claim never panics
  claim 0 <= result.0 <= at < result.1 <= parted.pieces.size

  var (from, to) = parted.word_at(at)
  while parted.pieces[from].is_punctuation() { from += 1 }
  while parted.pieces[to - 1].is_punctuation() { to -= 1 }
  (from, to)
}

// Keeps a few more words than are shown, so that a long line isn't cut and spelled for each tag.
fn parted_around(pieces: [Piece], tagged: Int) -> Parted {
  proved require 0 <= tagged < pieces.size
  claim every tag in pieces[tagged].tags {
    any piece in result.pieces { piece.has_tag_at(tag.start) }
  }

  from = tagged - last_few(pieces[..tagged]).size
  nearby = pieces[from..tagged + first_few(pieces[tagged..]).size]
  prove nearby[tagged - from] == pieces[tagged]
  cut_at_dashes(nearby)
}

fn last_few(pieces: [Piece]) -> [Piece] {
  var spaces = 0
  for at, piece in reverse pieces {
    spaces += Int(piece.has_space_after)
    if spaces > words_shown + 1 { return pieces[at..] }
  }

  pieces
}

fn first_few(pieces: [Piece]) -> [Piece] {
  var spaces = 0
  for at, piece in pieces {
    spaces += Int(piece.has_space_after)
    if spaces > words_shown + 1 { return pieces[..at + 1] }
  }

  pieces
}

fn spelled(pieces: [Piece]) -> Text { pieces.map(piece => piece.spaced_text()).join("") }

fn last_words(text: Str) -> Text {
  words = text.words().list().map(word => Text(word))
  kept = words.last_items(words_shown).join(" ")
  if words.size > words_shown { "…{kept}" } else { kept }
}

fn first_words(text: Str) -> Text {
  words = text.words().list().map(word => Text(word))
  kept = words.first_items(words_shown).join(" ")
  if words.size > words_shown { "{kept}…" } else { kept }
}
