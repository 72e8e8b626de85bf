// Shows an example among the words on either side of it.
import ./pieces { Piece, pieces_of }
import ./tally { Example }
import ./transcript { Transcript }

const words_shown = 6

// The three parts join up as they are, with no spaces added.
pub data Context { before: Text, word: Text, after: Text }

pub fn context_of(example: Example, transcript: Transcript) -> Context {
  pieces = pieces_of(transcript.lines[example.line - 1].tokens)
  tagged = pieces.find_where(piece => piece.labels.any(label => label.start == example.start))
    else panic("every tag is on some piece")
  (from, to) = whole_word(pieces, tagged)
  before = last_words(spelled(pieces[..from]))
  after = first_words(spelled(pieces[to..]))
  Context {
    before: if from > 0 and pieces[from - 1].has_space_after { "{before} " } else { before },
    word: spelled(pieces[from..to]).trim(),
    after: if to < pieces.size and pieces[to - 1].has_space_after { " {after}" } else { after },
  }
}

// A tag or a bracket may cut a word into pieces. This finds them all, without the punctuation
// that's round the word.
fn whole_word(pieces: [Piece], at: Int) -> (Int, Int) {
  var from = at, to = at + 1
  while from > 0 and not pieces[from - 1].has_space_after { from -= 1 }
  while to < pieces.size and not pieces[to - 1].has_space_after { to += 1 }
  while pieces[from].is_punctuation() { from += 1 }
  while pieces[to - 1].is_punctuation() { to -= 1 }
  (from, to)
}

fn spelled(pieces: [Piece]) -> Text { pieces.map(piece => piece.spaced_text()).join("") }

fn last_words(text: Str) -> Text {
  words = text.words().list().map(word => Text(word))
  kept = words.last_items(words_shown).join(" ")
  if words.size > words_shown { "…{kept}" } else { kept }
}

fn first_words(text: Str) -> Text {
  words = text.words().list().map(word => Text(word))
  kept = words.first_items(words_shown).join(" ")
  if words.size > words_shown { "{kept}…" } else { kept }
}
