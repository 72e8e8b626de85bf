// Reads one typed line into phrases, each of which is spoken either alone or in one overlap.
import ./pieces { Piece, pieces_of, shows }
import ./problems { Problem, flags_strays, is_stray, problems_within }
import ./tokens { Token, reads, tokenize }

// How a phrase was marked: with no brackets, as [this], or as [#2 this].
pub type Mark = solo | plain | numbered(Int)

// A marked phrase begins with its bracket. `speaker` is empty on a line that names nobody. A line
// of notes is all one phrase.
pub data Phrase {
  line: Int,
  speaker: Text,
  mark: Mark,
  is_line_of_notes: Bool,
  pieces: List<Piece>,
} where pieces.size > 0

pub type Line {
  pub readonly number: Int,
  pub speaker: Text,
  pub readonly tokens: List<Token>,
  pub readonly pieces: List<Piece>,
}
  // Tags are counted from the tokens and drawn from the pieces, so the two have to agree.
  claim shows(@pieces, @tokens)

// A line's speaker, as it was typed.
pub spec fn name_on(tokens: [Token]) -> Str {
  if tokens.size > 0 and tokens[0].kind is :speaker(name) { name } else { "" }
}

// `number` counts from 1.
pub fn Line.read(number: Int, typed: Str) -> Line {
  claim result.number == number and reads(result.tokens, typed)
  claim result.speaker == name_on(result.tokens)

  tokens = tokenize(typed)
  speaker = if tokens.first()?.kind is some(:speaker(name)) { name } else { "" }
  Line { number, speaker, tokens, pieces: pieces_of(tokens) }
}

pub fn Line.typed_size(self) -> Int { @tokens.sum(token => token.text.size) }

// Whether the line has no name, and nothing on it but closed notes with no overlap mark in them.
pub fn Line.is_line_of_notes(self) -> Bool {
  claim if result {
    every token in @tokens {
      token.kind is not :speaker(_) | :overlap_start(_) | :overlap_end
    }
  }

  var is_in_note = false
  for token in @tokens {
    match token.kind {
      :space => {}
      :note_start if not is_in_note => is_in_note = true
      :note_end if is_in_note => is_in_note = false
      :speech | :pause(_) | :tag(_) | :broken_tag if is_in_note => {}
      else => return false
    }
  }

  not is_in_note
}

// A piece, with who says it and on which line. Claims follow these from the text to the page.
pub spec data Said { line: Int, speaker: Text, piece: Piece }

pub spec fn said(line: Int, speaker: Text, pieces: [Piece]) -> [Said] {
  pieces.map(piece => Said { line, speaker, piece })
}

pub spec fn Line.said(self) -> [Said] { said(@number, @speaker, @pieces) }

pub spec fn Phrase.said(self) -> [Said] { said(@line, @speaker, @pieces) }

pub spec fn Line.is_cut_into(self, phrases: [Phrase]) -> Bool {
  phrases.flat_map(phrase => phrase.said()) == @said() and every phrase in phrases {
    phrase.line == @number
      and phrase.speaker == @speaker
      and is_marked_truly(phrase)
      and phrase.is_line_of_notes == @is_line_of_notes()
  }
}

pub fn Line.phrases(self) -> List<Phrase> {
  claim @is_cut_into(result)

  phrases = cut_at_brackets(@pieces, @number, @speaker, @is_line_of_notes())
  proof phrases_say(phrases, @number, @speaker)
  phrases
}

proof fn phrases_say(phrases: [Phrase], line: Int, speaker: Text) {
  require every phrase in phrases { phrase.line == line and phrase.speaker == speaker }
  claim phrases.flat_map(phrase => phrase.said())
    == said(line, speaker, phrases.flat_map(phrase => phrase.pieces))

  if phrases.size > 0 { phrases_say(phrases[..phrases.size - 1], line, speaker) }
}

fn cut_at_brackets(
  pieces: [Piece],
  line: Int,
  speaker: Str,
  is_line_of_notes: Bool,
) -> List<Phrase> {
  claim result.flat_map(phrase => phrase.pieces) == pieces
  claim every phrase in result {
    phrase.line == line
      and phrase.speaker == speaker
      and phrase.is_line_of_notes == is_line_of_notes
      and is_marked_truly(phrase)
  }

  var phrases = List<Phrase>()
  for at, piece in pieces {
    invariant phrases.flat_map(phrase => phrase.pieces) == pieces[..at]
    invariant every phrase in phrases {
      phrase.line == line
        and phrase.speaker == speaker
        and phrase.is_line_of_notes == is_line_of_notes
        and is_marked_truly(phrase)
    }

    if edit phrases.last() is some(phrase) and phrase.goes_on_with(piece) {
      phrase.pieces.push(piece)
    } else {
      phrases.push(Phrase {
        line,
        speaker,
        mark: mark_of(piece),
        is_line_of_notes,
        pieces: [piece],
      })
    }
  }

  phrases
}

// Every opening bracket begins a phrase that's marked with its number, and nothing else does.
pub spec fn is_marked_truly(phrase: Phrase) -> Bool {
  (every piece in phrase.pieces[1..] { piece.style is not :opening(_) }) and match phrase.mark {
    :solo => phrase.pieces[0].style is not :opening(_)
    :plain => phrase.pieces[0].style == :opening(none)
    :numbered(number) => phrase.pieces[0].style == :opening(number)
  }
}

fn mark_of(first: Piece) -> Mark {
  match first.style {
    :opening(some(number)) => :numbered(number)
    :opening(none) => :plain
    else => :solo
  }
}

// An overlap ends at its closing bracket, but keeps any punctuation that touches that.
fn Phrase.goes_on_with(self, next: Piece) -> Bool {
  if next.style is :opening(_) { return false }
  if @mark is :solo or not @pieces.any(piece => piece.style is :closing) { return true }
  last = @pieces[@pieces.size - 1]
  not last.has_space_after and next.style is :speech and next.is_punctuation()
}

// The problem is one that shows on this line by itself.
pub spec fn Line.has(self, problem: Problem) -> Bool {
  is_stray(problem, @number, @tokens)
    or (problem.line == @number and problem.flaw is :no_speaker and @speaker.is_empty())
}

pub fn Line.problems(self) -> List<Problem> {
  claim flags_strays(result, @number, @tokens) and every problem in result { @has(problem) }

  var problems = problems_within(@number, @tokens)
  if @speaker.is_empty() and @pieces.first_where(is_spoken) is some(word) {
    end = word.start + word.typed_size()
    problems.push(Problem { line: @number, start: word.start, end, flaw: :no_speaker })
  }

  problems
}

// A pause or a note may stand on a line of its own, but these need a speaker.
fn is_spoken(piece: Piece) -> Bool { piece.style is :speech | :silent }
