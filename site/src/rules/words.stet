// The words of a line as the editor's buttons see them, each with its tags. `word_ends` parts them.
// All positions count bytes from the line's beginning.
import unicode
import ./pieces { Piece, pieces_of, stands_apart }
import ./tokens { Tag, Token }
import ./word_ends { cut_at_dashes }

const trailing_punctuation = ascii_set(".,?!;)\"")

pub data Span { from: Int, to: Int }

pub fn cursor(at: Int) -> Span { Span { from: at, to: at } }

pub fn Span.has(self, at: Int) -> Bool { @from <= at < @to }

// A tag that was typed at `span`, for the letters that end at `letters_end`. A ∅ has none, and
// is taken to end inside its first tag, so that a mark can still go before it.
pub data WordTag { tag: Tag, span: Span, letters_end: Int }

pub type Word { pieces: List<Piece>, pub readonly tags: List<WordTag> } where pieces.size > 0

pub fn words_of(line: Str, tokens: [Token]) -> List<Word> {
  parted = cut_at_dashes(pieces_of(tokens))
  var words = List<Word>()
  for (from, to) in parted.words() {
    pieces = parted.pieces[from..to]

    // Punctuation can be tagged if it stands alone, but not if a dash has cut it from a word.
    can_be_tagged = pieces.any(
      piece => not piece.tags.is_empty()
        or (is_speech(piece) and (stands_apart(parted.pieces, from) or not piece.is_punctuation()))
    )
    if can_be_tagged {
      words.push(Word { pieces, tags: pieces.flat_map(piece => tags_on(piece, line)) })
    }
  }

  words
}

fn is_speech(piece: Piece) -> Bool {
  piece.style is :speech | :note and piece.text is not "((" | "))"
}

fn tags_on(piece: Piece, line: Str) -> List<WordTag> {
  piece.tags.map(it => WordTag {
    tag: it.tag,
    span: Span { from: it.start, to: it.start + line[it.start..].cut('}').0.size + 1 },
    letters_end: letters_of(piece)?.to else piece.start + 1,
  })
}

// From a piece's first letter or digit to its last.
fn letters_of(piece: Piece) -> Span? {
  var letters: Span? = none, at: Int = piece.start
  for grapheme in unicode.graphemes(piece.text) {
    if grapheme.chars.any(c => unicode.is_letter(c) or unicode.is_digit(c)) {
      letters = Span { from: letters?.from else at, to: at + grapheme.size }
    }

    at += grapheme.size
  }

  letters
}

pub fn Word.span(self) -> Span {
  last = @pieces[@pieces.size - 1]
  Span { from: @pieces[0].start, to: last.start + last.typed_size() }
}

// Where its letters and its tags were typed.
pub fn Word.parts(self) -> List<Span> {
  @pieces.filter_map(letters_of) + @tags.map(tag => tag.span)
}

// A new tag goes after any that the word has, and otherwise before its punctuation.
pub fn Word.tag_position(self) -> Int? {
  speech_ends = @pieces.filter(is_speech).filter_map(piece => {
    size = piece.text.trim_end_chars(trailing_punctuation).size
    if size == 0 { none } else { some(piece.start + size) }
  })

  (speech_ends + @tags.map(tag => tag.span.to)).max()
}

// Whether a tag is on an earlier part of a hyphenated word than what's been chosen.
pub fn Word.is_on_earlier_part(self, tag: WordTag, chosen: Span) -> Bool {
  last_letter = @pieces.filter_map(letters_of).last() else return false
  between = Span { from: tag.letters_end, to: min(chosen.to, last_letter.to) }
  tag.span.to <= chosen.from
    and @pieces.any(piece => hyphens_in(piece).any(hyphen => between.has(hyphen)))
}

fn hyphens_in(piece: Piece) -> List<Int> {
  var hyphens = List<Int>()
  for at in 0..piece.text.size {
    if ["-", "\u{2010}", "\u{2011}"].any(it => piece.text.bytes[at..].starts_with(it)) {
      hyphens.push(piece.start + at)
    }
  }

  hyphens
}
