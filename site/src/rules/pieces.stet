// A piece is what the transcript shows without a break in it, such as a word, a pause or a bracket.
import unicode
import ./tokens { Tag, Token }

// Longer words are cut into several pieces, so that every piece fits on the narrowest page.
pub const widest_piece = 20

pub type Width = Int where 1 <= it <= widest_piece

// A silent piece carries a tag that follows no word, such as one for a verb that was left out.
pub type Style =
  | speech
  | silent
  | note
  | pause(milliseconds: Int)
  | opening(number: Int?)
  | closing
  | broken

// A tag, and where it starts in its line.
pub data PieceTag { start: Size, tag: Tag }

pub data Piece {
  style: Style,
  start: Size,
  text: Text,
  width: Width,
  has_space_after: Bool = false,
  tags: List<PieceTag> = [],
}

// The columns that a piece takes up, with the space after it.
pub fn Piece.advance(self) -> Int { @width + Int(@has_space_after) }

// How many bytes of its line a piece stands for.
pub fn Piece.typed_size(self) -> Size {
  if @style is :silent { 0 } else { @text.size }
}

pub fn Piece.spaced_text(self) -> Text {
  if @has_space_after { "{@text} " } else { @text }
}

pub fn Piece.has_tag_at(self, start: Size) -> Bool { @tags.any(it => it.start == start) }

pub fn Piece.is_punctuation(self) -> Bool {
  @tags.is_empty() and not @text.chars.any(c => unicode.is_letter(c) or unicode.is_digit(c))
}

// Whether a piece is parted from the one before it by a space, a pause or a note, or by going
// straight from one overlap into another. Any other bracket, or a tag, may be inside a word.
pub fn stands_apart(pieces: [Piece], at: Int) -> Bool {
  require 0 <= at < pieces.size

  if at == 0 { return true }
  (before, piece) = (pieces[at - 1], pieces[at])
  before.has_space_after
    or before.style is :pause(_)
    or piece.style is :pause(_)
    or before.text == "))"
    or piece.text == "(("
    or (before.style is :closing and piece.style is :opening(_))
}

// The pieces have the tokens' text, tags and opening brackets, in order, and no others.
pub spec fn shows(pieces: [Piece], tokens: [Token]) -> Bool {
  pieces.flat_map(text_on) == tokens.flat_map(text_in)
    and pieces.flat_map(piece => piece.tags) == tokens.flat_map(tags_in)
    and pieces.flat_map(openings_on) == tokens.flat_map(openings_in)
}

pub spec fn text_on(piece: Piece) -> [u8] {
  if piece.style is :silent { [] } else { piece.text.bytes }
}

pub spec fn text_in(token: Token) -> [u8] {
  match token.kind {
    :speaker(_) | :space | :tag(_) => []
    :overlap_start(_) => "[".bytes
    :overlap_end => "]".bytes
    :broken_tag => token.text.replace("\t", " ")
    :speech | :pause(_) | :note_start | :note_end => token.text.bytes
  }
}

pub spec fn tags_in(token: Token) -> [PieceTag] {
  if token.kind is :tag(tag) { [PieceTag { start: token.start, tag }] } else { [] }
}

// Where an opening bracket was typed, and its number.
pub spec fn openings_on(piece: Piece) -> [(Size, Int?)] {
  if piece.style is :opening(number) { [(piece.start, number)] } else { [] }
}

pub spec fn openings_in(token: Token) -> [(Size, Int?)] {
  if token.kind is :overlap_start(number) { [(token.start, number)] } else { [] }
}

pub fn pieces_of(tokens: [Token]) -> List<Piece> {
  claim shows(result, tokens)

  var pieces = List<Piece>(), is_in_note = false
  for at, token in tokens {
    invariant shows(pieces, tokens[..at])

    match token.kind {
      :speaker(_) => {}
      :space => add_space(edit pieces)
      :speech =>
        pieces.append(cut_to_fit(if is_in_note { :note } else { :speech }, token.start, token.text))
      :pause(length) => pieces.push(piece_of(:pause(length), token.start, token.text))
      :overlap_start(number) => pieces.push(piece_of(:opening(number), token.start, "["))
      :overlap_end => pieces.push(piece_of(:closing, token.start, "]"))
      :note_start | :note_end => {
        is_in_note = token.kind is :note_start
        pieces.push(piece_of(:note, token.start, token.text))
      }
      :tag(tag) => add_tag(edit pieces, PieceTag { start: token.start, tag })
      :broken_tag => pieces.append(cut_to_fit(:broken, token.start, without_tabs(token.text)))
    }
  }

  add_space(edit pieces)
  pieces
}

// A tab has no set width, so it would push what follows out of its column.
fn without_tabs(text: Str) -> Text { text.replace("\t", " ") }

pub fn piece_of(style: Style, start: Size, text: Str) -> Piece {
  Piece { style, start, text, width: unicode.display_width(text).clamp(1, widest_piece) }
}

// A space after an opening bracket is moved before it, so that the overlapping words line up too.
fn add_space(edit pieces: List<Piece>) {
  claim pieces.flat_map(text_on) == (old pieces).flat_map(text_on)
  claim pieces.flat_map(piece => piece.tags) == (old pieces).flat_map(piece => piece.tags)
  claim pieces.flat_map(openings_on) == (old pieces).flat_map(openings_on)

  if pieces.find_last_where(piece => piece.style is not :opening(_)) is some(at) {
    pieces[at].has_space_after = true
  }
}

// A tag belongs to the word that it touches, even from behind a bracket, a comma or a dash.
pub fn add_tag(edit pieces: List<Piece>, tag: PieceTag) {
  claim pieces.flat_map(text_on) == (old pieces).flat_map(text_on)
  claim pieces.flat_map(piece => piece.tags) == (old pieces).flat_map(piece => piece.tags) + [tag]
  claim pieces.flat_map(openings_on) == (old pieces).flat_map(openings_on)

  if touched_by_tag(pieces) is some(at) {
    pieces[at].tags.push(tag)
  } else {
    pieces.push(Piece { ..piece_of(:silent, tag.start, "∅"), tags: [tag] })
  }
}

// The last piece of speech in the word that's being read, if there is one.
fn touched_by_tag(pieces: [Piece]) -> Int? {
  claim if result is some(at) {
    0 <= at < pieces.size and every later in at + 1..pieces.size { pieces[later].tags.is_empty() }
  }

  for at, piece in reverse pieces {
    if piece.has_space_after or piece.style is :pause(_) { return none }
    if not piece.is_punctuation() { return at }
    if stands_apart(pieces, at) { return none }
  }

  none
}

fn cut_to_fit(style: Style, start: Size, word: Str) -> List<Piece> {
  proved require style is :speech | :note | :broken
  claim result.flat_map(text_on) == word.bytes
  claim result.flat_map(piece => piece.tags).is_empty() and result.flat_map(openings_on).is_empty()

  var pieces = List<Piece>(), at = 0
  while at < word.size {
    text = fitting_prefix(word[at..])
    pieces.push(piece_of(style, start + at, text))
    at += text.size
  }

  pieces
}

fn fitting_prefix(text: Str) -> Str {
  claim result.bytes.is_prefix_of(text.bytes)

  // No character takes more columns than it has bytes.
  if text.size <= widest_piece { return text }

  var size = 0, width = 0
  for grapheme in unicode.graphemes(text) {
    width += unicode.display_width(grapheme)
    if width > widest_piece { break }
    size += grapheme.size
  }

  // Some scripts can join any number of letters into one character, which then has to be cut.
  if size == 0 { text.first_bytes(widest_piece) } else { text[..size] }
}
