// What the editor's buttons do to a line. All positions count bytes from the line's beginning.
import ./pieces { begins_word, pieces_of }
import ./tokens { Tag, Token, tokenize }

const trailing_punctuation = ascii_set(".,?!;)\"")

pub data Span { from: Int, to: Int }

// `selected` is what's selected afterward.
pub data Edit { replaced: Span, text: Text, selected: Span }

pub type Command = overlap | note | pause | tag(Tag) | new_tag | toggle_doubt

// Gives none if there's nothing for the command to do there.
pub fn edit_for(command: Command, line: Str, selection: Span) -> Edit? {
  tokens = tokenize(line)
  span = snapped(selection, tokens)
  match command {
    :overlap => enclose(line, span, "[", "]")
    :note => enclose(line, span, "((", "))")
    :pause => add_pause(line, span.to)
    :tag(tag) => set_tag(word_at(span.from, tokens), span.from, tag)
    :new_tag =>
      insert(tag_position(word_at(span.from, tokens)) else span.from, "\{", "NAME", "=variant}")
    :toggle_doubt => toggle_doubt(word_at(span.from, tokens), span.from)
  }
}

// Moves a selection's ends out of the speaker's name and out of any mark, so that neither is cut.
fn snapped(selection: Span, tokens: [Token]) -> Span {
  var from = selection.from, to = selection.to
  for token in tokens {
    if token.kind is :speech | :space { continue }
    is_name = token.kind is :speaker(_)
    if (is_name or token.start < from) and from < token.end() { from = token.end() }
    if token.start < to < token.end() { to = token.end() }
  }

  Span { from, to: max(from, to) }
}

fn replacing(replaced: Span, text: Str) -> Edit {
  end = replaced.from + text.size
  Edit { replaced, text, selected: Span { from: end, to: end } }
}

// The placeholder is left selected, ready to be typed over.
fn insert(at: Int, before: Str, placeholder: Str, after: Str) -> Edit {
  from = at + before.size
  Edit {
    replaced: Span { from: at, to: at },
    text: "{before}{placeholder}{after}",
    selected: Span { from, to: from + placeholder.size },
  }
}

fn enclose(line: Str, span: Span, start: Str, end: Str) -> Edit {
  selected = line[span.from..span.to]
  if selected.is_blank() { return insert(span.to, start, "", end) }
  from = span.to - selected.trim_start().size
  words = selected.trim()
  replacing(Span { from, to: from + words.size }, "{start}{words}{end}")
}

fn add_pause(line: Str, at: Int) -> Edit {
  before = if at == 0 or line[at - 1] is ' ' | '[' { "(" } else { " (" }
  after = if at == line.size or line[at] is ' ' | ']' { ")" } else { ") " }
  insert(at, before, "0.5", after)
}

// The tokens of the word that's at a position, or else of the nearest one before it.
fn word_at(position: Int, tokens: [Token]) -> List<Token> {
  spoken = words_of(tokens).filter(word => word.any(token => token.kind is :speech | :tag(_)))
  at = spoken.find_where(word => word.any(it => it.kind is :tag(_) and it.end() == position))
    else spoken.find_last_where(word => word[0].start <= position)
    else 0
  spoken.get(at) else []
}

// Words are parted just as they are in the transcript.
fn words_of(tokens: [Token]) -> List<List<Token>> {
  pieces = pieces_of(tokens)
  var starts = Set<Size>(), words = List<List<Token>>()
  for at, piece in pieces {
    if begins_word(pieces, at) { starts.add(piece.start) }
  }

  for token in tokens {
    if starts.has(token.start) { words.push([]) }
    if edit words.last() is some(word) { word.push(token) }
  }

  words
}

// A new tag goes after any that the word has, and otherwise before its punctuation.
fn tag_position(word: [Token]) -> Int? {
  for token in reverse word {
    if token.kind is :tag(_) { return token.end() }
    letters = token.text.trim_end_chars(trailing_punctuation)
    if token.kind is :speech and not letters.is_empty() { return token.start + letters.size }
  }

  none
}

// A word's tag for the same variable is replaced, so choosing twice doesn't count it twice.
fn set_tag(word: [Token], position: Int, tag: Tag) -> Edit {
  rivals = word.filter(token => token.kind is :tag(other) and other.variable == tag.variable)
  if nearest(rivals, position) is some(rival) { return replacing(span_of(rival), tag.typed()) }
  at = tag_position(word) else position
  replacing(Span { from: at, to: at }, tag.typed())
}

fn toggle_doubt(word: [Token], position: Int) -> Edit? {
  token = try nearest(word.filter(token => token.kind is :tag(_)), position)
  :tag(tag) = token.kind else return none

  // A tag that names no variant can't be made certain.
  if tag.variant.is_empty() { return none }
  replacing(span_of(token), Tag { ..tag, is_uncertain: not tag.is_uncertain }.typed())
}

fn nearest(tags: [Token], position: Int) -> read Token? {
  tags.first_where(tag => position <= tag.end()) else tags.last()
}

fn span_of(token: Token) -> Span { Span { from: token.start, to: token.end() } }
