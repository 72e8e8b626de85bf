// What the editor's buttons do to a line. All positions count bytes from the line's beginning.
import ./tokens { Tag, Token, tokenize }
import ./words { Span, Word, WordTag, cursor, words_of }

// `selected` is what's selected afterward.
pub data Edit { replaced: Span, text: Text, selected: Span }

pub type Command = overlap | note | pause | tag(Tag) | new_tag | toggle_doubt

// Gives none if there's nothing for the command to do there.
pub fn edit_for(command: Command, line: Str, selection: Span) -> Edit? {
  tokens = tokenize(line)
  words = words_of(line, tokens)
  span = snapped(selection, tokens)
  match command {
    :overlap => enclose(line, past_tags(span, words), "[", "]")
    :note => enclose(line, past_tags(span, words), "((", "))")
    :pause => add_pause(line, past_tags(span, words).to)
    :tag(tag) => set_tag(choice_of(line, span, words), tag)
    :new_tag => insert(choice_of(line, span, words).tag_position(), "\{", "NAME", "=variant}")
    :toggle_doubt => toggle_doubt(choice_of(line, span, words))
  }
}

// Moves a selection's ends out of the speaker's name and out of any mark, so that neither is cut.
fn snapped(selection: Span, tokens: [Token]) -> Span {
  var from = selection.from, to = selection.to
  for token in tokens {
    if token.kind is :speech | :space { continue }
    is_name = token.kind is :speaker(_)
    if (is_name or token.start < from) and from < token.end() { from = token.end() }
    if token.start < to < token.end() { to = token.end() }
  }

  Span { from, to: max(from, to) }
}

// Moves a selection's ends from between a word and its tags, so that nothing comes to part them.
fn past_tags(selection: Span, words: [Word]) -> Span {
  var from = selection.from, to = selection.to
  for tag in words.flat_map(word => word.tags) {
    if tag.letters_end <= from < tag.span.to { from = tag.span.to }
    if tag.letters_end <= to < tag.span.to { to = tag.span.to }
  }

  Span { from, to }
}

fn replacing(replaced: Span, text: Str) -> Edit {
  end = replaced.from + text.size
  Edit { replaced, text, selected: cursor(end) }
}

// The placeholder is left selected, ready to be typed over.
fn insert(at: Int, before: Str, placeholder: Str, after: Str) -> Edit {
  from = at + before.size
  Edit {
    replaced: cursor(at),
    text: "{before}{placeholder}{after}",
    selected: Span { from, to: from + placeholder.size },
  }
}

fn enclose(line: Str, span: Span, start: Str, end: Str) -> Edit {
  selected = line[span.from..span.to]
  if selected.is_blank() {
    // A tag with no word would take whatever is typed in the brackets for its word.
    return insert(
      span.to,
      start,
      "",
      if line[span.to..].starts_with("\{") { "{end} " } else { end },
    )
  }

  from = span.to - selected.trim_start().size
  words = selected.trim()
  replacing(Span { from, to: from + words.size }, "{start}{words}{end}")
}

fn add_pause(line: Str, at: Int) -> Edit {
  before = if at == 0 or line[at - 1] is ' ' | '[' { "(" } else { " (" }
  after = if at == line.size or line[at] is ' ' | ']' { ")" } else { ") " }
  insert(at, before, "0.5", after)
}

// The byte that the Tag menu goes by. That's a selection's first letter, or the one before a cursor
// that's straight after a word.
fn chosen_byte(line: Str, selection: Span, words: [Word]) -> Int {
  Span { from, to } = selection
  parts = words.flat_map(word => word.parts())
  if from < to {
    first = parts.filter(part => part.from < to and from < part.to).map(part => part.from).min()
    return max(from, first else from)
  }

  // Past a closing mark, a word that begins at the cursor has the better claim, but a note doesn't.
  is_closed = line[..from].ends_with("]") or line[..from].ends_with("))")
  is_at_end = words.any(word => word.span().from < from == word.span().to)
    and (not is_closed or line[from..].starts_with("(("))
  if is_at_end or parts.any(part => part.has(from - 1)) { from - 1 } else { from }
}

// The word that the Tag menu acts on, if the line has any, and the bytes that it was chosen by.
data Choice { word: Word?, bytes: Span, selection: Span }

// That's the word which has the chosen byte, or else the nearest one before it.
fn choice_of(line: Str, selection: Span, words: [Word]) -> Choice {
  at = chosen_byte(line, selection, words)
  word = words.first_where(it => it.tags.any(tag => tag.span.has(at)))
    else words.last_where(it => it.span().from <= at)
    else words.first()
  Choice { word, bytes: Span { from: at, to: max(at + 1, selection.to) }, selection }
}

fn Choice.tag_position(self) -> Int { @word?.tag_position() else @selection.from }

// The nearest of the word's tags that are wanted.
fn Choice.nearest(self, is_wanted: fn(Word, WordTag) -> Bool) -> WordTag? {
  word = try @word
  tags = word.tags.filter(tag => is_wanted(word, tag))
  tags.first_where(tag => @bytes.from < tag.span.to) else tags.last()
}

// A word's tag for the same variable is replaced, so choosing twice doesn't count it twice.
fn set_tag(choice: Choice, tag: Tag) -> Edit {
  rival = choice.nearest(
    (word, it) => it.tag.variable == tag.variable and not word.is_on_earlier_part(it, choice.bytes)
  )
  replacing(rival?.span else cursor(choice.tag_position()), tag.typed())
}

fn toggle_doubt(choice: Choice) -> Edit? {
  WordTag { tag, span, .. } = try choice.nearest((_, _) => true)

  // A tag that names no variant can't be made certain.
  if tag.variant.is_empty() { return none }
  replacing(span, Tag { ..tag, is_uncertain: not tag.is_uncertain }.typed())
}
