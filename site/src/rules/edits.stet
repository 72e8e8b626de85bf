// What the editor's buttons do to a line. All positions count bytes from the line's beginning.
import ./tokens { Tag, Token, tokenize }
import ./words { Span, Word, WordTag, cursor, words_of }

// `selected` is what's selected afterward.
pub data Edit { replaced: Span, text: Text, selected: Span }

pub type Command = overlap | note | pause | tag(Tag) | new_tag | toggle_doubt

// Gives none if there's nothing for the command to do there.
pub fn edit_for(command: Command, line: Str, selection: Span) -> Edit? {
  tokens = tokenize(line)
  words = words_of(line, tokens)
  span = snapped(selection, tokens)
  at = chosen_byte(line, selection, words)
  word = word_at(at, words)
  match command {
    :overlap => enclose(line, span, "[", "]")
    :note => enclose(line, span, "((", "))")
    :pause => add_pause(line, span.to)
    :tag(tag) => if word is some(chosen) {
      set_tag(chosen, Span { from: at, to: max(at + 1, selection.to) }, tag)
    } else {
      replacing(cursor(span.from), tag.typed())
    }
    :new_tag => insert(word?.tag_position() else span.from, "\{", "NAME", "=variant}")
    :toggle_doubt => toggle_doubt(try word, at)
  }
}

// Moves a selection's ends out of the speaker's name and out of any mark, so that neither is cut.
fn snapped(selection: Span, tokens: [Token]) -> Span {
  var from = selection.from, to = selection.to
  for token in tokens {
    if token.kind is :speech | :space { continue }
    is_name = token.kind is :speaker(_)
    if (is_name or token.start < from) and from < token.end() { from = token.end() }
    if token.start < to < token.end() { to = token.end() }
  }

  Span { from, to: max(from, to) }
}

fn replacing(replaced: Span, text: Str) -> Edit {
  end = replaced.from + text.size
  Edit { replaced, text, selected: cursor(end) }
}

// The placeholder is left selected, ready to be typed over.
fn insert(at: Int, before: Str, placeholder: Str, after: Str) -> Edit {
  from = at + before.size
  Edit {
    replaced: cursor(at),
    text: "{before}{placeholder}{after}",
    selected: Span { from, to: from + placeholder.size },
  }
}

fn enclose(line: Str, span: Span, start: Str, end: Str) -> Edit {
  selected = line[span.from..span.to]
  if selected.is_blank() { return insert(span.to, start, "", end) }
  from = span.to - selected.trim_start().size
  words = selected.trim()
  replacing(Span { from, to: from + words.size }, "{start}{words}{end}")
}

fn add_pause(line: Str, at: Int) -> Edit {
  before = if at == 0 or line[at - 1] is ' ' | '[' { "(" } else { " (" }
  after = if at == line.size or line[at] is ' ' | ']' { ")" } else { ") " }
  insert(at, before, "0.5", after)
}

// The byte that the Tag menu goes by. That's a selection's first letter, or the one before a cursor
// that's straight after a word.
fn chosen_byte(line: Str, selection: Span, words: [Word]) -> Int {
  Span { from, to } = selection
  parts = words.flat_map(word => word.parts())
  if from < to {
    first = parts.filter(part => part.from < to and from < part.to).map(part => part.from).min()
    return max(from, first else from)
  }

  // Past a closing mark, a word that begins at the cursor has the better claim, but a note doesn't.
  is_closed = line[..from].ends_with("]") or line[..from].ends_with("))")
  is_at_end =
    words.any(word => word.span().to == from) and (not is_closed or line[from..].starts_with("(("))
  if is_at_end or parts.any(part => part.has(from - 1)) { from - 1 } else { from }
}

// The word that has this byte, or else the nearest one before it.
fn word_at(at: Int, words: [Word]) -> read Word? {
  words.first_where(word => word.tags.any(tag => tag.span.has(at)))
    else words.last_where(word => word.span().from <= at)
    else words.first()
}

// A word's tag for the same variable is replaced, so choosing twice doesn't count it twice.
fn set_tag(word: Word, chosen: Span, tag: Tag) -> Edit {
  rivals =
    word.tags.filter(it => it.tag.variable == tag.variable and not word.is_on_earlier_part(it, chosen))
  replacing(nearest(rivals, chosen.from)?.span else cursor(word.tag_position()), tag.typed())
}

fn toggle_doubt(word: Word, at: Int) -> Edit? {
  WordTag { tag, span, .. } = try nearest(word.tags, at)

  // A tag that names no variant can't be made certain.
  if tag.variant.is_empty() { return none }
  replacing(span, Tag { ..tag, is_uncertain: not tag.is_uncertain }.typed())
}

fn nearest(tags: [WordTag], at: Int) -> read WordTag? {
  tags.first_where(tag => at < tag.span.to) else tags.last()
}
