// The selection in the editor. The browser counts UTF-16 units, and the rest of the page counts
// bytes.
import browser
import ./conversation
import ./library
import ./reading
import ./screen
import ../rules/edits { Command, edit_for }
import ../rules/tally { TagPlace }
import ../rules/words { Span }

fn field() -> HTMLTextAreaElement? {
  document.get_element_by_id("source")?.as<HTMLTextAreaElement>()
}

fn to_bytes(text: Str, units: Int) -> Size { String.slice(text, 0, units).size }

fn to_units(text: Str, bytes: Int) -> Int { text.first_bytes(bytes).utf16_size() }

fn line_in(source: HTMLTextAreaElement) -> Int {
  String.slice(source.value, 0, source.selection_start).count("\n") + 1
}

// The caret's line, even while the focus is elsewhere.
pub fn line() -> Int { field().map(source => line_in(source)) else 1 }

// Has the transcript follow the caret, unless that's still at the example which it's showing.
pub fn follow() {
  source = field() else return
  if not source.matches(":focus") { return }
  at = after_example(source)
  if at == source.selection_start and at == source.selection_end { return }
  reading.follow(line_in(source))
}

// The example that's been followed has the caret straight after its tag, but not the focus. A field
// that's made afresh would otherwise start with the caret on its last line.
task keep_to_example {
  restart on reading.example, library.edition.number, screen.is_narrow

  await next_draw()
  source = field() else return
  at = after_example(source) else return
  source.set_selection_range(at, at)
}

fn after_example(source: HTMLTextAreaElement) -> Int? {
  TagPlace { line, start } = try reading.example
  tokens = try conversation.transcript.lines.get(line - 1)?.tokens
  tag = try tokens.first_where(token => token.start == start and token.kind is :tag(_))
  position_in(source, line, tag.end())
}

fn position_in(source: HTMLTextAreaElement, line: Int, byte: Int) -> Int {
  above = conversation.transcript.lines.first_items(line - 1)
  to_units(source.value, above.sum(earlier => earlier.typed_size() + 1) + byte)
}

// Goes to the editor from elsewhere on the page, and selects some bytes of one line.
pub action select(line: Int, start: Int, end: Int) {
  restart if running

  screen.show(:write)
  await next_draw()
  set_selection(line, start, end)
}

fn set_selection(line: Int, start: Int, end: Int) {
  source = field() else return
  source.focus(prevent_scroll: true)
  source.set_selection_range(position_in(source, line, start), position_in(source, line, end))
  Window.scroll_into_view("typed-{line}")
}

pub fn move_to_end(line: Int) {
  end = conversation.transcript.lines.get(line - 1)?.typed_size() else return
  select(line, end, end)
}

// Runs a command on the first line of the selection. Returns false if it had nothing to do.
pub fn apply(command: Command) -> Bool {
  source = field() else return false
  typed = source.value
  (from, to) = (to_bytes(typed, source.selection_start), to_bytes(typed, source.selection_end))
  start = (typed[..from].bytes.find_last('\n') else -1) + 1
  (line, _) = typed[start..].cut('\n')
  number = typed[..start].count("\n") + 1
  selection = Span { from: from - start, to: min(to - start, line.size) }
  change = edit_for(command, line, selection) else return false

  // Going through the browser's own command lets its undo take the change back.
  set_selection(number, change.replaced.from, change.replaced.to)
  _ = document.exec_command(:insert_text, change.text)
  set_selection(number, change.selected.from, change.selected.to)
  true
}
