// The field that the conversation is typed in. It's a textarea with clear text, lying over a
// colored copy of the same lines, so typing, undo and input methods are all the browser's own.
import browser
import icons { Icon }
import ./speaker { voice_class }
import ./toolbar { Toolbar }
import ../rules/problems { Problem }
import ../rules/tokens { Kind, tokenize }
import ../state/caret
import ../state/conversation
import ../state/library
import ../state/reading

const most_problems_listed = 50

pub view EditorPanel() {
  <section class="panel" aria-label="Editor">
    <header><h2>"Conversation"</h2><Toolbar/></header>
    <div class="scroller">
      <div class="sheet" on.mount={document.on_selectionchange(_ => caret.follow())}>
        <Backdrop/>
        <textarea
          id="source"
          key={library.edition.number}
          aria-label="Conversation"
          spellcheck="false"
          autocapitalize="off"
          autocomplete="off"
          placeholder="Dee: so I was [walking home]\nMarco: [in the rain?]"
          value={conversation.source}
          on.input={library.set_source(value)}
          on.focus={caret.follow()}
        ></textarea>
      </div>
    </div>
    <Problems problems={conversation.transcript.problems}/>
  </section>
}

// A line is known by its text, and by how many like it are above it. So adding a line only
// renumbers those below it, where a key that was its number would have them all drawn again.
data TypedLine { text: Text, repeat: Int, number: Int, flawed_at: List<Size> }

fn typed_lines(source: Str, problems: [Problem]) -> List<TypedLine> {
  var lines = List<TypedLine>(), repeats = Map<Text, Int>()
  for text in source.split('\n') {
    edit repeat = repeats.get_or_insert(text, 0)
    lines.push(TypedLine { text, repeat, number: lines.size + 1, flawed_at: [] })
    repeat += 1
  }

  for problem in problems { lines[problem.line - 1].flawed_at.push(problem.start) }
  lines
}

view Backdrop() {
  live lines = typed_lines(conversation.source, conversation.transcript.problems)

  <div aria-hidden="true">
    for line in @lines key (line.text, line.repeat) {
      <div
        id="typed-{line.number}"
        class="typed"
        class.current={reading.line == line.number}
        class.flawed={not line.flawed_at.is_empty()}
        data-number={line.number}
      >
        <Colored text={line.text} flawed_at={line.flawed_at}/>
      </div>
    }
  </div>
}

view Colored(text: Str, flawed_at: [Size]) {
  for at, token in tokenize(text) key at {
    if flawed_at.has(token.start) {
      <span class="flagged">{token.text}</span>
    } else if token.kind is :speaker(name) {
      <span class="speaker {voice_class(name)}">{token.text}</span>
    } else if token_class(token.kind) is some(name) {
      <span class={name}>{token.text}</span>
    } else {
      {token.text}
    }
  }
}

table token_class(kind: Kind) -> Literal? {
  :overlap_start(_) or :overlap_end => "bracket"
  :pause(_)                         => "pause"
  :note_start or :note_end          => "note"
  :tag(_)                           => "tag"
  _                                 => none
}

view Problems(problems: [Problem]) {
  overlaps = conversation.transcript.overlap_count()

  <footer class.has-problems={not problems.is_empty()}>
    <p role="status">
      if problems.is_empty() {
        <Icon name={icons.circle_check}/>
        "{overlaps.with_noun("overlap", "overlaps")}, and nothing to fix"
      } else {
        <Icon name={icons.flag}/>
        "{problems.size.with_noun("thing", "things")} to fix"
      }
    </p>
    if not problems.is_empty() {
      <ul aria-label="Things to fix" tabindex="-1">
        for at, problem in problems.first_items(most_problems_listed) key at {
          <li>
            <button class="plain" on.click={caret.select(problem.line, problem.start, problem.end)}>
              <strong>{problem.headline()}</strong>
              " {problem.flaw.advice}"
            </button>
          </li>
        }
      </ul>
    }
  </footer>
}
