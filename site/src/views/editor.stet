// The field that the conversation is typed in. It's a textarea with clear text, lying over a
// colored copy of the same lines, so typing, undo and input methods are all the browser's own.
import browser
import icons { Icon }
import ./speaker { voice_class }
import ./toolbar { Toolbar }
import ../rules/lines { Line }
import ../rules/problems { Problem }
import ../rules/tokens { Kind, Token }
import ../state/caret
import ../state/conversation
import ../state/library
import ../state/reading

const most_problems_listed = 50

live problems_by_line = conversation.transcript.problems.group_by(problem => problem.line)

pub view EditorPanel() {
  <section class="panel" aria-label="Editor">
    <header><h2>"Conversation"</h2><Toolbar/></header>
    <div class="scroller">
      <div class="sheet">
        <div aria-hidden="true">
          for line in conversation.transcript.lines key line.number {
            <TypedLine line={line} problems={@problems_by_line.get(line.number) else []}/>
          }
        </div>
        <textarea
          id="source"
          aria-label="Conversation"
          spellcheck="false"
          autocapitalize="off"
          autocomplete="off"
          placeholder="Dee: so I was [walking home]\nMarco: [in the rain?]"
          value={conversation.source}
          on.input={library.set_source(value)}
          on.focus={caret.follow()}
          on.mount={document.on_selectionchange(_ => caret.follow())}
        ></textarea>
      </div>
    </div>
    <Problems problems={conversation.transcript.problems}/>
  </section>
}

view TypedLine(line: Line, problems: [Problem]) {
  <div
    id="typed-{line.number}"
    class="typed {voice_class(line.speaker)}"
    class.current={reading.line == line.number}
    class.flawed={not problems.is_empty()}
    data-number={line.number}
  >
    for at, token in line.tokens key at {
      if problems.any(problem => problem.start == token.start) {
        <span class="flagged">{token.text}</span>
      } else if token_class(token.kind) is some(name) {
        <span class={name}>{token.text}</span>
      } else {
        {token.text}
      }
    }
  </div>
}

table token_class(kind: Kind) -> Literal? {
  :speaker(_)                       => "speaker"
  :overlap_start(_) or :overlap_end => "bracket"
  :pause(_)                         => "pause"
  :note_start or :note_end          => "note"
  :tag(_)                           => "tag"
  _                                 => none
}

view Problems(problems: [Problem]) {
  overlaps = conversation.transcript.overlap_count()

  <footer class.has-problems={not problems.is_empty()}>
    <p role="status">
      if problems.is_empty() {
        <Icon name={icons.circle_check}/>
        "{overlaps.with_noun("overlap", "overlaps")}, and nothing to fix"
      } else {
        <Icon name={icons.flag}/>
        "{problems.size.with_noun("thing", "things")} to fix"
      }
    </p>
    if not problems.is_empty() {
      <ul aria-label="Things to fix" tabindex="-1">
        for at, problem in problems.first_items(most_problems_listed) key at {
          <li>
            <button
              class="plain"
              on.click={caret.jump_to(problem.line, problem.start, problem.end)}
            >
              <strong>"Line {problem.line}: {problem.flaw.title}."</strong>
              " {problem.flaw.advice}"
            </button>
          </li>
        }
      </ul>
    }
  </footer>
}
