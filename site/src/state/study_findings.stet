// The study's counts and examples, and which of them have been chosen. Unlike a conversation's, its
// rows can be grouped by a detail, and an example leads to another conversation.
import ./choice { choice }
import ./library
import ./reading
import ./screen
import ./study
import ../rules/details { Detail }
import ../rules/digest { Citation }
import ../rules/groups { Cell, Grouping, Table }
import ../rules/tally { TagPlace }

var chosen_detail: Int? = none

data Opened { conversation: Text, place: TagPlace }

// The example that was last opened.
var opened: Opened? = none

pub live uncertain = study.current.uncertain()

pub live detail: Detail? = if @chosen_detail is some(id) { study.details.get(id) } else { none }
pub live grouping = Grouping.of(study.current, @detail)

pub live chosen = choice<Cell>(study.current.variables(), has_examples)

fn has_examples(variable: Text, cell: Cell) -> Bool {
  cell.variable == variable and not cell.citations(study.current, @grouping).is_empty()
}

pub live table = Table.of(@chosen.variable, study.current, @grouping)

// With no count chosen, the list has all of the variable's examples.
pub live cell = @chosen.held_cell else Cell { variable: @chosen.variable }
pub live counted = @cell.citations(study.current, @grouping)

// With no detail, the rows are speakers.
pub fn group_by(detail: Int?) {
  @chosen_detail = detail
  @chosen.forget_cell()
}

pub fn was_opened(citation: Citation) -> Bool { @opened == as_opened(citation) }

fn as_opened(citation: Citation) -> Opened {
  Opened { conversation: citation.conversation, place: citation.example.place() }
}

pub action open(citation: Citation) {
  restart if running

  @chosen.keep_variable()
  @opened = as_opened(citation)
  library.choose(citation.conversation)
  screen.leave_study()

  // The transcript measures its width in the first frame, which may move the example's row.
  for _ in 0..2 { _ = await Window.next_frame() }
  reading.show_example(citation.example.place())
  Window.focus("score")
}
