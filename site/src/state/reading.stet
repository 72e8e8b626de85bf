// Where someone is in the conversation, which the editor and the transcript both show.
import ./library
import ./paper
import ./screen
import ../rules/systems { Row }
import ../rules/tally { TagPlace }

// Scrolling to a line shows this much of the talk that led up to it.
const pixels_of_context = 90.0

pub var line: Int? = none

// The tag that was last followed from the list of examples.
pub var example: TagPlace? = none

task forget_place {
  restart on library.open_id

  (@line, @example) = (none, none)
}

// Marks the caret's line, and scrolls the transcript just far enough to show it.
pub fn follow(line: Int) {
  @example = none
  if @line == line { return }
  @line = line
  number = system_with(row => row.line == line) else return
  Window.reveal_row("score", "{number}")
}

// Marks a line, and scrolls both the transcript and the editor to it. The caret stays where it is.
pub fn show_line(line: Int) {
  @example = none
  scroll_to(line, row => row.line == line)
}

// A long line has several rows, so this looks for the one that has the tagged word.
pub fn show_example(place: TagPlace) {
  @example = place
  scroll_to(place.line, row => row.line == place.line and row.has_tag_at(place.start))
}

fn scroll_to(line: Int, is_wanted: fn(Row) -> Bool) {
  @line = line
  screen.show(:transcript)
  number = system_with(is_wanted) else return
  Window.scroll_to_row("score", "{number}", -pixels_of_context)
  Window.scroll_into_view("typed-{line}")
}

fn system_with(is_wanted: fn(Row) -> Bool) -> Int? {
  paper.systems.find_where(system => system.rows.any(is_wanted))
}
