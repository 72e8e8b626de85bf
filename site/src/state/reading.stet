// Where someone is in the conversation, which the editor and the transcript both show.
import ./paper

pub var line: Int? = none

// Marks a line, and brings it into view in the transcript.
pub fn go_to(line: Int) {
  if @line == line { return }
  @line = line
  found = paper.systems.find_where(system => system.rows.any(row => row.line == line))
  if found is some(number) { Window.reveal_row("score", "{number}") }
}
