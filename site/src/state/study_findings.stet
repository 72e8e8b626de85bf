// Which of the study's tables is showing, how its rows are grouped, and which examples are listed.
import ./findings { Listing }
import ./library
import ./reading
import ./screen
import ./study
import ../rules/details { Detail }
import ../rules/digest { Citation }
import ../rules/groups { Cell, Grouping, Table }

var chosen_variable = ""
var chosen_detail: Int? = none
var chosen_cell: Cell? = none

pub var listing = Listing.counted

// The conversation, line and offset of the example that was last opened.
var opened: (Text, Int, Size)? = none

pub live variables = study.current.variables()
pub live uncertain = study.current.uncertain()

// A choice only holds while what was chosen is there.
pub live variable: Text = if @variables.has(@chosen_variable) {
  @chosen_variable
} else {
  @variables.first() else ""
}

pub live detail: Detail? = if @chosen_detail is some(id) { study.details.get(id) } else { none }
pub live grouping = Grouping.of(study.current, @detail)
pub live table = Table.of(@variable, study.current, @grouping)

live held_cell: Cell? = if @chosen_cell is some(cell)
    and cell.variable == @variable
    and not cell.citations(study.current, @grouping).is_empty() {
  cell
} else {
  none
}

pub live cell = @held_cell else Cell { variable: @variable }
pub live counted = @cell.citations(study.current, @grouping)

pub fn is_chosen(cell: Cell) -> Bool { @listing is :counted and @held_cell == cell }

pub fn show_variable(variable: Str) {
  (@chosen_variable, @chosen_cell, @listing) = (variable, none, :counted)
}

// With no detail, the rows are speakers.
pub fn group_by(detail: Int?) { (@chosen_detail, @chosen_cell) = (detail, none) }

// Choosing a count for a second time lets go of it.
pub fn toggle_cell(cell: Cell) {
  @chosen_cell = if is_chosen(cell) { none } else { cell }
  (@chosen_variable, @listing) = (cell.variable, :counted)
}

pub fn show_listing(listing: Listing) { @listing = listing }

pub fn was_opened(citation: Citation) -> Bool { @opened == place_of(citation) }

fn place_of(citation: Citation) -> (Text, Int, Size) {
  (citation.conversation, citation.example.line, citation.example.start)
}

pub action open(citation: Citation) {
  restart if running

  // An edit may change which variable comes first.
  (@chosen_variable, @opened) = (@variable, place_of(citation))
  library.choose(citation.conversation)
  screen.leave_study()

  // The transcript measures its width in the first frame, which may move the example's row.
  for _ in 0..2 { _ = await Window.next_frame() }
  reading.jump_to_example(citation.example.line, citation.example.start)
  Window.focus("score")
}
