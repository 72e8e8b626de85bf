// Which table is showing, and which of its examples are listed.
import ./conversation
import ../rules/tally { Cell, Example }

pub type Listing = counted | uncertain

var chosen_variable = ""
var chosen_cell: Cell? = none

pub var listing = Listing.counted

pub live variables = tally.variables(conversation.examples)
pub live uncertain = tally.uncertain(conversation.examples)

// Editing may remove what was chosen, so a choice only holds while it has examples.
pub live variable: Text = if @variables.has(@chosen_variable) {
  @chosen_variable
} else {
  @variables.first() else ""
}

live held_cell: Cell? = if @chosen_cell is some(cell)
    and cell.variable == @variable
    and count(cell) > 0 {
  cell
} else {
  none
}

pub live cell = @held_cell else Cell { variable: @variable }
pub live counted = @cell.examples(conversation.examples)

// The lines and offsets of the tags that the transcript picks out.
pub live highlighted = Set.of(asked_for().map(example => (example.line, example.start)))

fn asked_for() -> List<Example> {
  if @listing is :uncertain { @uncertain } else if @held_cell is none { [] } else { @counted }
}

pub fn count(cell: Cell) -> Int { cell.count(conversation.examples) }

pub fn is_chosen(cell: Cell) -> Bool { @listing is :counted and @held_cell == cell }

pub fn show_variable(variable: Str) {
  (@chosen_variable, @chosen_cell, @listing) = (variable, none, :counted)
}

// Choosing a count for a second time lets go of it.
pub fn toggle_cell(cell: Cell) {
  @chosen_cell = if is_chosen(cell) { none } else { cell }
  (@chosen_variable, @listing) = (cell.variable, :counted)
}

pub fn show_listing(listing: Listing) { @listing = listing }
