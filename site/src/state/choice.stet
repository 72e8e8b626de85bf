// What someone has chosen to look at: one variable's table, perhaps one count in it, and a list of
// examples. A conversation and the study each have a choice of their own.

pub type Listing = counted | uncertain

// A Cell names one count. `has_examples` says whether a variable's table has any in that cell.
pub helper choice<Cell: Equal + Owned + Copy>(
  all_variables: [Text],
  has_examples: fn(Text, Cell) -> Bool,
) {
  var chosen_variable = ""
  var chosen_cell: Cell? = none

  pub var listing = Listing.counted

  pub live variables: List<Text> = all_variables

  // An edit or a tick may take away what was chosen, so a choice only holds while it has examples.
  // It isn't forgotten, and comes back if they do.
  pub live variable: Text = if @variables.has(@chosen_variable) {
    @chosen_variable
  } else {
    @variables.first() else ""
  }

  pub live held_cell: Cell? = if @chosen_cell is some(cell) and has_examples(@variable, cell) {
    cell
  } else {
    none
  }

  pub fn is_chosen(cell: Cell) -> Bool { @listing is :counted and @held_cell == cell }

  pub fn show_variable(variable: Str) {
    (@chosen_variable, @chosen_cell, @listing) = (variable, none, :counted)
  }

  pub fn show_listing(listing: Listing) { @listing = listing }

  // The cell is in the table that's showing. Choosing it for a second time lets go of it.
  pub fn toggle_cell(cell: Cell) {
    @chosen_cell = if is_chosen(cell) { none } else { cell }
    (@chosen_variable, @listing) = (@variable, :counted)
  }

  pub fn forget_cell() { @chosen_cell = none }

  // Stays with the table that's showing, even if an edit changes which variable comes first.
  pub fn keep_variable() { @chosen_variable = @variable }
}
