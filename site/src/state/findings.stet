// The open conversation's counts and examples, and which of them have been chosen.
import ./choice { choice }
import ./conversation
import ../rules/tally { Cell, Example }

pub live uncertain = tally.uncertain(conversation.examples)

pub live chosen = choice<Cell>(tally.variables(conversation.examples), has_examples)

fn has_examples(variable: Text, cell: Cell) -> Bool {
  cell.variable == variable and count(cell) > 0
}

// With no count chosen, the list has all of the variable's examples.
pub live cell = @chosen.held_cell else Cell { variable: @chosen.variable }
pub live counted = @cell.examples(conversation.examples)

// The places of the tags that the transcript picks out.
pub live highlighted = Set.of(asked_for().map(example => example.place()))

fn asked_for() -> List<Example> {
  if @chosen.listing is :uncertain {
    @uncertain
  } else if @chosen.held_cell is none {
    []
  } else {
    @counted
  }
}

pub fn count(cell: Cell) -> Int { cell.count(conversation.examples) }
