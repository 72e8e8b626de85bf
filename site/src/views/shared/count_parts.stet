// The parts that a conversation's counts and the study's both have.
import widgets/tabs
import ../../state/choice { choice }

// `id` ties the tabs to the panel that has the table.
pub view VariableTabs<Cell: Equal + Owned + Copy>(id: HtmlName, chosen: choice<Cell>) {
  <tabs.Tabs
    id={id}
    aria-label="Variables"
    items={chosen.variables}
    selected={chosen.variable}
    on.select={chosen.show_variable(value)}
  >
    view label(variable) { "({variable})" }
  </tabs.Tabs>
}

// Says whose examples a count is of, and which. A total has no variant.
pub fn count_name(who: Str, variable: Str, variant: Text?) -> Text {
  if variant is some(one) { "{who}, {variable} = {one}" } else { "{who}, all of {variable}" }
}

pub view Count<Cell: Equal + Owned + Copy>(
  chosen: choice<Cell>,
  cell: Cell,
  count: Int,
  name_of: fn(Cell) -> Text,
) {
  if count == 0 {
    <span class="count zero">"0"</span>
  } else {
    <button
      class="count"
      aria-label="{name_of(cell)}: {count}"
      aria-pressed={chosen.is_chosen(cell)}
      on.click={chosen.toggle_cell(cell)}
    >
      "{count}"
    </button>
  }
}
