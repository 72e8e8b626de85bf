// A table for each variable, which counts each speaker's variants.
import fields
import extra/data_table { Column }
import widgets/tabs
import ./speaker { Speaker }
import ../rules/tally { Cell, headings, percent, speaker_name }
import ../state/conversation
import ../state/findings

const shades = 5

// The row of totals has no speaker.
data Row { speaker: Text? }
Row is fields.Fields

pub view CountsPanel() {
  <section class="panel" aria-label="Counts">
    <header>
      <h2>"Counts"</h2>
      if not findings.variables.is_empty() {
        <tabs.Tabs
          id="variables"
          aria-label="Variables"
          items={findings.variables}
          selected={findings.chosen.variable}
          on.select={findings.chosen.show_variable(value)}
        >
          view label(variable) { "({variable})" }
        </tabs.Tabs>
      }
    </header>
    if findings.variables.is_empty() {
      <p class="empty">
        <span>
          "Nothing is counted yet. Tag a word like "
          <code>`walkin'{ING=in}`</code>
          " to start a table."
        </span>
      </p>
    } else {
      <tabs.Panel id="variables" class="panel-body">
        <CountsTable key={findings.chosen.variable} variable={findings.chosen.variable}/>
        <Footnote/>
      </tabs.Panel>
    }
  </section>
}

fn columns_for(variants: [Text]) -> List<Column> {
  var columns: List<Column> = [plain_column("speaker", "Speaker")]
  for at, variant in variants {
    columns.push(Column { ..plain_column("{at}", variant), numeric: true })
  }

  columns
    + [Column { ..plain_column("total", "Total"), numeric: true }, plain_column("share", "Share")]
}

pub fn plain_column(field: Str, label: Str) -> Column {
  data_table.column(field, label, sortable: false, searchable: false, has_data: false)
}

view CountsTable(variable: Str) {
  live heads = headings(variable, conversation.examples, conversation.transcript.speakers)
  live rows = @heads.speakers.map(speaker => Row { speaker }) + [Row { speaker: none }]
  live columns = columns_for(@heads.variants)
  live table = data_table.table(@rows, row => row.speaker else "(total)", @columns, is_paged: false)

  <data_table.Table table={@table} label="Variants of {variable}" cards={false} class="counts">
    view cell(row, field) {
      total = Cell { variable, speaker: row.speaker }
      match field {
        "speaker" => if row.speaker is some(name) {
          <Speaker name={name}/>
        } else {
          <strong class="everyone">"Everyone"</strong>
        }
        "total" => <Count cell={total}/>
        "share" => <Shares total={total} variants={@heads.variants}/>
        else => {
          variant = @heads.variants.get(field.to_int() else -1) else return
          <Count cell={Cell { ..total, variant }}/>
        }
      }
    }
  </data_table.Table>
}

view Footnote() {
  left_out = findings.uncertain.count(example => example.tag.variable == findings.chosen.variable)

  <p class="footnote">
    "Click a count to see its examples. "
    if left_out > 0 {
      <button class="link" on.click={findings.chosen.show_listing(:uncertain)}>
        "{left_out} uncertain, left out"
      </button>
    }
  </p>
}

// Says whose examples a cell counts, and of what.
pub fn describe(cell: Cell) -> Text {
  who = if cell.speaker is some(name) { speaker_name(name) } else { "Everyone" }
  count_name(who, cell.variable, cell.variant)
}

pub fn count_name(who: Str, variable: Str, variant: Text?) -> Text {
  if variant is some(one) { "{who}, {variable} = {one}" } else { "{who}, all of {variable}" }
}

view Count(cell: Cell) {
  count = findings.count(cell)

  if count == 0 {
    <span class="count zero">"0"</span>
  } else {
    <button
      class="count"
      aria-label="{describe(cell)}: {count}"
      aria-pressed={findings.chosen.is_chosen(cell)}
      on.click={findings.chosen.toggle_cell(cell)}
    >
      "{count}"
    </button>
  }
}

view Shares(total: Cell, variants: [Text]) {
  whole = findings.count(total)

  <div class="shares">
    for at, variant in variants key at {
      count = findings.count(Cell { ..total, variant })
      if count == 0 { continue }
      label = "{variant} {percent(count, whole)}%"
      <span class="share shade-{at % shades + 1}" style.flex-grow={count} data-tip={label}>
        <span>{label}</span>
      </span>
    }
  </div>
}
