// The open conversation's table for each variable. It has a row for each speaker, with a bar that
// shows their variants' shares.
import fields
import extra/data_table { Column }
import widgets/tabs
import ./shared/count_parts { Count, VariableTabs, count_name }
import ./shared/tables { plain_column }
import ./speaker { Speaker }
import ../rules/tally { Cell, headings, percent, speaker_name }
import ../state/conversation
import ../state/findings

const shades = 5

// The row of totals has no speaker.
data Row { speaker: Text? }
Row is fields.Fields

pub view ConversationCounts() {
  <section class="panel" aria-label="Counts">
    <header>
      <h2>"Counts"</h2>
      if not findings.chosen.variables.is_empty() {
        <VariableTabs id="variables" chosen={findings.chosen}/>
      }
    </header>
    if findings.chosen.variables.is_empty() {
      <p class="empty">
        <span>
          "Nothing is counted yet. Tag a word like "
          <code>`walkin'{ING=in}`</code>
          " to start a table."
        </span>
      </p>
    } else {
      <tabs.Panel id="variables" class="panel-body">
        <CountsTable key={findings.chosen.variable} variable={findings.chosen.variable}/>
        <Footnote/>
      </tabs.Panel>
    }
  </section>
}

fn columns_for(variants: [Text]) -> List<Column> {
  var columns: List<Column> = [plain_column("speaker", "Speaker")]
  for at, variant in variants {
    columns.push(Column { ..plain_column("{at}", variant), numeric: true })
  }

  columns
    + [Column { ..plain_column("total", "Total"), numeric: true }, plain_column("share", "Share")]
}

view CountsTable(variable: Str) {
  live heads = headings(variable, conversation.examples, conversation.transcript.speakers)
  live rows = @heads.speakers.map(speaker => Row { speaker }) + [Row { speaker: none }]
  live columns = columns_for(@heads.variants)
  live table = data_table.table(@rows, row => row.speaker else "(total)", @columns, is_paged: false)

  <data_table.Table table={@table} label="Variants of {variable}" cards={false} class="counts">
    view cell(row, field) {
      total = Cell { variable, speaker: row.speaker }
      match field {
        "speaker" => if row.speaker is some(name) {
          <Speaker name={name}/>
        } else {
          <strong class="everyone">"Everyone"</strong>
        }
        "total" => <CellCount cell={total}/>
        "share" => <Shares total={total} variants={@heads.variants}/>
        else => {
          variant = @heads.variants.get(field.to_int() else -1) else return
          <CellCount cell={Cell { ..total, variant }}/>
        }
      }
    }
  </data_table.Table>
}

view Footnote() {
  left_out = findings.uncertain.count(example => example.tag.variable == findings.chosen.variable)

  <p class="footnote">
    "Click a count to see its examples. "
    if left_out > 0 {
      <button class="link" on.click={findings.chosen.show_listing(:uncertain)}>
        "{left_out} uncertain, left out"
      </button>
    }
  </p>
}

// Says whose examples a cell counts, and of what.
pub fn describe(cell: Cell) -> Text {
  who = if cell.speaker is some(name) { speaker_name(name) } else { "Everyone" }
  count_name(who, cell.variable, cell.variant)
}

view CellCount(cell: Cell) {
  <Count chosen={findings.chosen} cell={cell} count={findings.count(cell)} name_of={describe}/>
}

view Shares(total: Cell, variants: [Text]) {
  whole = findings.count(total)

  <div class="shares">
    for at, variant in variants key at {
      count = findings.count(Cell { ..total, variant })
      if count == 0 { continue }
      label = "{variant} {percent(count, whole)}%"
      <span class="share shade-{at % shades + 1}" style.flex-grow={count} data-tip={label}>
        <span>{label}</span>
      </span>
    }
  </div>
}
