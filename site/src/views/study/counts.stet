// The study's table for each variable.
import fields
import extra/data_table { Column }
import widgets/tabs
import ../counts as own_counts { plain_column }
import ../../rules/groups { Cell }
import ../../rules/tally { percent }
import ../../state/study
import ../../state/study_findings

pub view CountsPanel() {
  <section class="panel" aria-label="The study's counts">
    <header>
      <h2>"Counts"</h2>
      if not study_findings.variables.is_empty() {
        <tabs.Tabs
          id="study-variables"
          aria-label="Variables"
          items={study_findings.variables}
          selected={study_findings.chosen.variable}
          on.select={study_findings.chosen.show_variable(value)}
        >
          view label(variable) { "({variable})" }
        </tabs.Tabs>
        <GroupingChoice/>
      }
    </header>
    if study.current.ticked.is_empty() {
      <p class="empty">"No conversation is ticked, so there's nothing to count."</p>
    } else if study_findings.variables.is_empty() {
      <p class="empty">
        "There's nothing to count, since no speaker who counts has a certain example."
      </p>
    } else {
      <tabs.Panel id="study-variables" class="panel-body">
        <CountsTable key={study_findings.chosen.variable}/>
      </tabs.Panel>
    }
  </section>
}

view GroupingChoice() {
  <label class="rows-by">
    "Rows by"
    <select
      value={if study_findings.detail is some(detail) { "{detail.id}" } else { "speaker" }}
      on.change={study_findings.group_by(value.to_int())}
    >
      <option value="speaker">"Speaker"</option>
      for detail in study.details.all { <option value="{detail.id}">{detail.name}</option> }
    </select>
  </label>
}

fn columns_for(detail_name: Text?, variants: [Text]) -> List<Column> {
  var figures = List<Column>()
  if detail_name is not none { figures.push(plain_column("speakers", "Speakers")) }
  for at, variant in variants { figures.push(plain_column("{at}", variant)) }
  figures.push(plain_column("total", "Total"))
  [plain_column("label", detail_name else "Speaker")]
    + figures.map(it => Column { ..it, numeric: true })
}

// A data table's row, by its position. The study's rows can be too many to copy at each tick.
pub data Place { at: Int }
pub Place is fields.Fields

pub fn places(count: Size) -> List<Place> { List.filled_by(count, at => Place { at }) }

view CountsTable() {
  live rows = study_findings.table.rows + [study_findings.table.everyone]
  live positions = places(@rows.size)
  live columns = columns_for(study_findings.detail?.name, study_findings.table.variants)
  live table = data_table.table(@positions, place => "{place.at}", @columns, is_paged: false)

  <data_table.Table
    table={@table}
    label="Variants of {study_findings.chosen.variable} in the study"
    cards={false}
    class="counts pin-first"
  >
    view cell(place, field) {
      row = @rows.get(place.at) else return
      total = Cell { variable: study_findings.chosen.variable, group: row.group }
      match field {
        "label" => <span class="row-label" class.not-given={row.group == :not_given}>
          {row.label}
        </span>
        "speakers" => "{row.speaker_count}"
        "total" => <Count cell={total} count={row.total}/>
        else => {
          at = field.to_int() else return
          variant = study_findings.table.variants.get(at) else return
          count = row.counts[at]
          <Count cell={Cell { ..total, variant }} count={count}/>
          <span class="percent">
            if row.total > 0 { " ({percent(count, row.total)}%)" }
          </span>
        }
      }
    }
  </data_table.Table>
}

// Says whose examples a cell counts, and of what.
pub fn describe(cell: Cell) -> Text {
  who = study_findings.grouping.headings.first_where(it => it.group == cell.group)?.label
    else "Everyone"
  own_counts.count_name(who, cell.variable, cell.variant)
}

view Count(cell: Cell, count: Int) {
  if count == 0 {
    <span class="count zero">"0"</span>
  } else {
    <button
      class="count"
      aria-label="{describe(cell)}: {count}"
      aria-pressed={study_findings.chosen.is_chosen(cell)}
      on.click={study_findings.chosen.toggle_cell(cell)}
    >
      "{count}"
    </button>
  }
}
