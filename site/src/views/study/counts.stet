// The study's table for each variable. Its rows are speakers or a detail's values, and each count
// has a percentage.
import extra/data_table { Column }
import widgets/tabs
import ../shared/count_parts { Count, VariableTabs, count_name }
import ../shared/tables { plain_column, row_indexes }
import ../../rules/groups { Cell }
import ../../rules/tally { percent }
import ../../state/study
import ../../state/study_findings

pub view StudyCounts() {
  <section class="panel" aria-label="The study's counts">
    <header>
      <h2>"Counts"</h2>
      if not study_findings.chosen.variables.is_empty() {
        <VariableTabs id="study-variables" chosen={study_findings.chosen}/>
        <GroupingChoice/>
      }
    </header>
    if study.current.ticked.is_empty() {
      <p class="empty">"No conversation is ticked, so there's nothing to count."</p>
    } else if study_findings.chosen.variables.is_empty() {
      <p class="empty">
        "There's nothing to count, since no speaker who counts has a certain example."
      </p>
    } else {
      <tabs.Panel id="study-variables" class="panel-body">
        <CountsTable key={study_findings.chosen.variable}/>
      </tabs.Panel>
    }
  </section>
}

view GroupingChoice() {
  <label class="rows-by">
    "Rows by"
    <select
      value={if study_findings.detail is some(detail) { "{detail.id}" } else { "speaker" }}
      on.change={study_findings.group_by(value.to_int())}
    >
      <option value="speaker">"Speaker"</option>
      for detail in study.details.all { <option value="{detail.id}">{detail.name}</option> }
    </select>
  </label>
}

fn columns_for(detail_name: Text?, variants: [Text]) -> List<Column> {
  var figures = List<Column>()
  if detail_name is not none { figures.push(plain_column("speakers", "Speakers")) }
  for at, variant in variants { figures.push(plain_column("{at}", variant)) }
  figures.push(plain_column("total", "Total"))
  [plain_column("label", detail_name else "Speaker")]
    + figures.map(it => Column { ..it, numeric: true })
}

view CountsTable() {
  live rows = study_findings.table.rows + [study_findings.table.everyone]
  live indexes = row_indexes(@rows.size)
  live columns = columns_for(study_findings.detail?.name, study_findings.table.variants)
  live table = data_table.table(@indexes, index => "{index.at}", @columns, is_paged: false)

  <data_table.Table
    table={@table}
    label="Variants of {study_findings.chosen.variable} in the study"
    cards={false}
    class="counts pin-first"
  >
    view cell(index, field) {
      row = @rows.get(index.at) else return
      total = Cell { variable: study_findings.chosen.variable, group: row.group }
      match field {
        "label" => <span class="row-label" class.not-given={row.group == :not_given}>
          {row.label}
        </span>
        "speakers" => "{row.speaker_count}"
        "total" => <CellCount cell={total} count={row.total}/>
        else => {
          at = field.to_int() else return
          variant = study_findings.table.variants.get(at) else return
          count = row.counts[at]
          <CellCount cell={Cell { ..total, variant }} count={count}/>
          <span class="percent">
            if row.total > 0 { " ({percent(count, row.total)}%)" }
          </span>
        }
      }
    }
  </data_table.Table>
}

// Says whose examples a cell counts, and of what.
pub fn describe(cell: Cell) -> Text {
  who = study_findings.grouping.headings.first_where(it => it.group == cell.group)?.label
    else "Everyone"
  count_name(who, cell.variable, cell.variant)
}

view CellCount(cell: Cell, count: Int) {
  <Count chosen={study_findings.chosen} cell={cell} count={count} name_of={describe}/>
}
