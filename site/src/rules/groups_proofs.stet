// Proofs that a study's tables count every example once, however their rows are grouped. They
// start from what `Grouping.of` and `Table.of` claim.
part of groups

// Each counted example is in one row, and in no other.
pub proof fn each_example_has_one_row(
  study: Study,
  detail: Detail?,
  variable: Text,
  table: Table,
  grouping: Grouping,
) {
  require grouping.is_by(detail, study) and table.is_counted(variable, study, grouping)
  claim are_distinct(table.rows.map(row => row.group))
  claim every citation in study.citations {
    group = some(group_for(citation.speaker, detail))
    tag = citation.example.tag
    table.rows.map(row => row.group).has(group) and every row in table.rows {
      Cell { variable, group: row.group }.includes(citation, grouping)
        == (row.group == group and tag.variable == variable and not tag.is_uncertain)
    }
  }
}

// The rows add up to "Everyone", whose figures don't depend on the grouping.
pub proof fn rows_add_up_to_everyone(
  study: Study,
  detail: Detail?,
  variable: Text,
  table: Table,
  grouping: Grouping,
  at: Int,
) {
  require grouping.is_by(detail, study)
    and table.is_counted(variable, study, grouping)
    and 0 <= at < table.variants.size

  spec tags = study.citations
    .map(it => it.example.tag)
    .filter(tag => tag.variable == variable and not tag.is_uncertain)
  claim table.rows.sum(row => row.total) == table.everyone.total == tags.size
  claim table.rows.sum(row => row.counts[at])
    == table.everyone.counts[at]
    == tags.count(tag => tag.variant == table.variants[at])

  // No example is in two rows or in none, so each column is shared out among them.
  each_example_has_one_row(study, detail, variable, table, grouping)
  column_adds_up(table.rows, row => row.total, variable, none, study, grouping)
  column_adds_up(
    table.rows,
    row => row.counts.get(at) else 0,
    variable,
    table.variants[at],
    study,
    grouping,
  )
}

proof fn column_adds_up(
  rows: [Row],
  figure: fn(Row) -> Int,
  variable: Text,
  variant: Text?,
  study: Study,
  grouping: Grouping,
) {
  require are_distinct(rows.map(row => row.group))
  require every citation in study.citations {
    rows.map(row => row.group).has(grouping.group_of(citation))
  }

  require every row in rows {
    row.group is not none
      and figure(row) == Cell { variable, group: row.group, variant }.count(study, grouping)
  }

  claim rows.sum(figure) == Cell { variable, variant }.count(study, grouping)

  parts_add_up(
    study.citations,
    rows.map(row => row.group),
    citation => grouping.group_of(citation),
    citation => Cell { variable, variant }.includes(citation, grouping),
    group => Cell { variable, group, variant }.count(study, grouping),
  )
}

// Counting within a row's own examples comes to the same as searching them all.
proof fn row_is_counted(
  row: Row,
  own: [Citation],
  variable: Text,
  variants: [Text],
  study: Study,
  grouping: Grouping,
) {
  require own
    == study.citations.filter(it => Cell { variable, group: row.group }.includes(it, grouping))
  require row.tallies(own, variants)
  claim row.is_counted(variable, variants, study, grouping)
}

// A group's share of a variable's examples is what its total includes.
proof fn share_is_cell(citations: [Citation], variable: Text, group: Group?, grouping: Grouping) {
  require group is not none
  claim citations
      .filter(it => Cell { variable }.includes(it, grouping))
      .filter(it => grouping.group_of(it) == group)
    == citations.filter(it => Cell { variable, group }.includes(it, grouping))

  if citations.size > 0 {
    share_is_cell(citations[..citations.size - 1], variable, group, grouping)
  }
}
