// What the data tables have in common.
import fields
import extra/data_table { Column }

// A column that can't be sorted.
pub fn plain_column(field: Str, label: Str) -> Column {
  data_table.column(field, label, sortable: false, searchable: false, has_data: false)
}

// Stands in for a row, where there can be too many to copy at each change.
pub data RowIndex { at: Int }
pub RowIndex is fields.Fields

pub fn row_indexes(count: Size) -> List<RowIndex> { List.filled_by(count, at => RowIndex { at }) }
