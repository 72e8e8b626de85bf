// Which of the study's tables is showing, and how its rows are grouped.
import ./study
import ../rules/details { Detail }
import ../rules/groups { Grouping, Table }

var chosen_variable = ""
var chosen_detail: Int? = none

pub live variables = study.current.variables()

// A choice only holds while what was chosen is there.
pub live variable: Text = if @variables.has(@chosen_variable) {
  @chosen_variable
} else {
  @variables.first() else ""
}

pub live detail: Detail? = if @chosen_detail is some(id) { study.details.get(id) } else { none }
pub live grouping = Grouping.of(study.current, @detail)
pub live table = Table.of(@variable, study.current, @grouping)

pub fn show_variable(variable: Str) { @chosen_variable = variable }

// With no detail, the rows are speakers.
pub fn group_by(detail: Int?) { @chosen_detail = detail }
