// How wide the transcript is set, and the systems that result.
import ./conversation
import ../rules/score { score_of }
import ../rules/wrap { Columns, narrowest_page, widest_page }

var fitting_columns: Columns = 60
var chosen_columns: Columns? = none

pub live is_fitted = @chosen_columns is none
pub live columns: Columns = @chosen_columns else @fitting_columns

pub live systems = score_of(conversation.transcript, @columns)

pub fn report_room(columns: Int) {
  @fitting_columns = columns.clamp(narrowest_page, widest_page)
}

pub fn choose_columns(columns: Int) { @chosen_columns = columns.clamp(narrowest_page, widest_page) }

pub fn toggle_fit() {
  @chosen_columns = if @is_fitted { @columns } else { none }
}
