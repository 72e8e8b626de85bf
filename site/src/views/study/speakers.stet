// The ticked conversations' speakers, with who's left out and their details.
import fields
import extra/data_table
import ./details { DetailsBar }
import ../shared/tables { plain_column }
import ../../state/study
import ../../state/undo

data Row { id: Text, name: Text, is_left_out: Bool }
Row is fields.Fields

pub view SpeakersPanel() {
  live rows =
    study.current.speakers.map(it => Row { id: it.id, name: it.name, is_left_out: it.is_left_out })
  live columns = [plain_column("name", "Speaker")]
    + study.details.all.map(detail => plain_column("{detail.id}", detail.name))
  live table = data_table.table(@rows, row => row.id, @columns, is_paged: false)

  <section class="panel" aria-label="Speakers">
    <header>
      <h2>"Speakers"</h2>
      <span class="summary">"Untick one to leave them out."</span>
    </header>
    <DetailsBar/>
    <div class="panel-body">
      <data_table.Table
        table={@table}
        label="Speakers in the study"
        empty="No ticked conversation has a speaker."
        cards={false}
        class="speakers pin-first"
      >
        view cell(row, field) {
          if field.to_int() is some(id) { <Value row={row} id={id}/> } else { <Tick row={row}/> }
        }
      </data_table.Table>
      <LeftOut/>
    </div>
  </section>
}

view Tick(row: Row) {
  <label class.left-out={row.is_left_out}>
    <input
      type="checkbox"
      aria-label="Count {row.name}"
      checked={not row.is_left_out}
      on.change={study.set_left_out(row.id, not checked)}
    />
    <span class="name">{row.name}</span>
  </label>
}

view Value(row: Row, id: Int) {
  live saved: Text = study.details.get(id)?.values.get(row.id) else ""
  live edition = undo.edition(@saved)

  fn save(typed: Text) {
    @edition.note_typed(typed)
    study.set_value(id, row.id, typed)
  }

  detail = study.details.get(id) else return

  <input
    class="value"
    key={@edition.number}
    aria-label="{detail.name} of {row.name}"
    autocomplete="off"
    value={@saved}
    on.input={save(value)}
  />
}

view LeftOut() {
  speakers = study.current.speakers.count(it => it.is_left_out)
  examples = study.current.left_out_count

  <p class="footnote" role="status">
    if speakers == 0 {
      "Nobody is left out."
    } else {
      "{examples.with_noun("example is", "examples are")} left out, from {speakers.with_noun("speaker", "speakers")}."
    }
  </p>
}
