// The ticked conversations' speakers, and who's left out.
import fields
import extra/data_table
import ../counts { plain_column }
import ../../rules/study as rules { Speaker }
import ../../state/study

data Row { id: Text, name: Text, is_left_out: Bool }
Row is fields.Fields

pub view SpeakersPanel() {
  live rows =
    study.current.speakers.map(it => Row { id: it.id, name: it.name, is_left_out: it.is_left_out })
  live columns = [plain_column("name", "Speaker")]
  live table = data_table.table(@rows, row => row.id, @columns, is_paged: false)

  <section class="panel" aria-label="Speakers">
    <header>
      <h2>"Speakers"</h2>
      <span class="summary">"Untick one to leave them out."</span>
    </header>
    <div class="panel-body">
      <data_table.Table
        table={@table}
        label="Speakers in the study"
        empty="No ticked conversation has a speaker."
        cards={false}
        class="speakers pin-first"
      >
        view cell(row, _) { <Tick row={row}/> }
      </data_table.Table>
      <LeftOut/>
    </div>
  </section>
}

view Tick(row: Row) {
  <label class.left-out={row.is_left_out}>
    <input
      type="checkbox"
      aria-label="Count {row.name}"
      checked={not row.is_left_out}
      on.change={study.set_left_out(row.id, not checked)}
    />
    <span class="name">{row.name}</span>
  </label>
}

view LeftOut() {
  speakers = study.current.speakers.count(it => it.is_left_out)
  examples = study.current.left_out_count

  <p class="footnote" role="status">
    if speakers == 0 {
      "Nobody is left out."
    } else {
      "{examples.with_noun("example is", "examples are")} left out, from {speakers.with_noun("speaker", "speakers")}."
    }
  </p>
}
