// Lists the examples behind a count, or the uncertain ones, each among the words round it.
import fields
import extra/data_table { column }
import widgets/tabs
import ./counts { describe }
import ./speaker { Speaker }
import ../rules/context { Context, context_of }
import ../rules/tally { Example }
import ../state/choice { Listing }
import ../state/conversation
import ../state/findings
import ../state/reading

data Row { line: Int, start: Size, speaker: Text, before: Text, word: Text, after: Text, tag: Text }
Row is fields.Fields

fn row_for(example: Example) -> Row {
  context = context_of(example, conversation.transcript)
  Row {
    line: example.line,
    start: example.start,
    speaker: example.speaker,
    before: context.before,
    word: context.word,
    after: context.after,
    tag: tag_text(example),
  }
}

pub fn tag_text(example: Example) -> Text { example.tag.typed().trim_chars(ascii_set("\{}")) }

pub view ExamplesPanel() {
  <section class="panel" aria-label="Examples">
    <header>
      <h2>"Examples"</h2>
      <tabs.Tabs
        id="listings"
        aria-label="Examples"
        items={Listing.all}
        selected={findings.chosen.listing}
        on.select={findings.chosen.show_listing(value)}
      >
        view label(listing) {
          match listing {
            :counted if findings.variables.is_empty() => "Counted (0)"
            :counted => "{describe(findings.cell)} ({findings.counted.size})"
            :uncertain => "Uncertain ({findings.uncertain.size})"
          }
        }
      </tabs.Tabs>
    </header>
    <tabs.Panel id="listings" class="panel-body">
      match findings.chosen.listing {
        :counted => <ExampleTable
          key={findings.cell}
          examples={findings.counted}
          empty="Tagged words will be listed here."
        />
        :uncertain => <ExampleTable
          examples={findings.uncertain}
          empty=`Nothing is in doubt. A question mark, as in car{R=ah?}, moves an example here.`
        />
      }
    </tabs.Panel>
  </section>
}

view ExampleTable(examples: [Example], empty: Str) {
  live rows = examples.map(row_for)
  live columns = [
    column("line", "Line"),
    column("speaker", "Speaker"),
    column("word", "In context"),
    column("tag", "Tagged as"),
  ]
  live table = data_table.table(@rows, row => "{row.line}-{row.start}", @columns, is_paged: false)

  <data_table.Table
    table={@table}
    label="Examples in context"
    empty={empty}
    cards={false}
    class="examples"
  >
    view cell(row, field) {
      match field {
        "line" => <LineLink row={row}/>
        "speaker" => <Speaker name={row.speaker}/>
        "word" => <InContext
          context={Context { before: row.before, word: row.word, after: row.after }}
        />
        else => <span class="tag">{row.tag}</span>
      }
    }
  </data_table.Table>
}

pub view InContext(context: Context) {
  <div class="context">
    <span class="before"><span>{context.before}</span></span>
    <mark>{context.word}</mark>
    <span class="after">{context.after}</span>
  </div>
}

view LineLink(row: Row) {
  <button
    class="link row-link"
    aria-label="Show {row.word} in line {row.line}"
    aria-current={if reading.example == some((row.line, row.start)) { "true" } else { none }}
    on.click={reading.jump_to_example(row.line, row.start)}
  >
    "{row.line}"
  </button>
}
