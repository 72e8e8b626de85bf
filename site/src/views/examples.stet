// The open conversation's examples, each among the words round it. They can be sorted by any
// column, and each leads to its line.
import fields
import extra/data_table { column }
import ./counts { describe }
import ./shared/example_parts { ExamplesPanel, InContext, TaggedAs, nothing_counted, tag_text }
import ./speaker { Speaker }
import ../rules/context { Context, context_of }
import ../rules/tally { Example, TagPlace }
import ../state/conversation
import ../state/findings
import ../state/reading

data Row { line: Int, start: Size, speaker: Text, before: Text, word: Text, after: Text, tag: Text }
Row is fields.Fields

fn row_for(example: Example) -> Row {
  context = context_of(example, conversation.transcript)
  Row {
    line: example.line,
    start: example.start,
    speaker: example.speaker,
    before: context.before,
    word: context.word,
    after: context.after,
    tag: tag_text(example),
  }
}

pub view ConversationExamples() {
  <ExamplesPanel
    id="listings"
    label="Examples"
    chosen={findings.chosen}
    count_name={describe(findings.cell)}
    counted={findings.counted.size}
    uncertain={findings.uncertain.size}
  >
    match findings.chosen.listing {
      :counted => <ExampleTable
        key={findings.cell}
        examples={findings.counted}
        empty={nothing_counted}
      />
      :uncertain => <ExampleTable
        examples={findings.uncertain}
        empty=`Nothing is in doubt. A question mark, as in car{R=ah?}, moves an example here.`
      />
    }
  </ExamplesPanel>
}

view ExampleTable(examples: [Example], empty: Str) {
  live rows = examples.map(row_for)
  live columns = [
    column("line", "Line"),
    column("speaker", "Speaker"),
    column("word", "In context"),
    column("tag", "Tagged as"),
  ]
  live table = data_table.table(@rows, row => "{row.line}-{row.start}", @columns, is_paged: false)

  <data_table.Table
    table={@table}
    label="Examples in context"
    empty={empty}
    cards={false}
    class="examples"
  >
    view cell(row, field) {
      match field {
        "line" => <LineLink row={row}/>
        "speaker" => <Speaker name={row.speaker}/>
        "word" => <InContext
          context={Context { before: row.before, word: row.word, after: row.after }}
        />
        else => <TaggedAs text={row.tag}/>
      }
    }
  </data_table.Table>
}

view LineLink(row: Row) {
  place = TagPlace { line: row.line, start: row.start }

  <button
    class="link row-link"
    aria-label="Show {row.word} in line {row.line}"
    aria-current={if reading.example == place { "true" } else { none }}
    on.click={reading.show_example(place)}
  >
    "{row.line}"
  </button>
}
