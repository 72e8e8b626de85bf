// The study's examples, each among the words round it. They stay in the order of their
// conversations, and each leads to its own.
import extra/data_table
import ./counts { describe }
import ../shared/example_parts { ExamplesPanel, InContext, TaggedAs, nothing_counted, tag_text }
import ../shared/tables { plain_column, row_indexes }
import ../../rules/digest { Citation }
import ../../state/study
import ../../state/study_findings

pub view StudyExamples() {
  <ExamplesPanel
    id="study-listings"
    label="The study's examples"
    chosen={study_findings.chosen}
    count_name={describe(study_findings.cell)}
    counted={study_findings.counted.size}
    uncertain={study_findings.uncertain.size}
  >
    match study_findings.chosen.listing {
      :counted => <CitationTable
        key={study_findings.cell}
        citations={study_findings.counted}
        empty={nothing_counted}
      />
      :uncertain => <CitationTable
        citations={study_findings.uncertain}
        empty="Nothing is in doubt."
      />
    }
  </ExamplesPanel>
}

view CitationTable(citations: [Citation], empty: Str) {
  live indexes = row_indexes(citations.size)
  live columns = [
    plain_column("conversation", "Conversation"),
    plain_column("line", "Line"),
    plain_column("speaker", "Speaker"),
    plain_column("context", "In context"),
    plain_column("tag", "Tagged as"),
  ]
  live table = data_table.table(@indexes, index => "{index.at}", @columns, is_paged: false)

  <data_table.Table
    table={@table}
    label="The study's examples in context"
    empty={empty}
    cards={false}
    class="examples citations"
  >
    view cell(index, field) {
      citation = citations.get(index.at) else return
      match field {
        "conversation" => <OpenLink citation={citation}/>
        "line" => "{citation.example.line}"
        "speaker" => <strong>{study.names.get(citation.speaker) else ""}</strong>
        "context" => <InContext context={citation.context}/>
        else => <TaggedAs text={tag_text(citation.example)}/>
      }
    }
  </data_table.Table>
}

view OpenLink(citation: Citation) {
  title = study.titles.get(citation.conversation) else return

  <button
    class="link row-link"
    aria-label="Open {citation.context.word} in {title}, line {citation.example.line}"
    aria-current={if study_findings.was_opened(citation) { "true" } else { none }}
    on.click={study_findings.open(citation)}
  >
    <span class="source">{title}</span>
  </button>
}
