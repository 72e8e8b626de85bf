// Lists the examples behind one of the study's counts, or its uncertain ones.
import extra/data_table
import widgets/tabs
import ./counts { describe, places }
import ../counts as own_counts { plain_column }
import ../examples as own_examples { InContext, tag_text }
import ../../rules/digest { Citation }
import ../../state/choice { Listing }
import ../../state/study
import ../../state/study_findings

pub view ExamplesPanel() {
  <section class="panel" aria-label="The study's examples">
    <header>
      <h2>"Examples"</h2>
      <tabs.Tabs
        id="study-listings"
        aria-label="Examples"
        items={Listing.all}
        selected={study_findings.chosen.listing}
        on.select={study_findings.chosen.show_listing(value)}
      >
        view label(listing) {
          match listing {
            :counted if study_findings.variables.is_empty() => "Counted (0)"
            :counted => "{describe(study_findings.cell)} ({study_findings.counted.size})"
            :uncertain => "Uncertain ({study_findings.uncertain.size})"
          }
        }
      </tabs.Tabs>
    </header>
    <tabs.Panel id="study-listings" class="panel-body">
      match study_findings.chosen.listing {
        :counted => <CitationTable
          key={study_findings.cell}
          citations={study_findings.counted}
          empty="Tagged words will be listed here."
        />
        :uncertain => <CitationTable
          citations={study_findings.uncertain}
          empty="Nothing is in doubt."
        />
      }
    </tabs.Panel>
  </section>
}

view CitationTable(citations: [Citation], empty: Str) {
  live rows = places(citations.size)
  live columns = [
    plain_column("conversation", "Conversation"),
    plain_column("line", "Line"),
    plain_column("speaker", "Speaker"),
    plain_column("context", "In context"),
    plain_column("tag", "Tagged as"),
  ]
  live table = data_table.table(@rows, place => "{place.at}", @columns, is_paged: false)

  <data_table.Table
    table={@table}
    label="The study's examples in context"
    empty={empty}
    cards={false}
    class="examples citations"
  >
    view cell(place, field) {
      citation = citations.get(place.at) else return
      match field {
        "conversation" => <OpenLink citation={citation}/>
        "line" => "{citation.example.line}"
        "speaker" => <strong>{study.names.get(citation.speaker) else ""}</strong>
        "context" => <InContext context={citation.context}/>
        else => <span class="tag">{tag_text(citation.example)}</span>
      }
    }
  </data_table.Table>
}

view OpenLink(citation: Citation) {
  title = study.titles.get(citation.conversation) else return

  <button
    class="link row-link"
    aria-label="Open {citation.context.word} in {title}, line {citation.example.line}"
    aria-current={if study_findings.was_opened(citation) { "true" } else { none }}
    on.click={study_findings.open(citation)}
  >
    <span class="source">{title}</span>
  </button>
}
