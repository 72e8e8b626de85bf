// The files that a study can be saved as. They're shaped like a conversation's, and end with a
// column for each detail.
import csv
import ./details { Detail, conversation_column }
import ./exports { counts_columns, example_cells, examples_columns, for_excel }
import ./groups { Grouping, Table }
import ./study { Study }

pub fn counts_csv(study: Study, details: [Detail]) -> Text {
  by_speaker = Grouping.of(study, none)
  var sheet = csv.Writer.for_people(',')
  sheet.write_row(counts_columns + details.map(detail => detail.name))
  values = values_by_speaker(study, details)
  for variable in study.variables() {
    counts = Table.of(variable, study, by_speaker)
    for row in counts.rows {
      some(:speaker(speaker)) = row.group else panic("the rows are speakers")
      for at, variant in counts.variants {
        cells: List<Text> = [variable, row.label, variant, "{row.counts[at]}"]
        sheet.write_row(cells + values[speaker])
      }
    }
  }

  for_excel(sheet)
}

pub fn examples_csv(study: Study, details: [Detail]) -> Text {
  var sheet = csv.Writer.for_people(',')
  sheet.write_row(
    [Text(conversation_column)] + examples_columns + details.map(detail => detail.name)
  )
  (titles, names, values) = (study.titles(), study.names(), values_by_speaker(study, details))
  for citation in study.citations {
    cells = example_cells(citation.example, names[citation.speaker], citation.context)
    sheet.write_row([titles[citation.conversation]] + cells + values[citation.speaker])
  }

  for_excel(sheet)
}

// Each speaker's value for each detail, spelled as it is in the tables.
fn values_by_speaker(study: Study, details: [Detail]) -> Map<Text, List<Text>> {
  groupings = details.map(detail => Grouping.of(study, detail))
  Map.of(
    study.speakers,
    speaker => (speaker.id, groupings.map(it => it.value_of(speaker.id) else "")),
  )
}
