// The files that a transcript can be saved as.
import csv
import unicode
import ./context { Context, context_of }
import ./excerpt { Excerpt }
import ./problems { Problem }
import ./systems { Row, System }
import ./tally { Cell, Example, examples_in, headings, variables }
import ./transcript { Transcript }

pub const counts_columns: List<Text> = ["variable", "speaker", "variant", "count"]

pub const examples_columns: List<Text> = [
  "line", "speaker", "variable", "variant", "status", "before", "word", "after",
]

pub fn aligned_text(systems: [System], transcript: Transcript) -> Text {
  // Whoever is sent the file sees every flag.
  claim every problem in transcript.problems { result.contains(problem.headline()) }

  set_out(systems, transcript.speakers, transcript.problems)
}

pub fn excerpt_text(excerpt: Excerpt) -> Text {
  claim every problem in excerpt.problems { result.contains(problem.headline()) }

  names = excerpt.systems.flat_map(system => system.rows.map(row => row.speaker))
  set_out(excerpt.systems, names.filter(name => not name.is_empty()), excerpt.problems)
}

// The score for a fixed-width font, with room for each of these names, and then its flags.
fn set_out(systems: [System], names: [Text], problems: [Problem]) -> Text {
  claim every problem in problems { result.contains(problem.headline()) }

  name_width = names.map(name => unicode.display_width(name) + 1).max() else 0
  number_width = systems.flat_map(system => system.rows.map(row => "{row.line}".size)).max() else 0

  var text = ""
  for at, system in systems {
    if at > 0 and (is_set_apart(system) or is_set_apart(systems[at - 1])) { text.add("\n") }
    for row in system.rows {
      number = "{row.line}".pad_start(number_width)
      text.add("{number}  {unicode.pad_end(heading(row), name_width)} {row.text()}\n")
    }
  }

  if not problems.is_empty() { text.add("\nThings to fix:\n") }
  for problem in problems { text.add("{problem.headline()}\n") }
  text
}

// A system of several rows has a blank line on each side. So does what an excerpt has of an
// overlap, or halves of two different ones would read as a pair.
fn is_set_apart(system: System) -> Bool {
  system.rows.size > 1 or system.bands.any(band => band.lines.size > 1)
}

fn heading(row: Row) -> Text {
  if row.speaker.is_empty() { "" } else { "{row.speaker}:" }
}

// A row for each variable, speaker and variant, which is the shape that statistics programs want.
pub fn counts_csv(transcript: Transcript) -> Text {
  examples = examples_in(transcript.lines)
  var sheet = csv.Writer.for_people(',')
  sheet.write_row(counts_columns)
  for variable in variables(examples) {
    heads = headings(variable, examples, transcript.speakers)
    for speaker in heads.speakers {
      for variant in heads.variants {
        count = Cell { variable, speaker, variant }.count(examples)
        sheet.write_row([variable, speaker, variant, "{count}"])
      }
    }
  }

  for_excel(sheet)
}

// A row for each tag, with a column that tells the uncertain ones apart.
pub fn examples_csv(transcript: Transcript) -> Text {
  var sheet = csv.Writer.for_people(',')
  sheet.write_row(examples_columns)
  for example in examples_in(transcript.lines) {
    sheet.write_row(example_cells(example, example.speaker, context_of(example, transcript)))
  }

  for_excel(sheet)
}

pub fn example_cells(example: Example, speaker: Str, context: Context) -> List<Text> {
  status = if example.tag.is_uncertain { "uncertain" } else { "counted" }
  [
    "{example.line}", speaker, example.tag.variable, example.tag.variant, status,
    context.before.trim(), context.word, context.after.trim(),
  ]
}

// Without a byte order mark, Excel garbles phonetic symbols.
pub fn for_excel(take sheet: csv.Writer) -> Text { "\u{feff}{sheet.take_text()}" }
