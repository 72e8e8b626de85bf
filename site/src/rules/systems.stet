// Sorts the runs of a wrapped passage into the rows that are drawn.
import unicode
import ./bars { Bar }
import ./wrap { Columns, Run, SetBar, wrap }

// As much of a typed line as is in one system.
pub data Row { line: Int, speaker: Text, is_continued: Bool, runs: List<Run> }

// The columns that an overlap covers in one system, and the lines that take part in it there.
pub data Band { column: Int, width: Int, lines: List<Int> }

pub data System { rows: List<Row> = [], bands: List<Band> = [] }

pub fn systems_of(bars: [Bar], page: Columns) -> List<System> {
  var systems = List<System>(), begun_lines = Set<Int>()
  for set in wrap(bars, page) {
    while systems.size <= set.end.system { systems.push(System {}) }
    runs = set.voices.flatten()
    if set.voices.size > 1 {
      for number, together in runs.group_by(run => run.spot.system) {
        systems[number].bands.push(band_round(together))
      }
    }

    for run in runs {
      systems[run.spot.system].add(run, is_continued: begun_lines.has(run.line))
      begun_lines.add(run.line)
    }
  }

  systems
}

// Rows are kept in the order that their lines were typed.
fn System.add(edit self, run: Run, is_continued: Bool = false) {
  at = @rows.partition_point(row => row.line < run.line)
  if @rows.get(at)?.line != run.line {
    @rows.insert(at, Row { line: run.line, speaker: run.speaker, is_continued, runs: [] })
  }

  @rows[at].runs.push(run)
}

// The runs all start in one column.
fn band_round(runs: [Run]) -> Band {
  widths = runs.map(run => run.width - Int(run.pieces[run.pieces.size - 1].has_space_after))
  Band {
    column: runs[0].spot.column,
    width: widths.max() else panic("a group isn't empty"),
    lines: runs.map(run => run.line),
  }
}

// The row as plain text, with spaces to bring each run to its column. The text so far is
// measured, since a piece such as a lone accent takes up a column on the page but none here.
pub fn Row.text(self) -> Text {
  var text = ""
  for run in @runs {
    text = unicode.pad_end(text, run.spot.column)
    for piece in run.pieces { text.add(piece.spaced_text()) }
  }

  text.trim_end()
}

pub fn Row.has_tag_at(self, start: Size) -> Bool {
  @runs.any(run => run.pieces.any(piece => piece.labels.any(label => label.start == start)))
}
