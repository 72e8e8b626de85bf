// Sorts the runs of a wrapped passage into the rows that are drawn.
import unicode
import ./bars { Bar, are_in_line_order, is_in_line_order }
import ./lines { Phrase }
import ./pairing { Cue }
import ./wrap { Columns, Run, SetBar, Spot, ends_by, fits, spells, wrap, wraps }

part systems_proofs

// As much of a typed line as is in one system.
pub data Row { line: Int, speaker: Text, is_continued: Bool, runs: List<Run> }

// The columns that an overlap covers in one system, and the lines that take part in it there.
pub data Band { column: Int, width: Int, lines: List<Int> }

pub data System { rows: List<Row> = [], bands: List<Band> = [] }

// The runs in the order that a reader comes to them.
pub spec fn System.runs(self) -> [Run] { @rows.flat_map(row => row.runs) }

pub spec fn runs_in(systems: [System]) -> [Run] { systems.flat_map(system => system.runs()) }

pub spec fn runs_by(speaker: Str, runs: [Run]) -> [Run] {
  runs.filter(run => run.speaker == speaker)
}

// There's one row for a line, in the order they were typed, and it has that line's number and name.
spec fn is_filed(system: System, number: Int) -> Bool {
  (every row in system.rows {
    row.runs.size > 0 and every run in row.runs {
      run.spot.system == number and run.line == row.line and run.speaker == row.speaker
    }
  })
    and every j in 0..system.rows.size {
      every i in 0..j { system.rows[i].line < system.rows[j].line }
    }
}

pub spec fn are_filed(systems: [System]) -> Bool {
  every number, system in systems { is_filed(system, number) }
}

// A line has one speaker, and a speaker's runs go on through the lines and the systems.
pub spec fn may_follow(earlier: Run, later: Run) -> Bool {
  if earlier.speaker == later.speaker {
    earlier.line <= later.line and ends_by([earlier], later.spot)
  } else {
    earlier.line != later.line
  }
}

pub spec fn are_in_order(runs: [Run]) -> Bool {
  every j in 0..runs.size {
    every i in 0..j { may_follow(runs[i], runs[j]) }
  }
}

// Each speaker has the same runs in both, in the same order.
pub spec fn have_same_runs(a: [Run], b: [Run]) -> Bool {
  every speaker: Text { runs_by(speaker, a) == runs_by(speaker, b) }
}

pub spec fn runs_of(score: [SetBar]) -> [Run] {
  score.flat_map(set => set.voices.flat_map(runs => runs))
}

pub fn systems_of(bars: [Bar], page: Columns) -> List<System> {
  proved require are_in_line_order(bars.flat_map(bar => bar.cues))

  // The rows have just the runs that were wrapped, so all that's claimed of those holds of them.
  claim are_filed(result) and have_same_runs(runs_in(result), runs_of(wrap(bars, page)))

  score = wrap(bars, page)
  proof wrapping_keeps_order(score, bars, page)
  var systems = banded(score)
  add_rows(edit systems, score.flat_map(set => set.voices.flatten()))
  systems
}

// Systems that have their bands, but no rows yet.
fn banded(score: [SetBar]) -> List<System> {
  claim every system in result { system.rows.is_empty() }
  claim every set in score { set.end.system < result.size }

  var systems = List<System>()
  for set in score {
    while systems.size <= set.end.system { systems.push(System {}) }
    if set.voices.size < 2 { continue }
    for number, together in set.voices.flatten().group_by(run => run.spot.system) {
      systems[number].bands.push(band_round(together))
    }
  }

  systems
}

fn add_rows(edit systems: List<System>, runs: [Run]) {
  proved require are_in_order(runs) and every system in systems { system.rows.is_empty() }
  claim are_filed(systems)
  claim have_same_runs(runs_in(systems), runs)

  var begun_lines = Set<Int>()
  for at, run in runs {
    // The rows have the runs so far, so this one may follow each that's in them.
    invariant are_filed(systems) and have_same_runs(runs_in(systems), runs[..at])

    prove every placed in runs_in(systems) { runs[..at].has(placed) } by {
      has_same_runs(runs_in(systems), runs[..at], placed)
    }

    add_run(edit systems, run, begun_lines.has(run.line))
    begun_lines.add(run.line)
  }
}

fn add_run(edit systems: List<System>, run: Run, is_continued: Bool) {
  proved require are_filed(systems) and every placed in runs_in(systems) { may_follow(placed, run) }
  claim are_filed(systems) and have_same_runs(runs_in(systems), runs_in(old systems) + [run])

  number = run.spot.system
  spec before = systems
  systems[number].add(run, is_continued)
  proof adds_to_system(before, systems, run)
}

// Rows are kept in the order that their lines were typed.
fn System.add(edit self, run: Run, is_continued: Bool) {
  proved require is_filed(self, run.spot.system)
    and every placed in @runs() { may_follow(placed, run) }
  claim is_filed(self, run.spot.system) and have_same_runs(@runs(), old @runs() + [run])

  at = @rows.partition_point(row => row.line < run.line)
  if @rows.get(at)?.line != run.line {
    @rows.insert(at, Row { line: run.line, speaker: run.speaker, is_continued, runs: [] })
  }

  spec (above, below) =
    (@rows[..at + 1].flat_map(row => row.runs), @rows[at + 1..].flat_map(row => row.runs))
  prove old @runs() == above + below
  prove every placed in below { placed.line > run.line }
  @rows[at].runs.push(run)
  prove @runs() == above + [run] + below
  proof passes_others(above, below, run)
}

// The runs all start in one column.
fn band_round(runs: [Run]) -> Band {
  widths = runs.map(run => run.width - Int(run.pieces[run.pieces.size - 1].has_space_after))
  Band {
    column: runs[0].spot.column,
    width: widths.max() else panic("a group isn't empty"),
    lines: runs.map(run => run.line),
  }
}

// The row as plain text, with spaces to bring each run to its column. The text so far is
// measured, since a piece such as a lone accent takes up a column on the page but none here.
pub fn Row.text(self) -> Text {
  var text = ""
  for run in @runs {
    text = unicode.pad_end(text, run.spot.column)
    for piece in run.pieces { text.add(piece.spaced_text()) }
  }

  text.trim_end()
}

pub fn Row.has_tag_at(self, start: Size) -> Bool {
  @runs.any(run => run.pieces.any(piece => piece.has_tag_at(start)))
}
