// Lemmas that carry the score's claims through to an excerpt of it.
part of excerpt

// The systems have just the rows of those lines, and rows that were in one system still are.
spec fn is_cut_from(systems: [System], score: [System], extent: Extent) -> Bool {
  rows_in(systems) == rows_in(score).filter(row => extent.has(row.line))
    and (every kept in systems { kept.rows.size > 0 })
    and every system in score {
      rows = system.rows.filter(row => extent.has(row.line))
      rows.is_empty() or any kept in systems { kept.rows == rows }
    }
}

spec fn on_line(line: Int, all: [Said]) -> [Said] { all.filter(it => it.line == line) }

spec fn owns_its_runs(row: Row) -> Bool {
  row.runs.size > 0 and every run in row.runs {
    run.line == row.line and run.speaker == row.speaker and run.pieces.size > 0
  }
}

proof fn rows_say(rows: [Row], line: Int) {
  require every row in rows { owns_its_runs(row) }
  claim rows.filter(row => row.line == line).flat_map(said_in_row)
    == on_line(line, said_on(rows.flat_map(row => row.runs)))

  if rows.last() is some(last) {
    rows_say(rows[..rows.size - 1], line)
    prove on_line(line, said_in_row(last)) == if last.line == line { said_in_row(last) } else { [] }
  }
}

proof fn rows_have_the_runs(score: [System]) {
  claim rows_in(score).flat_map(row => row.runs) == runs_in(score)

  if score.size > 0 { rows_have_the_runs(score[..score.size - 1]) }
}

proof fn line_says(lines: [Line], number: Int) {
  require every at, line in lines { line.number == at + 1 }
  claim on_line(number, lines.flat_map(line => line.said()))
    == if 1 <= number <= lines.size { lines[number - 1].said() } else { [] }

  if lines.last() is some(last) {
    line_says(lines[..lines.size - 1], number)
    prove every it in last.said() { it.line == last.number }
  }
}

proof fn one_speaker_has_the_line(all: [Said], line: Int, speaker: Text) {
  require every it in all { it.line != line or it.speaker == speaker }
  claim on_line(line, all) == on_line(line, said_by(speaker, all))

  if all.size > 0 { one_speaker_has_the_line(all[..all.size - 1], line, speaker) }
}

// The score keeps each speaker's words in order, and a line has one speaker.
proof fn score_has_the_line(lines: [Line], score: [System], page: Columns, line: Line) {
  spec typed = lines.flat_map(each => each.said())

  require lines.has(line) and every at, each in lines { each.number == at + 1 }
  require every speaker: Text { said_by(speaker, said_in(score)) == said_by(speaker, typed) }
  require every system in score { is_legible(system, page) }

  claim said_beside(line.number, score) == line.said()

  rows_say(rows_in(score), line.number)
  rows_have_the_runs(score)
  line_says(lines, line.number)
  prove every it in said_in(score) { typed.has(it) } by {
    prove said_by(it.speaker, said_in(score)).has(it)
  }

  one_speaker_has_the_line(typed, line.number, line.speaker)
  one_speaker_has_the_line(said_in(score), line.number, line.speaker)
}

proof fn cutting_keeps_rows(rows: [Row], extent: Extent, line: Int) {
  require extent.has(line)
  claim rows.filter(row => extent.has(row.line)).filter(row => row.line == line)
    == rows.filter(row => row.line == line)

  if rows.size > 0 { cutting_keeps_rows(rows[..rows.size - 1], extent, line) }
}

proof fn cutting_keeps_lines(
  lines: [Line],
  score: [System],
  systems: [System],
  extent: Extent,
  page: Columns,
) {
  spec typed = lines.flat_map(line => line.said())

  require every at, line in lines { line.number == at + 1 }
  require every speaker: Text { said_by(speaker, said_in(score)) == said_by(speaker, typed) }
  require every system in score { is_legible(system, page) }
  require is_cut_from(systems, score, extent) and 1 <= extent.first and extent.last <= lines.size

  claim every line in lines {
    if extent.has(line.number) { said_beside(line.number, systems) == line.said() }
  }

  claim systems.is_empty()
    == every line in lines { not extent.has(line.number) or line.pieces.is_empty() }
  claim every system in systems {
    every row in system.rows { extent.has(row.line) }
  }

  prove every line in lines {
    if extent.has(line.number) { said_beside(line.number, systems) == line.said() }
  } by {
    score_has_the_line(lines, score, page, line)
    if extent.has(line.number) { cutting_keeps_rows(rows_in(score), extent, line.number) }
  }

  prove every system in systems {
    every row in system.rows { rows_in(systems).has(row) }
  }

  // A row is never empty, so if there is one, its line has something to show.
  if systems.size > 0 {
    row = systems[0].rows[0]
    prove rows_in(score).has(row) and extent.has(row.line) and owns_its_runs(row)
    prove said_in_row(row).size > 0
    prove lines[row.line - 1].pieces.size > 0
  }
}

proof fn cutting_keeps_system(
  score: [System],
  systems: [System],
  extent: Extent,
  page: Columns,
  system: System,
) {
  require is_cut_from(systems, score, extent) and score.has(system) and is_legible(system, page)
  claim (every run in system.runs() { not extent.has(run.line) }) or any kept in systems {
    every run in system.runs() {
      if extent.has(run.line) { kept.runs().has(run) }
    }
  }

  prove every kept in systems {
    if kept.rows == system.rows.filter(row => extent.has(row.line)) {
      every run in system.runs() {
        if extent.has(run.line) { kept.runs().has(run) }
      }
    }
  }
}

proof fn cutting_keeps_overlap(
  score: [System],
  systems: [System],
  extent: Extent,
  page: Columns,
  bar: Bar,
) {
  require is_cut_from(systems, score, extent) and lines_up(score, bar)
  require every system in score { is_legible(system, page) }
  claim lines_up_within(systems, bar, extent)

  prove every system in score {
    if lines_up([system], bar) { lines_up_within(systems, bar, extent) }
  } by {
    cutting_keeps_system(score, systems, extent, page, system)
  }
}

spec fn are_level(own: Run, other: Run) -> Bool {
  opens_with(own.pieces)
    and opens_with(other.pieces)
    and other.line != own.line
    and other.spot.column == own.spot.column
}

// A quoted bracket that's level with another is flagged, unless it's level with one that's quoted.
spec fn flags_cut_marks(problems: [Problem], system: System, extent: Extent) -> Bool {
  every own in system.runs() {
    if extent.has(own.line) and (any other in system.runs() { are_level(own, other) }) {
      has_flag(problems, own.line, own.pieces[0].start, :cut_off)
        or any other in system.runs() { extent.has(other.line) and are_level(own, other) }
    }
  }
}

proof fn bracket_is_level_or_cut_off(
  score: [System],
  excerpt: Excerpt,
  page: Columns,
  line: Line,
  start: Size,
) {
  spec systems = excerpt.systems
  spec problems = excerpt.problems
  spec extent = excerpt.extent

  require is_cut_from(systems, score, extent)
  require every system in score {
    is_legible(system, page) and flags_cut_marks(problems, system, extent)
  }

  claim if extent.has(line.number) and is_level(score, line, start) {
    has_flag(problems, line.number, start, :cut_off) or is_level(systems, line, start)
  }

  prove every system in score {
    if extent.has(line.number) and is_level([system], line, start) {
      has_flag(problems, line.number, start, :cut_off) or is_level(systems, line, start)
    }
  } by {
    cutting_keeps_system(score, systems, extent, page, system)
  }
}
