// A stretch of lines to quote. It's cut from the whole conversation's score, since lines that were
// read by themselves could pair differently.
import unicode
import ./bars { Bar }
import ./lines { Line, Said, said }
import ./problems { Problem, has_flag }
import ./score {
  has_at, is_flagged, is_legible, is_level, lines_up, opens_with, said_by, said_in, said_on,
  score_of,
}
import ./systems { Row, System, runs_in }
import ./transcript { Transcript }
import ./wrap { Columns, Run }

part excerpt_proofs

pub type Refusal = bad_first | bad_last | backwards | nothing_to_show

pub fn Refusal.reason(self, line_count: Int) -> Text {
  match self {
    :bad_first => "The first line has to be a whole number from 1 to {line_count}."
    :bad_last => "The last line has to be a whole number from 1 to {line_count}."
    :backwards => "The first line can't be after the last."
    :nothing_to_show => "Those lines have nothing to show."
  }
}

// Both ends are included.
pub data Extent { first: Int, last: Int }

fn Extent.has(self, line: Int) -> Bool { @first <= line <= @last }

pub type Excerpt {
  pub readonly extent: Extent,
  pub readonly systems: List<System>,
  pub readonly problems: List<Problem>,
}

// `first` and `last` are as they were typed.
pub fn Excerpt.of(transcript: Transcript, first: Str, last: Str, page: Columns) -> Excerpt {
  // It's the stretch that was asked for, and is only refused if there's no such stretch to show.
  spec from = number_in(first)
  spec to = number_in(last)
  claim succeeds
    == (1 <= from <= to <= transcript.lines.size
      and any line in transcript.lines { from <= line.number <= to and not line.pieces.is_empty() })
  claim if succeeds { result.extent.first == from and result.extent.last == to }

  // Each of its lines has all of its words, once and in order, beside its number and its name.
  claim if succeeds {
    every line in transcript.lines {
      if from <= line.number <= to { said_beside(line.number, result.systems) == line.said() }
    }
  }

  // Nothing else is quoted, and no system is left empty.
  claim if succeeds {
    every system in result.systems {
      system.rows.size > 0 and every row in system.rows { from <= row.line <= to }
    }
  }

  // The phrases that it has of an overlap begin in one column of one system.
  claim if succeeds {
    every passage in transcript.passages {
      every bar in passage.bars { lines_up_within(result.systems, bar, result.extent) }
    }
  } by {
    cutting_keeps_overlap(score_of(transcript, page), result.systems, result.extent, page, bar)
  }

  // Every bracket in it is flagged, or is level with another of its lines'.
  claim if succeeds {
    every line in transcript.lines {
      every token in line.tokens {
        if from <= line.number <= to and token.kind is :overlap_start(_) {
          is_flagged(result.problems, line, token.start)
            or has_flag(result.problems, line.number, token.start, :cut_off)
            or is_level(result.systems, line, token.start)
        }
      }
    }
  } by {
    bracket_is_level_or_cut_off(score_of(transcript, page), result, page, line, token.start)
  }

  // It has its own lines' flags, and adds none but for overlaps that it cuts.
  claim if succeeds {
    (every problem in transcript.problems {
      if from <= problem.line <= to { result.problems.has(problem) }
    })
      and every problem in result.problems {
        from <= problem.line <= to
          and (transcript.problems.has(problem) or problem.flaw is :cut_off)
      }
  }

  extent = Extent {
    first: line_number(first, transcript) else fail Refusal.bad_first,
    last: line_number(last, transcript) else fail Refusal.bad_last,
  }

  if extent.first > extent.last { fail Refusal.backwards }
  score = score_of(transcript, page)
  systems = cut_down(score, extent)
  proof cutting_keeps_lines(transcript.lines, score, systems, extent, page)
  if systems.is_empty() { fail Refusal.nothing_to_show }

  Excerpt { extent, systems, problems: problems_of(transcript, score, extent) }
}

// What isn't a whole number is taken for 0, which no line has.
spec fn number_in(typed: Str) -> Int { unicode.trim(typed).to_int() else 0 }

// All that's in the rows with this number, under those rows' names.
spec fn said_beside(line: Int, systems: [System]) -> [Said] {
  rows_in(systems).filter(row => row.line == line).flat_map(said_in_row)
}

spec fn rows_in(systems: [System]) -> [Row] { systems.flat_map(system => system.rows) }

spec fn said_in_row(row: Row) -> [Said] {
  row.runs.flat_map(run => said(row.line, row.speaker, run.pieces))
}

spec fn lines_up_within(systems: [System], bar: Bar, extent: Extent) -> Bool {
  (every cue in bar.cues { not extent.has(cue.phrase.line) }) or any system in systems {
    any column: Int {
      every cue in bar.cues {
        if extent.has(cue.phrase.line) {
          has_at(system, column, cue.phrase.line, cue.phrase.pieces[0])
        }
      }
    }
  }
}

fn line_number(typed: Str, transcript: Transcript) -> Int? {
  number = try unicode.trim(typed).to_int()
  if 1 <= number <= transcript.lines.size { number } else { none }
}

// The bands stay, so a row is still known to overlap one that's been left out.
fn cut_down(score: [System], extent: Extent) -> List<System> {
  claim is_cut_from(result, score, extent)

  var systems = List<System>()
  for at, system in score {
    invariant is_cut_from(systems, score[..at], extent)

    rows = system.rows.filter(row => extent.has(row.line))
    if not rows.is_empty() { systems.push(System { rows, bands: system.bands }) }
  }

  systems
}

fn problems_of(transcript: Transcript, score: [System], extent: Extent) -> List<Problem> {
  claim every system in score { flags_cut_marks(result, system, extent) }
  claim every problem in transcript.problems {
    if extent.has(problem.line) { result.has(problem) }
  }

  claim every problem in result {
    extent.has(problem.line) and (transcript.problems.has(problem) or problem.flaw is :cut_off)
  }

  var problems = transcript.problems.filter(problem => extent.has(problem.line))
    + score.flat_map(system => cut_off_in(system, extent))
  problems.sort_by(problem => (problem.line, problem.start))
  prove every system in score { flags_cut_marks(problems, system, extent) } by {
    prove every problem in cut_off_in(system, extent) { problems.has(problem) }
  }

  problems
}

// An unmatched mark is always flagged, even if it's the excerpt that has left it so.
fn cut_off_in(system: System, extent: Extent) -> List<Problem> {
  claim every problem in result { extent.has(problem.line) and problem.flaw is :cut_off }
  claim flags_cut_marks(result, system, extent)

  openings = system.rows.flat_map(row => row.runs).filter(opens_overlap)
  quoted = openings.filter(run => extent.has(run.line))
  cut = quoted.filter(run => has_partner(run, openings) and not has_partner(run, quoted))

  // Having a partner among these runs is what the claim calls being level with one.
  prove every run in system.runs() { openings.has(run) == opens_with(run.pieces) }
  prove every own in quoted {
    if has_partner(own, quoted) {
      any other in system.runs() { extent.has(other.line) and are_level(own, other) }
    }
  }

  prove every own in system.runs() {
    if extent.has(own.line) and (any other in system.runs() { are_level(own, other) }) {
      quoted.has(own) and has_partner(own, openings)
    }
  }

  cut.map(flag)
}

fn opens_overlap(run: Run) -> Bool { run.pieces.first()?.style is some(:opening(_)) }

fn has_partner(run: Run, openings: [Run]) -> Bool {
  openings.any(other => other.line != run.line and other.spot.column == run.spot.column)
}

fn flag(run: Run) -> Problem {
  start = run.pieces[0].start
  Problem { line: run.line, start, end: start + 1, flaw: :cut_off }
}
