// A stretch of lines to quote. It's cut from the whole conversation's score, since lines that were
// read by themselves could pair differently.
import unicode
import ./problems { Problem }
import ./score { score_of }
import ./systems { System }
import ./transcript { Transcript }
import ./wrap { Columns, Run }

pub type Refusal = bad_first | bad_last | backwards | nothing_to_show

pub fn Refusal.reason(self, line_count: Int) -> Text {
  match self {
    :bad_first => "The first line has to be a whole number from 1 to {line_count}."
    :bad_last => "The last line has to be a whole number from 1 to {line_count}."
    :backwards => "The first line can't be after the last."
    :nothing_to_show => "Those lines have nothing to show."
  }
}

// Both ends are included.
pub data Extent { first: Int, last: Int }

fn Extent.has(self, line: Int) -> Bool { @first <= line <= @last }

pub type Excerpt {
  pub readonly extent: Extent,
  pub readonly systems: List<System>,
  pub readonly problems: List<Problem>,
}

// `first` and `last` are as they were typed.
pub fn Excerpt.of(transcript: Transcript, first: Str, last: Str, page: Columns) -> Excerpt {
  extent = Extent {
    first: line_number(first, transcript) else fail Refusal.bad_first,
    last: line_number(last, transcript) else fail Refusal.bad_last,
  }

  if extent.first > extent.last { fail Refusal.backwards }
  score = score_of(transcript, page)
  systems =
    score.map(system => cut_down(system, extent)).filter(system => not system.rows.is_empty())
  if systems.is_empty() { fail Refusal.nothing_to_show }

  var problems = transcript.problems.filter(problem => extent.has(problem.line))
    + score.flat_map(system => cut_off_in(system, extent))
  problems.sort_by(problem => (problem.line, problem.start))
  Excerpt { extent, systems, problems }
}

fn line_number(typed: Str, transcript: Transcript) -> Int? {
  number = try unicode.trim(typed).to_int()
  if 1 <= number <= transcript.lines.size { number } else { none }
}

// The bands stay, so a row is still known to overlap one that's been left out.
fn cut_down(system: System, extent: Extent) -> System {
  System { rows: system.rows.filter(row => extent.has(row.line)), bands: system.bands }
}

// An unmatched mark is always flagged, even if it's the excerpt that has left it so.
fn cut_off_in(system: System, extent: Extent) -> List<Problem> {
  openings = system.rows.flat_map(row => row.runs).filter(opens_overlap)
  quoted = openings.filter(run => extent.has(run.line))
  quoted.filter(run => has_partner(run, openings) and not has_partner(run, quoted)).map(flag)
}

fn opens_overlap(run: Run) -> Bool { run.pieces.first()?.style is some(:opening(_)) }

fn has_partner(run: Run, openings: [Run]) -> Bool {
  openings.any(other => other.line != run.line and other.spot.column == run.spot.column)
}

fn flag(run: Run) -> Problem {
  start = run.pieces[0].start
  Problem { line: run.line, start, end: start + 1, flaw: :cut_off }
}
