// A whole transcript at one page width, as it's drawn and exported. The claims here join those of
// each step, and are about the rows that someone reads.
import ./bars { Bar, are_in_line_order, cues_by }
import ./flag_proofs { bracket_is_level_or_flagged }
import ./lines { Line, Said, said }
import ./pairing { Cue }
import ./pieces { Piece }
import ./problems { Problem, has_flag }
import ./systems {
  System, are_filed, are_in_order, comes_from_a_bar, has_same_runs, have_same_runs, may_follow,
  runs_by, runs_in, runs_of, systems_of, wrapping_keeps_order,
}
import ./transcript { Passage, Transcript }
import ./wrap { Columns, Run, SetBar, Spot, ends_by, fits, spells, wrap, wraps }

part score_proofs

pub fn score_of(transcript: Transcript, page: Columns) -> List<System> {
  // Each speaker's words are all there, once each and in order, beside their own line's number.
  claim every speaker: Text {
    said_by(speaker, said_in(result))
      == said_by(speaker, transcript.lines.flat_map(line => line.said()))
  }

  // The phrases of an overlap begin in one column of one system.
  claim every passage in transcript.passages {
    every bar in passage.bars { lines_up(result, bar) }
  }

  // Every bracket that's typed to open an overlap is flagged, or is level with another line's.
  claim every line in transcript.lines {
    every token in line.tokens {
      if token.kind is :overlap_start(_) {
        is_flagged(transcript.problems, line, token.start) or is_level(result, line, token.start)
      }
    }
  } by {
    bracket_is_level_or_flagged(transcript, result, line, token)
  }

  // Words are only above each other if they're in one overlap.
  claim every system in result { stacks_only(system, bars_in(transcript.passages)) }
  claim every system in result { is_legible(system, page) }
  claim terminates

  var score = List<System>()
  for at, passage in transcript.passages {
    invariant draws(score, bars_in(transcript.passages[..at]), page)

    systems = passage_systems(passage, page)
    proof drawings_join(score, bars_in(transcript.passages[..at]), systems, passage.bars, page)
    score.append(systems)
  }

  proof passages_say_it_all(transcript)
  score
}

fn passage_systems(passage: Passage, page: Columns) -> List<System> {
  claim draws(result, passage.bars, page)

  systems = systems_of(passage.bars, page)
  proof rows_draw_bars(systems, wrap(passage.bars, page), passage.bars, page)
  systems
}

pub spec fn said_by(speaker: Text, all: [Said]) -> [Said] {
  all.filter(it => it.speaker == speaker)
}

pub spec fn said_in(systems: [System]) -> [Said] {
  runs_in(systems).flat_map(run => said(run.line, run.speaker, run.pieces))
}

pub spec fn lines_up(systems: [System], bar: Bar) -> Bool {
  any system in systems {
    any column: Int {
      every cue in bar.cues {
        has_at(system, column, cue.phrase.line, cue.phrase.pieces[0])
      }
    }
  }
}

// The piece is drawn at this column, in the row for that line.
pub spec fn has_at(system: System, column: Int, line: Int, piece: Piece) -> Bool {
  any run in system.runs() {
    run.line == line and run.spot.column == column and run.pieces.first() == piece
  }
}

pub spec fn is_flagged(problems: [Problem], line: Line, start: Size) -> Bool {
  has_flag(problems, line.number, start, :unanswered)
    or has_flag(problems, line.number, start, :crossed)
}

// The bracket at `start` is drawn in the same column of the same system as one on another line.
pub spec fn is_level(score: [System], line: Line, start: Size) -> Bool {
  any system in score {
    any own in system.runs() {
      own.line == line.number
        and opens_with(own.pieces)
        and own.pieces[0].start == start
        and any other in system.runs() {
          other.line != own.line
            and opens_with(other.pieces)
            and other.spot.column == own.spot.column
        }
    }
  }
}

pub spec fn opens_with(pieces: [Piece]) -> Bool {
  pieces.size > 0 and pieces[0].style is :opening(_)
}

spec fn stacks_only(system: System, bars: [Bar]) -> Bool {
  every a in system.runs() {
    every b in system.runs() { are_side_by_side(a, b) or share_a_bar(a, b, bars) }
  }
}

spec fn are_side_by_side(a: Run, b: Run) -> Bool {
  a.spot.column + a.width <= b.spot.column or b.spot.column + b.width <= a.spot.column
}

spec fn share_a_bar(a: Run, b: Run, bars: [Bar]) -> Bool {
  any bar in bars { is_said_in(a, bar) and is_said_in(b, bar) }
}

spec fn is_said_in(run: Run, bar: Bar) -> Bool {
  any cue in bar.cues {
    cue.phrase.line == run.line and every piece in run.pieces { cue.phrase.pieces.has(piece) }
  }
}

// No row is empty. Each run is in its own line's row and within the page, and a speaker's go from
// left to right.
pub spec fn is_legible(system: System, page: Columns) -> Bool {
  runs = system.runs()
  (every row in system.rows {
    row.runs.size > 0 and every run in row.runs {
      run.line == row.line and run.speaker == row.speaker and fits(run, page)
    }
  })
    and every j in 0..runs.size {
      every i in 0..j {
        runs[i].speaker != runs[j].speaker
          or runs[i].spot.column + runs[i].width <= runs[j].spot.column
      }
    }
}
