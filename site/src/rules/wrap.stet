// Sets bars on a page of some width. As in a score, a system is one strip across the page, with a
// row for everyone who speaks in it, and all of its rows wrap together.
import ./bars { Bar }
import ./lines { Phrase }
import ./pieces { Piece, Width, widest_piece }

pub const narrowest_page = widest_piece
pub const widest_page = 240

pub type Columns = Int where narrowest_page <= it <= widest_page

pub data Spot { system: Int, column: Int }

pub fn Spot.is_at_or_before(self, other: Spot) -> Bool {
  @system < other.system or (@system == other.system and @column <= other.column)
}

// As much of a phrase as is in one system. Its `width` includes the space after its last piece.
pub data Run { line: Int, speaker: Text, spot: Spot, width: Int, pieces: List<Piece> }

pub fn Run.end(self) -> Spot { Spot { system: @spot.system, column: @spot.column + @width } }

// A bar as it's set, with a list of runs for each of its phrases.
pub data SetBar { start: Spot, end: Spot, voices: List<List<Run>> }

// The run is as wide as its pieces, and only a final space may hang over the page's edge.
pub spec fn fits(run: Run, page: Columns) -> Bool {
  run.pieces.size > 0
    and run.width == run.pieces.sum(piece => piece.advance())
    and 0 <= run.spot.column
    and run.spot.column + run.width - Int(run.pieces[run.pieces.size - 1].has_space_after) <= page
}

// The runs have all of the phrase's pieces in order, from `start` down through the next systems.
pub spec fn spells(runs: [Run], phrase: Phrase, start: Spot, page: Columns) -> Bool {
  runs.size > 0
    and runs[0].spot == start
    and runs.flat_map(run => run.pieces) == phrase.pieces
    and every at, run in runs {
      run.line == phrase.line
        and run.speaker == phrase.speaker
        and run.spot.system == start.system + at
        and fits(run, page)
    }
}

// Every phrase of the bar begins at the same spot, and is over by the bar's end.
pub spec fn sets(set: SetBar, bar: Bar, page: Columns) -> Bool {
  set.voices.size == bar.cues.size
    and set.start.is_at_or_before(set.end)
    and every at, runs in set.voices {
      spells(runs, bar.cues[at].phrase, set.start, page) and ends_by(runs, set.end)
    }
}

pub spec fn ends_by(runs: [Run], end: Spot) -> Bool {
  every run in runs {
    run.spot.system < end.system
      or (run.spot.system == end.system and run.spot.column + run.width <= end.column)
  }
}

// Bars follow one another, so words are never above each other unless they overlap.
pub spec fn wraps(score: [SetBar], bars: [Bar], page: Columns) -> Bool {
  score.size == bars.size
    and (every at, set in score { set.start.system >= 0 and sets(set, bars[at], page) })
    and every j in 0..score.size {
      every i in 0..j { score[i].end.is_at_or_before(score[j].start) }
    }
}

pub fn wrap(bars: [Bar], page: Columns) -> List<SetBar> {
  claim wraps(result, bars, page)

  var score = List<SetBar>(), next = Spot { system: 0, column: 0 }
  for at, bar in bars {
    invariant next.system >= 0 and next.column >= 0
    invariant every set in score { set.end.is_at_or_before(next) }

    if bar.cues[0].phrase.is_line_of_notes
        and next.column + room_for_notes(bars[at..], page) > page {
      next = Spot { system: next.system + 1, column: 0 }
    }

    set = set_bar(bar, next, page)
    next = set.end
    score.push(set)
  }

  score
}

fn set_bar(bar: Bar, earliest: Spot, page: Columns) -> SetBar {
  proved require earliest.column >= 0
  claim sets(result, bar, page) and earliest.is_at_or_before(result.start)
  claim result.end.column >= 0

  has_room = bar.cues.all(cue => earliest.column + room_to_begin(cue.phrase, page) <= page)
  start = if has_room { earliest } else { Spot { system: earliest.system + 1, column: 0 } }

  var set = SetBar { start, end: start, voices: [] }
  for cue in bar.cues {
    runs = flow(cue.phrase, start, page)
    end = runs[runs.size - 1].end()
    if set.end.is_at_or_before(end) { set.end = end }
    set.voices.push(runs)
  }

  set
}

// Notes ask for room for all of themselves, and for the talk after them to begin in their system.
fn room_for_notes(bars: [Bar], page: Columns) -> Int {
  var room = 0
  for bar in bars {
    phrase = bar.cues[0].phrase
    if not phrase.is_line_of_notes { return min(room + room_for_bar(bar, page), page) }
    room += phrase.pieces.sum(piece => piece.advance())
    if room >= page { return page }
  }

  room
}

fn room_for_bar(bar: Bar, page: Columns) -> Int {
  var room = 0
  for cue in bar.cues { room = max(room, room_to_begin(cue.phrase, page)) }
  room
}

// A short overlap is easier to read in one piece, so it asks for room for all of itself.
fn room_to_begin(phrase: Phrase, page: Columns) -> Int {
  claim room_for(phrase.pieces, 0) <= result <= page

  first_word = room_for(phrase.pieces, 0)
  whole = phrase.pieces.sum(piece => piece.advance()) - 1
  if phrase.mark is not :solo and whole <= page / 2 { max(whole, first_word) } else { first_word }
}

fn flow(phrase: Phrase, start: Spot, page: Columns) -> List<Run> {
  proved require 0 <= start.column and start.column + room_for(phrase.pieces, 0) <= page
  claim spells(result, phrase, start, page)

  var runs = List<Run>(), spot = start, from = 0
  while from < phrase.pieces.size {
    invariant spot.system == start.system + runs.size
    invariant if runs.is_empty() {
      from == 0 and spot == start
    } else {
      runs[0].spot == start and spot.column == 0
    }

    run = fill_run(phrase, from, spot, page)
    from += run.pieces.size
    runs.push(run)
    spot = Spot { system: spot.system + 1, column: 0 }
  }

  runs
}

// Takes as many of the phrase's pieces as there's room for, beginning with the one at `from`.
fn fill_run(phrase: Phrase, from: Int, spot: Spot, page: Columns) -> Run {
  proved require 0 <= from < phrase.pieces.size
  proved require 0 <= spot.column and spot.column + room_for(phrase.pieces, from) <= page
  claim fits(result, page) and result.pieces.is_prefix_of(phrase.pieces[from..])
  claim result.spot == spot and result.line == phrase.line and result.speaker == phrase.speaker

  var to = from, width = 0
  while to < phrase.pieces.size and spot.column + width + room_for(phrase.pieces, to) <= page {
    width += phrase.pieces[to].advance()
    to += 1
  }

  Run { line: phrase.line, speaker: phrase.speaker, spot, width, pieces: phrase.pieces[from..to] }
}

// The first piece of a word asks for room for the whole word, with its brackets and punctuation.
fn room_for(pieces: [Piece], at: Int) -> Width {
  require 0 <= at < pieces.size
  claim result >= pieces[at].width

  if at > 0 and not pieces[at - 1].has_space_after { return pieces[at].width }

  var room: Width = pieces[at].width, next = at + 1
  while next < pieces.size and not pieces[next - 1].has_space_after and room < widest_piece {
    room = min(room + pieces[next].width, widest_piece)
    next += 1
  }

  room
}
