// Puts the phrases of a passage in the order that they were heard. As in a musical score, all that
// begins at one moment is in one bar.
import ./lines { Phrase }
import ./pairing { Cue, Pairing, is_alone, may_overlap }
import ./problems { Problem, has_flag }

part bars_proofs

// One phrase that's spoken alone, or the phrases of one overlap.
pub type Bar { pub readonly cues: List<Cue> } where cues.size > 0
  claim every cue in @cues { cue.moment == @cues[0].moment }
  claim are_paired_fairly(@cues)

spec fn are_paired_fairly(cues: [Cue]) -> Bool {
  every j in 0..cues.size {
    every i in 0..j {
      if cues[i].moment == cues[j].moment { may_overlap(cues[i].phrase, cues[j].phrase) }
    }
  }
}

pub fn Bar.is_overlap(self) -> Bool { @cues.size > 1 }

pub spec fn cues_by(speaker: Str, cues: [Cue]) -> [Cue] {
  cues.filter(cue => cue.phrase.speaker == speaker)
}

// A line has one speaker, and a speaker's phrases go on through the lines.
pub spec fn are_in_line_order(cues: [Cue]) -> Bool {
  every j in 0..cues.size {
    every i in 0..j { is_in_line_order(cues[i].phrase, cues[j].phrase) }
  }
}

pub spec fn is_in_line_order(earlier: Phrase, later: Phrase) -> Bool {
  if earlier.speaker == later.speaker {
    earlier.line <= later.line
  } else {
    earlier.line != later.line
  }
}

// `times` gives each moment a time, and everyone's phrases then come in the order they were typed.
spec fn is_timed_by(times: [Int], cues: [Cue]) -> Bool {
  every j in 0..cues.size {
    every i in 0..j {
      cues[i].phrase.speaker != cues[j].phrase.speaker
        or time_of(cues[i], times) < time_of(cues[j], times)
    }
  }
}

spec fn time_of(cue: Cue, times: [Int]) -> Int { times.get(cue.moment) else 0 }

// Overlaps cross if there's no way that they could all have happened as they're marked.
pub spec fn do_cross(cues: [Cue]) -> Bool {
  every times: List<Int> { not is_timed_by(times, cues) }
}

pub spec fn arranges(bars: [Bar], cues: [Cue]) -> Bool {
  // Each speaker says the same phrases, in the same order.
  (every speaker: Text {
    cues_by(speaker, bars.flat_map(bar => bar.cues)) == cues_by(speaker, cues)
  })
    // Partners are only parted if overlaps cross, and then by leaving one alone, to be flagged.
    and every j in 0..bars.size {
      every i in 0..j {
        if bars[i].cues[0].moment == bars[j].cues[0].moment {
          bars[i].cues.size == 1 and do_cross(cues)
        }
      }
    }
}

pub fn arrange(pairing: Pairing) -> List<Bar> {
  claim arranges(result, pairing.cues)

  var bars = List<Bar>(), waiting = pairing.cues
  while not waiting.is_empty() {
    invariant every speaker: Text {
      cues_by(speaker, bars.flat_map(bar => bar.cues)) + cues_by(speaker, waiting)
        == cues_by(speaker, pairing.cues)
    }

    invariant do_cross(pairing.cues) or not do_cross(waiting)
    invariant every bar in bars {
      if bar.is_overlap() or not do_cross(pairing.cues) {
        every cue in waiting { cue.moment != bar.cues[0].moment }
      }
    }

    bars.push(take_next_bar(edit waiting, pairing.cues))
  }

  bars
}

fn take_next_bar(edit waiting: List<Cue>, passage: [Cue]) -> Bar {
  proved require waiting.size > 0 and are_paired_fairly(waiting)
  claim are_paired_fairly(waiting)
  claim every speaker: Text {
    cues_by(speaker, result.cues) + cues_by(speaker, waiting) == cues_by(speaker, old waiting)
  }

  claim every cue in result.cues + waiting {
    any before in old waiting { before.moment == cue.moment }
  }

  claim every times: List<Int> {
    if is_timed_by(times, old waiting) { is_timed_by(times, waiting) }
  }

  claim if result.is_overlap() or not do_cross(old waiting) {
    every cue in waiting { cue.moment != result.cues[0].moment }
  }

  prove every times: List<Int> {
    if is_timed_by(times, waiting) {
      any cue in waiting { can_begin(cue.moment, waiting) }
    }
  } by {
    prove can_begin(waiting[earliest(times, waiting)].moment, waiting)
  }

  // If nothing can begin then some overlaps cross, and one of their phrases has to go alone.
  ready = next_ready(waiting, passage)
    else return Bar { cues: [waiting.remove(knotted_cue(waiting))] }

  moment = waiting[ready].moment
  prove every speaker: Text {
    cues_by(speaker, waiting.filter(cue => cue.moment == moment))
        + cues_by(speaker, waiting.filter(cue => cue.moment != moment))
      == cues_by(speaker, waiting)
  } by {
    going_first_keeps_order(moment, waiting, speaker)
  }

  cues = waiting.filter(cue => cue.moment == moment)
  waiting.retain(cue => cue.moment != moment)
  Bar { cues }
}

// The position of the phrase that goes next. A line of notes waits until it's due, or nothing else
// can go.
fn next_ready(waiting: [Cue], passage: [Cue]) -> Int? {
  claim if result is some(at) {
    0 <= at < waiting.size and can_begin(waiting[at].moment, waiting)
  } else {
    every cue in waiting { not can_begin(cue.moment, waiting) }
  }

  notes = first_ready(waiting, is_line_of_notes: true) else return first_ready(waiting)
  talk = first_ready(waiting) else return notes
  if is_due(waiting[notes].phrase.line, waiting[talk].moment, waiting, passage) {
    notes
  } else {
    talk
  }
}

// Whether the notes on this line go ahead of that moment. So that their row is between its
// neighbors however they wrap, they wait for the line above to begin, and then go ahead of all
// that was typed below them. But they never wait until the line below is over.
fn is_due(line: Int, moment: Int, waiting: [Cue], passage: [Cue]) -> Bool {
  above = passage.last_where(cue => cue.phrase.line < line and is_talk(cue))?.phrase.line
  below = passage.first_where(cue => cue.phrase.line > line and is_talk(cue))?.phrase.line
  last_below = waiting.last_where(cue => cue.phrase.line == below) else return true
  has_begun =
    waiting.count(cue => cue.phrase.line == above) < passage.count(cue => cue.phrase.line == above)
  last_below.moment == moment
    or (has_begun and waiting.any(cue => cue.moment == moment and cue.phrase.line > line))
}

fn is_talk(cue: Cue) -> Bool { not cue.phrase.is_line_of_notes }

// The position of the first phrase of talk, or else the first line of notes, whose moment can
// begin.
fn first_ready(waiting: [Cue], is_line_of_notes: Bool = false) -> Int? {
  claim if result is some(at) {
    0 <= at < waiting.size and can_begin(waiting[at].moment, waiting)
  } else {
    every cue in waiting {
      cue.phrase.is_line_of_notes != is_line_of_notes or not can_begin(cue.moment, waiting)
    }
  }

  for at, cue in waiting {
    if cue.phrase.is_line_of_notes != is_line_of_notes { continue }

    // A short look back rules out most of a long turn, where `awaited_by` would read all of it.
    own = waiting[..at].find_last_where(earlier => earlier.phrase.speaker == cue.phrase.speaker)
    if own is none and awaited_by(cue.moment, waiting) is none { return at }
  }

  none
}

// A moment can begin once nobody who speaks in it has anything to say first. Until then, this gives
// the position of such a speaker's next phrase.
fn awaited_by(moment: Int, waiting: [Cue]) -> Int? {
  claim if result is some(at) { is_speakers_next(at, waiting) }
  claim (result is none) == can_begin(moment, waiting)

  for at, cue in waiting {
    if cue.moment != moment { continue }
    first = waiting[..at].find_where(earlier => earlier.phrase.speaker == cue.phrase.speaker)
    if first is not none { return first }
  }

  none
}

spec fn can_begin(moment: Int, cues: [Cue]) -> Bool {
  every j in 0..cues.size {
    every i in 0..j {
      cues[j].moment != moment or cues[i].phrase.speaker != cues[j].phrase.speaker
    }
  }
}

spec fn is_speakers_next(at: Int, waiting: [Cue]) -> Bool {
  0 <= at < waiting.size and cues_by(waiting[at].phrase.speaker, waiting[..at]).is_empty()
}

// Follows who waits for whom until that comes round in a circle. An overlap that only waits for the
// circle isn't in it, and can be lined up once the circle is broken.
fn knotted_cue(waiting: [Cue]) -> Int {
  proved require waiting.size > 0 and every cue in waiting { not can_begin(cue.moment, waiting) }
  claim is_speakers_next(result, waiting)
  claim never panics

  var at = 0, passed = Set<Int>()
  for _ in 0..waiting.size {
    if passed.has(at) { break }
    passed.add(at)
    at = awaited_by(waiting[at].moment, waiting) else panic("every moment is waiting")
  }

  at
}

pub fn Bar.is_unmatched(self) -> Bool { not @is_overlap() and @cues[0].phrase.mark is not :solo }

// Every marked phrase is either in an overlap or flagged.
pub spec fn flags_lone_marks(problems: [Problem], bars: [Bar]) -> Bool {
  every bar in bars {
    phrase = bar.cues[0].phrase
    phrase.mark is :solo
      or bar.cues.size > 1
      or has_flag(problems, phrase.line, phrase.pieces[0].start, :unanswered)
      or has_flag(problems, phrase.line, phrase.pieces[0].start, :crossed)
  }
}

// The problem is at a mark that nobody answered, or at one whose passage has overlaps that cross.
pub spec fn is_deserved(problem: Problem, cues: [Cue]) -> Bool {
  any at, cue in cues {
    cue.phrase.mark is not :solo
      and (problem.line, problem.start) == (cue.phrase.line, cue.phrase.pieces[0].start)
      and if is_alone(at, cues) {
        problem.flaw is :unanswered
      } else {
        problem.flaw is :crossed and do_cross(cues)
      }
  }
}

// A problem for each overlap mark that has ended up alone in its bar.
pub fn unmatched(bars: [Bar], pairing: Pairing) -> List<Problem> {
  proved require arranges(bars, pairing.cues)
  claim flags_lone_marks(result, bars)
  claim every problem in result { is_deserved(problem, pairing.cues) }
  claim result.size
    == bars.count(bar => bar.cues.size == 1 and bar.cues[0].phrase.mark is not :solo)

  prove every lone, bar in bars {
    if bar.is_unmatched() { is_deserved(flag(bar.cues[0], pairing), pairing.cues) }
  } by {
    has_same_cues(bars, pairing.cues, bar.cues[0])
    if pairing.cues.find(bar.cues[0]) is some(at) { lone_partner_crosses(bars, pairing, lone, at) }
  }

  bars.filter(bar => bar.is_unmatched()).map(bar => flag(bar.cues[0], pairing))
}

fn flag(cue: Cue, pairing: Pairing) -> Problem {
  start = cue.phrase.pieces[0].start
  flaw: problems.Flaw = if pairing.is_shared(cue.moment) { :crossed } else { :unanswered }
  Problem { line: cue.phrase.line, start, end: start + 1, flaw }
}
