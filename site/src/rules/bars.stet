// Puts the phrases of a passage in the order that they were heard. As in a musical score, all that
// begins at one moment is in one bar.
import ./pairing { Cue, Pairing, may_overlap }
import ./problems { Problem }

// One phrase that's spoken alone, or the phrases of one overlap.
pub type Bar { pub readonly cues: List<Cue> } where cues.size > 0
  claim every cue in @cues { cue.moment == @cues[0].moment }
  claim are_paired_fairly(@cues)

spec fn are_paired_fairly(cues: [Cue]) -> Bool {
  every j in 0..cues.size {
    every i in 0..j {
      if cues[i].moment == cues[j].moment { may_overlap(cues[i].phrase, cues[j].phrase) }
    }
  }
}

pub fn Bar.is_overlap(self) -> Bool { @cues.size > 1 }

pub spec fn cues_by(speaker: Str, cues: [Cue]) -> [Cue] {
  cues.filter(cue => cue.phrase.speaker == speaker)
}

pub fn arrange(pairing: Pairing) -> List<Bar> {
  // Each speaker says the same phrases, in the same order.
  claim every speaker: Text {
    cues_by(speaker, result.flat_map(bar => bar.cues)) == cues_by(speaker, pairing.cues)
  }

  // A phrase is only parted from a later partner by being left alone, which `unmatched` flags.
  claim every j in 0..result.size {
    every i in 0..j {
      if result[i].cues[0].moment == result[j].cues[0].moment { not result[i].is_overlap() }
    }
  }

  var bars = List<Bar>(), waiting = pairing.cues
  while not waiting.is_empty() {
    invariant every speaker: Text {
      cues_by(speaker, bars.flat_map(bar => bar.cues)) + cues_by(speaker, waiting)
        == cues_by(speaker, pairing.cues)
    }

    invariant every bar in bars {
      if bar.is_overlap() {
        every cue in waiting { cue.moment != bar.cues[0].moment }
      }
    }

    bars.push(take_next_bar(edit waiting))
  }

  bars
}

fn take_next_bar(edit waiting: List<Cue>) -> Bar {
  proved require waiting.size > 0 and are_paired_fairly(waiting)
  claim are_paired_fairly(waiting)
  claim every speaker: Text {
    cues_by(speaker, result.cues) + cues_by(speaker, waiting) == cues_by(speaker, old waiting)
  }

  claim every cue in result.cues + waiting {
    any before in old waiting { before.moment == cue.moment }
  }

  claim if result.is_overlap() {
    every cue in waiting { cue.moment != result.cues[0].moment }
  }

  // If nothing can begin then some overlaps cross, and one of their phrases has to go alone.
  ready = waiting.find_where(cue => awaited_by(cue.moment, waiting) is none)
    else return Bar { cues: [waiting.remove(knotted_cue(waiting))] }

  moment = waiting[ready].moment
  prove every speaker: Text {
    cues_by(speaker, waiting.filter(cue => cue.moment == moment))
        + cues_by(speaker, waiting.filter(cue => cue.moment != moment))
      == cues_by(speaker, waiting)
  } by {
    going_first_keeps_order(moment, waiting, speaker)
  }

  cues = waiting.filter(cue => cue.moment == moment)
  waiting.retain(cue => cue.moment != moment)
  Bar { cues }
}

// A moment can begin once nobody who speaks in it has anything to say first. Until then, this gives
// the position of such a speaker's next phrase.
fn awaited_by(moment: Int, waiting: [Cue]) -> Int? {
  claim if result is some(at) { is_speakers_next(at, waiting) }
  claim (result is none) == can_begin(moment, waiting)

  for at, cue in waiting {
    if cue.moment != moment { continue }
    first = waiting[..at].find_where(earlier => earlier.phrase.speaker == cue.phrase.speaker)
    if first is not none { return first }
  }

  none
}

spec fn can_begin(moment: Int, cues: [Cue]) -> Bool {
  every j in 0..cues.size {
    every i in 0..j {
      cues[j].moment != moment or cues[i].phrase.speaker != cues[j].phrase.speaker
    }
  }
}

spec fn is_speakers_next(at: Int, waiting: [Cue]) -> Bool {
  0 <= at < waiting.size and cues_by(waiting[at].phrase.speaker, waiting[..at]).is_empty()
}

// Follows who waits for whom until that comes round in a circle. An overlap that only waits for the
// circle isn't in it, and can be lined up once the circle is broken.
fn knotted_cue(waiting: [Cue]) -> Int {
  proved require waiting.size > 0
  claim is_speakers_next(result, waiting)

  var at = 0, passed = Set<Int>()
  while not passed.has(at) {
    passed.add(at)
    at = awaited_by(waiting[at].moment, waiting) else panic("every moment is waiting")
  }

  at
}

proof fn going_first_keeps_order(moment: Int, cues: [Cue], speaker: Str) {
  require can_begin(moment, cues)
  claim cues_by(speaker, cues.filter(cue => cue.moment == moment))
      + cues_by(speaker, cues.filter(cue => cue.moment != moment))
    == cues_by(speaker, cues)

  if cues.size > 0 {
    going_first_keeps_order(moment, cues[..cues.size - 1], speaker)
  }
}

pub fn Bar.is_unmatched(self) -> Bool { not @is_overlap() and @cues[0].phrase.mark is not :solo }

// A problem for each overlap mark that has ended up alone in its bar.
pub fn unmatched(bars: [Bar], pairing: Pairing) -> List<Problem> {
  claim every bar in bars {
    every cue in bar.cues {
      cue.phrase.mark is :solo or bar.cues.size > 1 or any problem in result {
        problem.line == cue.phrase.line and problem.start == cue.phrase.pieces[0].start
      }
    }
  }

  claim result.size
    == bars.count(bar => bar.cues.size == 1 and bar.cues[0].phrase.mark is not :solo)

  bars.filter(bar => bar.is_unmatched()).map(bar => flag(bar.cues[0], pairing))
}

fn flag(cue: Cue, pairing: Pairing) -> Problem {
  start = cue.phrase.pieces[0].start
  flaw: problems.Flaw = if pairing.is_shared(cue.moment) { :crossed } else { :unanswered }
  Problem { line: cue.phrase.line, start, end: start + 1, flaw }
}
