// Works out which overlap marks belong together.
//
// A passage is a stretch of lines in which each one after the first joins an overlap that's above
// it. Marks only pair within a passage, so a forgotten one can't shift the pairs of a later
// passage. A line of notes is in a passage if that goes on below it, and is otherwise a passage by
// itself.
import ./lines { Phrase }

part pairing_proofs

// Phrases that have the same `moment` begin together.
pub data Cue { phrase: Phrase, moment: Int }

// Whether two phrases are marked as the same kind of overlap, by different people.
pub fn may_overlap(a: Phrase, b: Phrase) -> Bool {
  a.mark is not :solo and a.mark == b.mark and a.speaker != b.speaker
}

pub spec fn is_alone(at: Int, cues: [Cue]) -> Bool {
  require 0 <= at < cues.size

  every other in 0..cues.size { other == at or cues[other].moment != cues[at].moment }
}

// A plain mark can answer a plain one that's still waiting, and a numbered mark the latest one with
// that number. Neither can if its speaker is already in that overlap.
pub spec fn can_answer(phrase: Phrase, at: Int, cues: [Cue]) -> Bool {
  require 0 <= at < cues.size

  phrase.mark == cues[at].phrase.mark
    and (every cue in cues {
      cue.moment != cues[at].moment or cue.phrase.speaker != phrase.speaker
    })
    and match phrase.mark {
      :solo => false
      :plain => is_alone(at, cues)
      :numbered(_) => every later in at + 1..cues.size { cues[later].phrase.mark != phrase.mark }
    }
}

// The moment of the earliest cue that the phrase can answer.
pub spec fn answered_moment(phrase: Phrase, cues: [Cue]) -> Int? {
  claim if result is none {
    every at in 0..cues.size { not can_answer(phrase, at, cues) }
  } else {
    any at in 0..cues.size { can_answer(phrase, at, cues) }
  }

  for at, cue in cues {
    if can_answer(phrase, at, cues) { return cue.moment }
  }

  none
}

// The cues of one passage, in the order that they were typed.
pub type Pairing { pub readonly cues: List<Cue> = [], shared_moments: Set<Int> = Set() }
  claim every cue in @cues { cue.moment < @cues.size }
  // Only marked speech overlaps, and nobody overlaps themselves.
  claim every j in 0..@cues.size {
    every i in 0..j {
      if @cues[i].moment == @cues[j].moment { may_overlap(@cues[i].phrase, @cues[j].phrase) }
    }
  }
  // Every mark that can answer one above it does so. Any other phrase has a new moment.
  claim every at, cue in @cues {
    cue.moment == (answered_moment(cue.phrase, @cues[..at]) else at)
  }
  claim every at, cue in @cues { @shared_moments.has(cue.moment) == not is_alone(at, @cues) }
  claim every moment in @shared_moments { moment < @cues.size }

pub spec fn Pairing.phrases(self) -> [Phrase] { @cues.map(cue => cue.phrase) }

pub fn Pairing.is_shared(self, moment: Int) -> Bool { @shared_moments.has(moment) }

fn Pairing.moment_to_join(self, phrase: Phrase) -> Int? {
  claim result == answered_moment(phrase, @cues)

  // The set of shared moments stands in for a search of the cues.
  prove every at, cue in @cues {
    if phrase.mark is :plain {
      can_answer(phrase, at, @cues)
        == (may_overlap(cue.phrase, phrase) and not @is_shared(cue.moment))
    }
  }

  partner = try match phrase.mark {
    :solo => none
    :plain =>
      @cues.find_where(cue => may_overlap(cue.phrase, phrase) and not @is_shared(cue.moment))
    :numbered(_) => @cues.find_last_where(cue => cue.phrase.mark == phrase.mark)
  }

  moment = @cues[partner].moment
  if @cues.any(cue => cue.moment == moment and not may_overlap(cue.phrase, phrase)) { return none }
  moment
}

// The next line of talk decides, for itself and for any lines of notes above it.
fn Pairing.goes_on_with(self, rest: [List<Phrase>]) -> Bool {
  proved require @cues.size > 0
  claim result == (not @cues[0].phrase.is_line_of_notes and is_answered_next(@cues, rest))

  // A line of notes has nothing to answer, and looking past each of a long row of them would be
  // slow.
  if @cues[0].phrase.is_line_of_notes { return false }
  talk = rest.first_where(line => has_talk(line)) else return false
  talk.any(phrase => @moment_to_join(phrase) is not none)
}

// Whatever could be answered before still can be.
spec fn leaves_open(before: [Cue], after: [Cue]) -> Bool {
  every phrase: Phrase {
    answered_moment(phrase, before) is none or answered_moment(phrase, after) is not none
  }
}

fn Pairing.add(edit self, phrase: Phrase) {
  claim @phrases() == old @phrases() + [phrase] and (old @cues).is_prefix_of(@cues)
  claim if phrase.mark is :solo { leaves_open(old @cues, @cues) }

  joined = @moment_to_join(phrase)
  if joined is some(moment) { @shared_moments.add(moment) }
  @cues.push(Cue { phrase, moment: joined else @cues.size })
}

fn Pairing.add_line(edit self, line: [Phrase]) {
  claim @phrases() == old @phrases() + line and (old @cues).is_prefix_of(@cues)
  claim if (every phrase in line { phrase.mark is :solo }) { leaves_open(old @cues, @cues) }

  for phrase in line { @add(phrase) }
}

// Each line of talk after the passage's first has a mark that answers one on a line above it.
pub spec fn hangs_together(cues: [Cue]) -> Bool {
  cues.size > 0 and every start in 1..cues.size {
    cues[start].phrase.line == cues[start - 1].phrase.line
      or cues[start].phrase.is_line_of_notes
      or any at in start..cues.size {
        cues[at].phrase.line == cues[start].phrase.line
          and answered_moment(cues[at].phrase, cues[..start]) is not none
      }
  }
}

// A line of notes is only in a passage with other lines if there's talk on both sides of it.
spec fn encloses_its_notes(cues: [Cue]) -> Bool {
  cues.size > 0
    and if cues[0].phrase.is_line_of_notes {
      is_one_line_of_notes(cues)
    } else {
      not cues[cues.size - 1].phrase.is_line_of_notes
    }
}

spec fn is_one_line_of_notes(cues: [Cue]) -> Bool {
  every cue in cues {
    cue.phrase.line == cues[0].phrase.line and cue.phrase.mark is :solo
  }
}

// The passage `below` begins on a new line, where no mark can answer one that's `above`.
pub spec fn are_apart(above: [Cue], below: [Cue]) -> Bool {
  below.size > 0
    and (every cue in above { cue.phrase.line < below[0].phrase.line })
    and every cue in below {
      cue.phrase.line > below[0].phrase.line or answered_moment(cue.phrase, above) is none
    }
}

// Passages end where they have to, and nowhere else.
pub spec fn are_passages(passages: [Pairing]) -> Bool {
  (every passage in passages {
    hangs_together(passage.cues) and encloses_its_notes(passage.cues)
  })
    and every j in 0..passages.size {
      every i in 0..j {
        if are_lines_of_notes(passages, i + 1, j) { are_apart(passages[i].cues, passages[j].cues) }
      }
    }
}

pub spec fn are_lines_of_notes(passages: [Pairing], from: Int, to: Int) -> Bool {
  every at, passage in passages {
    if from <= at < to {
      passage.cues.size > 0 and passage.cues[0].phrase.is_line_of_notes
    }
  }
}

// The first of these lines that has talk on it answers one of the cues.
spec fn is_answered_next(cues: [Cue], rest: [List<Phrase>]) -> Bool {
  talk = rest.first_where(line => has_talk(line)) else return false
  any phrase in talk { answered_moment(phrase, cues) is not none }
}

fn has_talk(line: [Phrase]) -> Bool { line.any(phrase => not phrase.is_line_of_notes) }

// Takes the phrases of each line, and gives a Pairing for each passage.
pub fn pair_up(lines: [List<Phrase>]) -> List<Pairing> {
  proved require every at, line in lines {
    every phrase in line {
      phrase.line == at + 1
        and phrase.is_line_of_notes == line[0].is_line_of_notes
        and (phrase.mark is :solo or not phrase.is_line_of_notes)
    }
  }

  claim are_passages(result)
  claim result.flat_map(passage => passage.phrases()) == lines.flat_map(line => line)

  var passages = List<Pairing>(), current = Pairing {}
  for at, line in lines {
    invariant passages.flat_map(passage => passage.phrases()) + current.phrases()
      == lines[..at].flat_map(line => line)
    invariant every cue in current.cues { cue.phrase.line <= at }
    invariant are_passages(passages)
    invariant if current.cues.is_empty() {
      passages.is_empty()
    } else {
      hangs_together(current.cues)
    }

    invariant if current.cues.size > 0 {
      if current.cues[0].phrase.is_line_of_notes {
        is_one_line_of_notes(current.cues)
      } else {
        not current.cues[current.cues.size - 1].phrase.is_line_of_notes
          or is_answered_next(current.cues, lines[at..])
      }
    }

    invariant every i, passage in passages {
      if are_lines_of_notes(passages, i + 1, passages.size) {
        are_apart(passage.cues, current.cues)
      }
    }

    invariant every i, passage in passages {
      if are_lines_of_notes(passages, i + 1, passages.size)
          and current.cues.size > 0
          and current.cues[0].phrase.is_line_of_notes {
        not is_answered_next(passage.cues, lines[at..])
      }
    }

    prove has_talk(line)
      or lines[at..].first_where(it => has_talk(it))
        == lines[at + 1..].first_where(it => has_talk(it))

    if line.is_empty() { continue }
    if not current.cues.is_empty() and not current.goes_on_with(lines[at..]) {
      passages.push(replace(edit current, Pairing {}))
    }

    spec above = current.cues
    prove if has_talk(line) { lines[at..].first_where(it => has_talk(it)) == some(line) }
    current.add_line(line)
    proof line_hangs_on(above, current.cues, line)
  }

  if not current.cues.is_empty() { passages.push(current) }
  passages
}
