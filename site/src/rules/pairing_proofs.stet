// Proofs that marks which belong together are paired.
part of pairing

// Two people's marks are never both left waiting in one passage, if they're plain, or if they have
// one number and it isn't used between them.
pub proof fn partners_are_not_both_left(pairing: Pairing, first: Int, second: Int) {
  require 0 <= first < second < pairing.cues.size

  spec (a, b) = (pairing.cues[first].phrase, pairing.cues[second].phrase)

  require a.mark is not :solo and a.mark == b.mark and a.speaker != b.speaker
  require a.mark is :plain
    or every at in first + 1..second { pairing.cues[at].phrase.mark != a.mark }

  claim not (is_alone(first, pairing.cues) and is_alone(second, pairing.cues))
}

// A passage still hangs together after one more line, if that's a line of notes or answers a mark
// above it.
proof fn line_hangs_on(above: [Cue], cues: [Cue], line: [Phrase]) {
  require above.is_prefix_of(cues)
    and cues.map(cue => cue.phrase) == above.map(cue => cue.phrase) + line
  require line.size > 0 and every phrase in line { phrase.line == line[0].line }
  require above.is_empty()
    or (hangs_together(above)
      and (line[0].is_line_of_notes
        or any phrase in line { answered_moment(phrase, above) is not none }))
  claim hangs_together(cues)
}

// A later passage begins below all the lines of an earlier one.
pub proof fn passages_go_down(passages: [Pairing], upper: Int, lower: Int) {
  require are_passages(passages) and 0 <= upper < lower < passages.size
  claim every cue in passages[upper].cues { cue.phrase.line < passages[lower].cues[0].phrase.line }

  if upper < lower - 1 { passages_go_down(passages, upper, lower - 1) }
}
