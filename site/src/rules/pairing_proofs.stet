// Proofs that marks which belong together are paired.
part of pairing

// Two people's marks are never both left waiting in one passage, if they're plain, or if they have
// one number and it isn't used between them.
pub proof fn partners_are_not_both_left(pairing: Pairing, first: Int, second: Int) {
  require 0 <= first < second < pairing.cues.size

  spec (a, b) = (pairing.cues[first].phrase, pairing.cues[second].phrase)

  require a.mark is not :solo and a.mark == b.mark and a.speaker != b.speaker
  require a.mark is :plain
    or every at in first + 1..second { pairing.cues[at].phrase.mark != a.mark }

  claim not (is_alone(first, pairing.cues) and is_alone(second, pairing.cues))
}
