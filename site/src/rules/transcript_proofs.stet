// Proofs about a whole transcript.
part of transcript

proof fn lines_join_up(lines: [Line], phrases: [List<Phrase>]) {
  require are_numbered(lines) and phrases.size == lines.size
  require every at, line in lines { line.is_cut_into(phrases[at]) }
  claim are_phrases_of(phrases.flat_map(line => line), lines)

  if lines.size > 0 {
    lines_join_up(lines[..lines.size - 1], phrases[..lines.size - 1])
  }
}

pub proof fn passage_is_in_line_order(pairings: [Pairing], lines: [Line], at: Int) {
  require 0 <= at < pairings.size
  require are_phrases_of(pairings.flat_map(pairing => pairing.phrases()), lines)

  spec cues = pairings[at].cues
  claim are_in_line_order(cues)
  claim every j in 0..cues.size {
    every i in 0..j { cues[i].phrase.line <= cues[j].phrase.line }
  }

  all = pairings.flat_map(pairing => pairing.phrases())
  before = pairings[..at].flat_map(pairing => pairing.phrases())
  prove all
    == before + pairings[at].phrases() + pairings[at + 1..].flat_map(pairing => pairing.phrases())
  prove every i, cue in pairings[at].cues { all[before.size + i] == cue.phrase }
}
