// Proofs about a whole transcript.
part of transcript

proof fn lines_join_up(lines: [Line], phrases: [List<Phrase>]) {
  require are_numbered(lines) and phrases.size == lines.size
  require every at, line in lines { line.is_cut_into(phrases[at]) }
  claim are_phrases_of(phrases.flat_map(line => line), lines)

  if lines.size > 0 {
    lines_join_up(lines[..lines.size - 1], phrases[..lines.size - 1])
  }
}
