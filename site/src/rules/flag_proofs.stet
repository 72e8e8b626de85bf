// Proofs about the flags that someone sees, stated of the brackets that they typed.
import ./bars { has_same_cues }
import ./lines { Line, Phrase, Said, is_marked_truly }
import ./pairing {
  Cue, are_apart, are_lines_of_notes, is_alone, partners_are_not_both_left, passages_go_down,
}
import ./pieces { openings_in, openings_on }
import ./problems { Problem }
import ./score { is_flagged, is_level, lines_up, opens_with }
import ./systems { System }
import ./tokens { Token }
import ./transcript { Passage, Transcript, passage_is_in_line_order }

pub proof fn bracket_is_level_or_flagged(
  transcript: Transcript,
  score: [System],
  line: Line,
  token: Token,
) {
  require every passage in transcript.passages {
    every bar in passage.bars { lines_up(score, bar) }
  }

  require transcript.lines.has(line) and line.tokens.has(token) and token.kind is :overlap_start(_)
  claim is_flagged(transcript.problems, line, token.start) or is_level(score, line, token.start)

  bracket_begins_a_phrase(transcript, line, token)
  prove every passage in transcript.passages {
    every cue in passage.pairing.cues {
      if begins_at(cue.phrase, line, token.start) {
        is_flagged(transcript.problems, line, token.start) or is_level(score, line, token.start)
      }
    }
  } by {
    has_same_cues(passage.bars, passage.pairing.cues, cue)
    prove every bar in passage.bars {
      if bar.cues.has(cue) and bar.cues.size > 1 { is_level(score, line, token.start) }
    } by {
      partner = if bar.cues[0] == cue { bar.cues[1] } else { bar.cues[0] }
      has_same_cues(passage.bars, passage.pairing.cues, partner)
      cue_is_from_its_line(transcript, passage, partner)
      prove partner.phrase.speaker != line.speaker and partner.phrase.pieces[0].style is :opening(_)
    }
  }
}

spec fn begins_at(phrase: Phrase, line: Line, start: Size) -> Bool {
  (phrase.line, phrase.speaker, phrase.pieces[0].start) == (line.number, line.speaker, start)
    and phrase.mark is not :solo
    and opens_with(phrase.pieces)
}

spec fn phrases_in(transcript: Transcript) -> [Phrase] {
  transcript.passages.map(passage => passage.pairing).flat_map(pairing => pairing.phrases())
}

proof fn bracket_begins_a_phrase(transcript: Transcript, line: Line, token: Token) {
  require transcript.lines.has(line) and line.tokens.has(token) and token.kind is :overlap_start(_)
  claim any passage in transcript.passages {
    any cue in passage.pairing.cues { begins_at(cue.phrase, line, token.start) }
  }

  prove line.tokens.flat_map(openings_in).has(openings_in(token)[0])
  prove any piece in line.pieces { piece.style is :opening(_) and piece.start == token.start }
  prove every piece in line.pieces {
    if piece.style is :opening(_) {
      any phrase in phrases_in(transcript) { begins_at(phrase, line, piece.start) }
    }
  } by {
    bracket = Said { line: line.number, speaker: line.speaker, piece }
    prove line.said().has(bracket)
    prove transcript.lines.flat_map(each => each.said()).has(bracket)
    prove any phrase in phrases_in(transcript) { phrase.said().has(bracket) }
  }
}

proof fn cue_is_from_its_line(transcript: Transcript, passage: Passage, cue: Cue) {
  require transcript.passages.has(passage) and passage.pairing.cues.has(cue)
  claim 1 <= cue.phrase.line <= transcript.lines.size and is_marked_truly(cue.phrase)
  claim cue.phrase.speaker == transcript.lines[cue.phrase.line - 1].speaker
  claim cue.phrase.is_line_of_notes == transcript.lines[cue.phrase.line - 1].is_line_of_notes()
  claim transcript.lines[cue.phrase.line - 1].pieces.has(cue.phrase.pieces[0])

  prove phrases_in(transcript).has(cue.phrase)

  first = Said { line: cue.phrase.line, speaker: cue.phrase.speaker, piece: cue.phrase.pieces[0] }
  prove cue.phrase.said()[0] == first
  prove phrases_in(transcript).flat_map(phrase => phrase.said()).has(first)
  prove transcript.lines.flat_map(line => line.said()).has(first)
  prove any line in transcript.lines { line.said().has(first) }
}

// If two people's lines use plain brackets, and have only notes and blank lines between them, then
// at most one is told that a bracket has no partner. So a page that paired nothing would break
// this.
pub proof fn neighbors_are_not_both_unanswered(
  transcript: Transcript,
  above: Problem,
  below: Problem,
) {
  require transcript.problems.has(above) and transcript.problems.has(below)
  require are_neighbors(transcript, above.line, below.line)

  spec (upper, lower) = (transcript.lines[above.line - 1], transcript.lines[below.line - 1])

  require upper.speaker != lower.speaker and has_no_numbers(upper) and has_no_numbers(lower)

  claim not (above.flaw is :unanswered and below.flaw is :unanswered)

  if above.flaw is :unanswered and below.flaw is :unanswered {
    prove any passage in transcript.passages { passage.problems.has(above) }
    prove every p, first in transcript.passages {
      every q, second in transcript.passages {
        every i, a in first.pairing.cues {
          every j, b in second.pairing.cues {
            if a.phrase.line == above.line
                and b.phrase.line == below.line
                and a.phrase.mark is not :solo
                and b.phrase.mark is not :solo {
              not (is_alone(i, first.pairing.cues) and is_alone(j, second.pairing.cues))
            }
          }
        }
      }
    } by {
      is_plain(transcript, first, a)
      is_plain(transcript, second, b)
      neighbors_are_not_both_alone(transcript, p, i, q, j)
    }
  }
}

spec fn are_neighbors(transcript: Transcript, upper: Int, lower: Int) -> Bool {
  1 <= upper < lower <= transcript.lines.size
    and every at in upper..lower - 1 { transcript.lines[at].is_line_of_notes() }
}

spec fn has_no_numbers(line: Line) -> Bool {
  every token in line.tokens { token.kind is not :overlap_start(some(_)) }
}

proof fn is_plain(transcript: Transcript, passage: Passage, cue: Cue) {
  require transcript.passages.has(passage) and passage.pairing.cues.has(cue)
  claim 1 <= cue.phrase.line <= transcript.lines.size
    and cue.phrase.speaker == transcript.lines[cue.phrase.line - 1].speaker
  claim if has_no_numbers(transcript.lines[cue.phrase.line - 1]) {
    cue.phrase.mark is not :numbered(_)
  }

  cue_is_from_its_line(transcript, passage, cue)
  line = transcript.lines[cue.phrase.line - 1]
  if cue.phrase.mark is :numbered(_) {
    prove line.pieces.flat_map(openings_on).has(openings_on(cue.phrase.pieces[0])[0])
  }
}

proof fn neighbors_are_not_both_alone(transcript: Transcript, p: Int, i: Int, q: Int, j: Int) {
  require 0 <= p < transcript.passages.size and 0 <= q < transcript.passages.size

  spec (upper, lower) = (transcript.passages[p].pairing, transcript.passages[q].pairing)

  require 0 <= i < upper.cues.size and 0 <= j < lower.cues.size

  spec (a, b) = (upper.cues[i].phrase, lower.cues[j].phrase)

  require a.mark is :plain and b.mark is :plain and a.speaker != b.speaker
  require are_neighbors(transcript, a.line, b.line)

  claim not (is_alone(i, upper.cues) and is_alone(j, lower.cues))

  pairings = transcript.passages.map(passage => passage.pairing)
  passage_is_in_line_order(pairings, transcript.lines, p)
  passage_is_in_line_order(pairings, transcript.lines, q)

  // In one passage the second would answer the first, and a passage can't end where it could.
  if p == q { partners_are_not_both_left(upper, i, j) }
  if q < p { passages_go_down(pairings, q, p) }
  if p < q {
    prove every at in p + 1..q {
      pairings[at].cues.size > 0 and pairings[at].cues[0].phrase.is_line_of_notes
    } by {
      passages_go_down(pairings, p, at)
      passages_go_down(pairings, at, q)
      cue_is_from_its_line(transcript, transcript.passages[at], pairings[at].cues[0])
    }

    prove are_lines_of_notes(pairings, p + 1, q)
    prove are_apart(upper.cues, lower.cues)
    cue_is_from_its_line(transcript, transcript.passages[q], lower.cues[0])
  }
}
