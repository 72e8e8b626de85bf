// Everything that can be worked out from a typed conversation, before the page's width is known.
import unicode
import ./bars {
  Bar, are_in_line_order, arrange, arranges, arranging_keeps_line_order, flags_lone_marks,
  is_deserved, unmatched,
}
import ./lines { Line, Phrase, is_marked_truly, name_on }
import ./pairing { Pairing, are_passages, pair_up }
import ./problems { Problem, flags_strays }
import ./tokens { reads }

part transcript_proofs

pub type Passage {
  pub readonly bars: List<Bar>,
  pub readonly problems: List<Problem>,
  pub readonly pairing: ProofOnly<Pairing>,
}
  claim arranges(@bars, @pairing.cues) and flags_lone_marks(@problems, @bars)
  claim are_in_line_order(@bars.flat_map(bar => bar.cues))
  claim every problem in @problems { is_deserved(problem, @pairing.cues) }

fn Passage.new(pairing: Pairing) -> Passage {
  proved require are_in_line_order(pairing.cues)
  claim identical(result.pairing, pairing)

  bars = arrange(pairing)
  proof arranging_keeps_line_order(bars, pairing.cues)
  Passage { bars, problems: unmatched(bars, pairing), pairing: proof_only(pairing) }
}

// Every typed line is in `lines`, even a blank one. `speakers` are in the order they first speak.
pub type Transcript {
  pub readonly lines: List<Line>,
  pub readonly speakers: List<Text>,
  pub readonly passages: List<Passage>,
  pub readonly problems: List<Problem>,
}
  claim are_numbered(@lines) and are_passages_of(@passages, @lines)
  claim are_problems_of(@problems, @lines, @passages)

spec fn are_numbered(lines: [Line]) -> Bool {
  every at, line in lines { line.number == at + 1 }
}

// The passages have all that's said on the lines, in order, and nothing else.
spec fn are_passages_of(passages: [Passage], lines: [Line]) -> Bool {
  pairings = passages.map(passage => passage.pairing)
  are_passages(pairings) and are_phrases_of(pairings.flat_map(pairing => pairing.phrases()), lines)
}

spec fn are_phrases_of(phrases: [Phrase], lines: [Line]) -> Bool {
  phrases.flat_map(phrase => phrase.said()) == lines.flat_map(line => line.said())
    and (every phrase in phrases {
      1 <= phrase.line <= lines.size
        and phrase.speaker == lines[phrase.line - 1].speaker
        and phrase.is_line_of_notes == lines[phrase.line - 1].is_line_of_notes()
        and is_marked_truly(phrase)
    })
    and every j in 0..phrases.size {
      every i in 0..j { phrases[i].line <= phrases[j].line }
    }
}

// No flag is lost, and none is made up.
spec fn are_problems_of(problems: [Problem], lines: [Line], passages: [Passage]) -> Bool {
  (every line in lines { flags_strays(problems, line.number, line.tokens) })
    and (every passage in passages {
      every problem in passage.problems { problems.has(problem) }
    })
    and every problem in problems {
      (any line in lines { line.has(problem) })
        or any passage in passages { passage.problems.has(problem) }
    }
}

pub fn Transcript.read(source: Str) -> Transcript {
  // There's a line for each one that was typed, with all of its characters.
  claim result.lines.size == source.parts('\n').size
  claim every at, line in result.lines { reads(line.tokens, source.parts('\n')[at]) }
  claim are_credited(result.lines)
  claim terminates

  var lines = List<Line>()
  for typed in source.split('\n') {
    invariant lines.size <= source.parts('\n').size
      and _rest.remaining() == source.parts('\n')[lines.size..]
    invariant every at, line in lines {
      line.number == at + 1
        and line.speaker == name_on(line.tokens)
        and reads(line.tokens, source.parts('\n')[at])
    }

    lines.push(Line.read(lines.size + 1, typed))
  }

  speakers = unify_speakers(edit lines)
  passages = passages_of(lines)
  problems = problems_of(lines, passages)
  Transcript { lines, speakers, passages, problems }
}

// Each line goes to whoever it names, and two lines to one person just if their names match.
spec fn are_credited(lines: [Line]) -> Bool {
  every line in lines {
    unicode.name_key(line.speaker) == unicode.name_key(name_on(line.tokens))
      and line.speaker.is_empty() == name_on(line.tokens).is_empty()
      and every other in lines {
        line.speaker == other.speaker
          or line.speaker.is_empty()
          or other.speaker.is_empty()
          or unicode.name_key(line.speaker) != unicode.name_key(other.speaker)
      }
  }
}

// DEE and Dee are one person, who goes by whichever was typed first.
fn unify_speakers(edit lines: List<Line>) -> List<Text> {
  proved require every line in lines { line.speaker == name_on(line.tokens) }
  claim are_credited(lines) and lines.size == (old lines).size
  claim every at, line in lines {
    line.number == (old lines)[at].number and line.tokens == (old lines)[at].tokens
  }

  var names = Map<Text, Text>()
  for at, edit line in lines {
    invariant every key, name in names { not name.is_empty() and unicode.name_key(name) == key }
    invariant every done in lines[..at] {
      if name_on(done.tokens).is_empty() {
        done.speaker.is_empty()
      } else {
        names.get(unicode.name_key(name_on(done.tokens))) == done.speaker
      }
    }

    if line.speaker.is_empty() { continue }
    line.speaker = names.get_or_insert(unicode.name_key(line.speaker), line.speaker)
  }

  names.values()
}

fn passages_of(lines: [Line]) -> List<Passage> {
  proved require are_numbered(lines)
  claim are_passages_of(result, lines)

  phrases = lines.map(line => line.phrases())
  proof lines_join_up(lines, phrases)
  pairings = pair_up(phrases)
  prove every at, pairing in pairings { are_in_line_order(pairing.cues) } by {
    passage_is_in_line_order(pairings, lines, at)
  }

  pairings.map(pairing => Passage(pairing))
}

fn problems_of(lines: [Line], passages: [Passage]) -> List<Problem> {
  claim are_problems_of(result, lines, passages)

  var problems =
    lines.flat_map(line => line.problems()) + passages.flat_map(passage => passage.problems)
  problems.sort_by(problem => (problem.line, problem.start))
  prove every line in lines { flags_strays(problems, line.number, line.tokens) } by {
    prove every problem in line.problems() { problems.has(problem) }
  }

  problems
}

pub fn Transcript.overlap_count(self) -> Int {
  @passages.sum(passage => passage.bars.count(bar => bar.is_overlap()))
}
