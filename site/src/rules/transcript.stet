// Everything that can be worked out from a typed conversation, before the page's width is known.
import unicode
import ./bars { Bar, arrange, unmatched }
import ./lines { Line }
import ./pairing { pair_up }
import ./problems { Problem }

pub data Passage { bars: List<Bar>, problems: List<Problem> }

// Every typed line is in `lines`, even a blank one. `speakers` are in the order they first speak.
pub data Transcript {
  lines: List<Line>,
  speakers: List<Text>,
  passages: List<Passage>,
  problems: List<Problem>,
}

pub fn Transcript.read(source: Str) -> Transcript {
  var lines = List<Line>()
  for typed in source.split('\n') { lines.push(Line.read(lines.size + 1, typed)) }
  speakers = unify_speakers(edit lines)
  passages = passages_of(lines)

  var problems =
    lines.flat_map(line => line.problems()) + passages.flat_map(passage => passage.problems)
  problems.sort_by(problem => (problem.line, problem.start))
  Transcript { lines, speakers, passages, problems }
}

// DEE and Dee are one person, who goes by whichever was typed first.
fn unify_speakers(edit lines: List<Line>) -> List<Text> {
  var names = Map<Text, Text>()
  for edit line in lines {
    if line.speaker.is_empty() { continue }
    line.speaker = names.get_or_insert(unicode.name_key(line.speaker), line.speaker)
  }

  names.values()
}

fn passages_of(lines: [Line]) -> List<Passage> {
  proved require every at, line in lines { line.number == at + 1 }

  pair_up(lines.map(line => line.phrases())).map(pairing => {
    bars = arrange(pairing)
    Passage { bars, problems: unmatched(bars, pairing) }
  })
}

pub fn Transcript.overlap_count(self) -> Int {
  @passages.sum(passage => passage.bars.count(bar => bar.is_overlap()))
}
