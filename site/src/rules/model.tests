// Checks which marks are paired and flagged against a slow model of the rules in README.md. The
// model shares no code with the page.
import ./problems { Flaw }
import ./transcript { Transcript }

type Voice = ann | bo | cy | di
type Bracket = plain | first | second | third
type Brackets = List<Bracket> where it.size <= 4
type Turn = marks(Voice, Brackets) | blank | pause
type Turns = List<Turn> where it.size <= 10

// An opening bracket's line, and its offset in that line.
type Place = (Int, Int)

data Marked { place: Place, voice: Voice, bracket: Bracket }

// Marks that belong together. One that has no partner is an overlap by itself.
type Overlap = List<Marked>

// Gives the text, and the marks of each line that isn't blank.
fn type_out(turns: [Turn]) -> (Text, List<List<Marked>>) {
  var source = "", lines = List<List<Marked>>()
  for index, turn in turns {
    var typed = "", marks = List<Marked>()
    if turn is :pause { typed = "(0.5)" }
    if turn is :marks(voice, brackets) {
      typed = "{voice.name}: so"
      for bracket in brackets {
        marks.push(Marked { place: (index + 1, typed.size + 1), voice, bracket })
        typed.add(if bracket is :plain { " [a]" } else { " [#{Int(bracket)} a]" })
      }
    }

    source.add("{typed}\n")
    if turn is not :blank { lines.push(marks) }
  }

  (source, lines)
}

fn overlap_to_join(mark: Marked, run: [Overlap]) -> Int? {
  if mark.bracket is :plain {
    return run.find_where(marks => {
      marks.size == 1 and marks[0].bracket is :plain and marks[0].voice != mark.voice
    })
  }

  latest = try run.find_last_where(marks => marks[0].bracket == mark.bracket)
  if run[latest].any(other => other.voice == mark.voice) { none } else { latest }
}

fn overlaps_of(lines: [List<Marked>]) -> List<Overlap> {
  var earlier = List<Overlap>(), run = List<Overlap>()
  for marks in lines {
    if marks.all(mark => overlap_to_join(mark, run) is none) {
      earlier.append(replace(edit run, []))
    }

    for mark in marks {
      if overlap_to_join(mark, run) is some(at) { run[at].push(mark) } else { run.push([mark]) }
    }
  }

  earlier + run
}

fn comes_before(a: Overlap, b: Overlap) -> Bool {
  a.any(early => b.any(late => early.voice == late.voice and early.place < late.place))
}

// An overlap crosses others if keeping everyone's words in order would put it before itself.
fn crosses(overlap: Overlap, all: [Overlap]) -> Bool {
  var later = all.filter(other => comes_before(overlap, other)), done = 0
  while done < later.size {
    found = all.filter(other => not later.has(other) and comes_before(later[done], other))
    later.append(found)
    done += 1
  }

  later.has(overlap)
}

fn flagged(transcript: Transcript, flaw: Flaw) -> List<Place> {
  transcript.problems.filter(it => it.flaw == flaw).map(it => (it.line, Int(it.start)))
}

fn lined_up(transcript: Transcript) -> List<List<Place>> {
  transcript.passages
    .flat_map(passage => passage.bars.filter(bar => bar.cues.size > 1))
    .map(bar => bar.cues.map(cue => (cue.phrase.line, Int(cue.phrase.pieces[0].start))))
}

fn agrees_with_model(turns: [Turn]) {
  (source, lines) = type_out(turns)
  (overlaps, transcript) = (overlaps_of(lines), Transcript.read(source))

  lonely = overlaps.filter(marks => marks.size == 1).map(marks => marks[0].place)
  expect flagged(transcript, :unanswered) == lonely

  // The page may choose which of the overlaps that cross to give up.
  crossed = flagged(transcript, :crossed)
  knotted = overlaps.filter(marks => marks.size > 1 and crosses(marks, overlaps)).flatten()
  expect crossed.all(place => knotted.any(mark => mark.place == place))
  expect transcript.problems.size == lonely.size + crossed.size

  kept = overlaps
    .filter(marks => marks.size > 1)
    .map(marks => marks.map(mark => mark.place).filter(place => not crossed.has(place)))
  expect lined_up(transcript).sorted() == kept.filter(places => not places.is_empty()).sorted()
}

test "marks are paired and flagged as the model says" (turns: Turns) { agrees_with_model(turns) }

// Generated turns seldom cross, so this tries every way for three people to order three numbers.
test "only overlaps that cross are given up" {
  set_time_limit(120s)
  var orders = List<Brackets>()
  numbers = [Bracket.first, :second, :third]
  for a in numbers {
    orders.push([a])
    for b in numbers.filter(b => b != a) {
      orders.push([a, b])
      for c in numbers.filter(c => c != a and c != b) { orders.push([a, b, c]) }
    }
  }

  // Which number is which makes no difference, so Ann's begin with the first.
  for ann in orders.filter(order => numbers.starts_with(order)) {
    for bo in orders {
      for cy in orders {
        agrees_with_model([:marks(:ann, ann), :marks(:bo, bo), :marks(:cy, cy)])
      }
    }
  }
}
