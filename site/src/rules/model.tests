// Checks which marks are paired and flagged against a slow model of the rules in README.md. The
// model shares no code with the page.
import ./problems { Flaw }
import ./transcript { Transcript }

type Voice = ann | bo | cy | di | nobody
type Bracket = plain | first | second | third
type Brackets = List<Bracket> where it.size <= 4

// Lines that have no opening bracket. Marks pair across one that's passed over.
table Filler    | typed: Str            | is_passed_over: Bool | flaws: Int {
  blank         | ""                    | true                 | 0
  note          | "((a door))"          | true                 | 0
  notes         | " ((a))((b: c)) (())" | true                 | 0
  timed_note    | "((a (0.5) (b)))"     | true                 | 0
  tagged_note   | `((a{R=[r]} b{R}))`   | true                 | 1
  pause         | "(0.5)"               | false                | 0
  paused_note   | "((a)) (0.5) ((b))"   | false                | 0
  named_note    | "jo: ((a))"           | false                | 0
  spoken_note   | "((a)) b"             | false                | 1
  tag_outside   | `((a)){R=r}`          | false                | 0
  open_note     | "((a)) ((b"           | false                | 1
  reopened_note | "((a ((b))"           | false                | 1
  reclosed_note | "((a)) ))"            | false                | 1
  marked_note   | "((a]))"              | false                | 1
}

type Turn = marks(Voice, Brackets) | filler(Filler)
type Turns = List<Turn> where it.size <= 10

// An opening bracket's line, and its offset in that line.
type Place = (Int, Int)

data Marked { place: Place, voice: Voice, bracket: Bracket }

// Marks that belong together. One that has no partner is an overlap by itself.
type Overlap = List<Marked>

// Gives the text, and the marks of each line that isn't passed over.
fn type_out(turns: [Turn]) -> (Text, List<List<Marked>>) {
  var source = "", lines = List<List<Marked>>()
  for index, turn in turns {
    var typed = "", marks = List<Marked>()
    if turn is :filler(filler) { typed = filler.typed }
    if turn is :marks(voice, brackets) {
      typed = if voice is :nobody { "((so))" } else { "{voice.name}: so" }
      for bracket in brackets {
        marks.push(Marked { place: (index + 1, typed.size + 1), voice, bracket })
        typed.add(if bracket is :plain { " [((a))]" } else { " [#{Int(bracket)} ((a))]" })
      }
    }

    source.add("{typed}\n")
    is_passed_over = match turn {
      :marks(voice, brackets) => voice is :nobody and brackets.is_empty()
      :filler(filler) => filler.is_passed_over
    }

    if not is_passed_over { lines.push(marks) }
  }

  (source, lines)
}

fn overlap_to_join(mark: Marked, passage: [Overlap]) -> Int? {
  if mark.bracket is :plain {
    return passage.find_where(marks => {
      marks.size == 1 and marks[0].bracket is :plain and marks[0].voice != mark.voice
    })
  }

  latest = try passage.find_last_where(marks => marks[0].bracket == mark.bracket)
  if passage[latest].any(other => other.voice == mark.voice) { none } else { latest }
}

fn overlaps_of(lines: [List<Marked>]) -> List<Overlap> {
  var earlier = List<Overlap>(), passage = List<Overlap>()
  for marks in lines {
    if marks.all(mark => overlap_to_join(mark, passage) is none) {
      earlier.append(replace(edit passage, []))
    }

    for mark in marks {
      if overlap_to_join(mark, passage) is some(at) {
        passage[at].push(mark)
      } else {
        passage.push([mark])
      }
    }
  }

  earlier + passage
}

fn comes_before(a: Overlap, b: Overlap) -> Bool {
  a.any(early => b.any(late => early.voice == late.voice and early.place < late.place))
}

// An overlap crosses others if keeping everyone's words in order would put it before itself.
fn crosses(overlap: Overlap, all: [Overlap]) -> Bool {
  var later = all.filter(other => comes_before(overlap, other)), done = 0
  while done < later.size {
    found = all.filter(other => not later.has(other) and comes_before(later[done], other))
    later.append(found)
    done += 1
  }

  later.has(overlap)
}

fn flagged(transcript: Transcript, flaw: Flaw) -> List<Place> {
  transcript.problems.filter(it => it.flaw == flaw).map(it => (it.line, Int(it.start)))
}

fn lined_up(transcript: Transcript) -> List<List<Place>> {
  transcript.passages
    .flat_map(passage => passage.bars.filter(bar => bar.cues.size > 1))
    .map(bar => bar.cues.map(cue => (cue.phrase.line, Int(cue.phrase.pieces[0].start))))
}

fn agrees_with_model(turns: [Turn]) {
  (source, lines) = type_out(turns)
  (overlaps, transcript) = (overlaps_of(lines), Transcript.read(source))

  lonely = overlaps.filter(marks => marks.size == 1).map(marks => marks[0].place)
  expect flagged(transcript, :unanswered) == lonely

  // The page may choose which of the overlaps that cross to give up.
  crossed = flagged(transcript, :crossed)
  knotted = overlaps.filter(marks => marks.size > 1 and crosses(marks, overlaps)).flatten()
  expect crossed.all(place => knotted.any(mark => mark.place == place))
  strays = turns.sum(turn => if turn is :filler(filler) { filler.flaws } else { 0 })
  expect transcript.problems.size == lonely.size + crossed.size + strays

  kept = overlaps
    .filter(marks => marks.size > 1)
    .map(marks => marks.map(mark => mark.place).filter(place => not crossed.has(place)))
  expect lined_up(transcript).sorted() == kept.filter(places => not places.is_empty()).sorted()
}

test "marks are paired and flagged as the model says" (turns: Turns) { agrees_with_model(turns) }

test "marks pair across just the lines that are passed over" {
  marks: Brackets = [each(Bracket.plain, Bracket.first)]
  (upper, lower) = (Turn.filler(each(Filler.all)), Turn.filler(each(Filler.all)))
  agrees_with_model([
    :marks(:ann, marks),
    upper,
    lower,
    :marks(each(Voice.bo, Voice.nobody), marks),
  ])
}

type Gaps = List<(Voice, Brackets, Bool)> where it.size <= 8

// The model leaves open which of the overlaps that cross is given up, but a note mustn't sway that.
test "a line of notes changes no pair and no flag" (gaps: Gaps) {
  [noted, blank] = [Filler.note, Filler.blank].map(filler => {
    var turns = List<Turn>()
    for (voice, brackets, has_note) in gaps {
      turns.push(:marks(voice, brackets))
      if has_note { turns.push(:filler(filler)) }
    }

    Transcript.read(type_out(turns).0)
  }) else panic("there are two")

  expect lined_up(noted).sorted() == lined_up(blank).sorted() and noted.problems == blank.problems
}

// Generated turns seldom cross, so this tries every way for three people to order three numbers.
test "only overlaps that cross are given up" {
  set_time_limit(120s)
  var orders = List<Brackets>()
  numbers = [Bracket.first, :second, :third]
  for a in numbers {
    orders.push([a])
    for b in numbers.filter(b => b != a) {
      orders.push([a, b])
      for c in numbers.filter(c => c != a and c != b) { orders.push([a, b, c]) }
    }
  }

  // Which number is which makes no difference, so Ann's begin with the first.
  for ann in orders.filter(order => numbers.starts_with(order)) {
    for bo in orders {
      for cy in orders {
        agrees_with_model([:marks(:ann, ann), :marks(:bo, bo), :marks(:cy, cy)])
      }
    }
  }
}
