// Where the score puts a line of notes.
import ./score { Voice, Words, make_words, read_off, score_of }
import ./systems { System }
import ./transcript { Transcript, interrupted }
import ./wrap { Columns }

test "a line of notes doesn't part two partners" {
  transcript = Transcript.read(interrupted("((a door slams))", mark: each("[", "[#1 ")))
  expect transcript.overlap_count() == 1 and transcript.problems.is_empty()

  systems = score_of(transcript, each(20, 60, 240))
  spots = Map.of(read_off(systems), word => (word.0, (word.1, word.2)))
  expect spots.has("no") and spots.get("no") == spots.get("walkin'")
  rows = systems.flat_map(system => system.rows)
  expect rows.filter(row => row.line == 2).map(row => Text(row.text().trim())).join(" ")
    == "((a door slams))"
}

test "a line of notes that isn't inside a passage is set by itself" {
  typed = "((a))\nA: so [b]\nB: [c]\n((d))\n((e))\nA: [f]\nB: [g]\n((h))"
  expect score_of(Transcript.read(typed), 60).map(system => system.rows.map(row => row.line))
    == [[1], [2, 3], [4], [5], [6, 7], [8]]
}

// Whether all of a line's rows come after one of the line above, and before one of the line below.
fn is_between(systems: [System], above: Int, line: Int, below: Int) -> Bool {
  lines = systems.flat_map(system => system.rows.map(row => row.line))
  first = lines.find(line) else return false
  last = lines.find_last_where(other => other == line) else return false
  lines[..first].has(above) and lines[last..].has(below)
}

fn rows(typed: Str, page: Columns) -> List<Text> {
  systems = score_of(Transcript.read(typed), page)
  systems.flat_map(system => system.rows.map(row => "{row.line}|{row.text()}"))
}

test "a note inside a passage is set ahead of the line below it, with nothing above or below it" {
  expect rows(interrupted("((a door slams))"), 60) == [
    "1|so I'm                  [walkin' home]",
    "2|       ((a door slams))",
    "3|                        [no car]",
  ]
  expect rows(interrupted("((a door slams))"), 20)
    == ["1|so I'm", "2|((a door slams))", "1|[walkin' home]", "3|[no car]"]
}

test "a note that has no room between two partners goes just above them" {
  expect rows("A: [so]\n((a door slams))\nB: [oh]", 21)
    == ["1|                 [so]", "2|((a door slams))", "3|                 [oh]"]
  expect rows("A: [so]\n((a door slams))\nB: [oh]", 20)
    == ["2|((a door slams))", "1|[so]", "3|[oh]"]
}

// What's said before an overlap, in it and after it.
data Turn { before: Words?, during: Words, after: Words? }

fn Turn.typed(self, voice: Voice, edit said: List<Text>) -> Text {
  var line = "{voice.name}:"
  if @before is some(words) { line.add(" {make_words(voice, words, edit said)}") }
  line.add(" [{make_words(voice, @during, edit said)}]")
  if @after is some(words) { line.add(" {make_words(voice, words, edit said)}") }
  line
}

type Notes = List<Words> where 1 <= it.size <= 3

test "a note keeps its words, and its row stays between its neighbors" (
  upper: Turn,
  notes: Notes,
  lower: Turn,
  page: Columns,
) {
  var said = List<Text>()
  note_lines = notes.map(words => "(({make_words(:cy, words, edit said)}))")
  typed = [upper.typed(:ann, edit said)].list() + note_lines + [lower.typed(:bo, edit said)]
  systems = score_of(Transcript.read(typed.join("\n")), page)

  // If the overlap is all that the notes could be beside, they need room for its first word too.
  is_tight = upper.before is none and lower.after is none
  has_room = note_lines.sum(note => note.size + 1) + max(15, page / 2) <= page
  for at, note in note_lines {
    own = systems.flat_map(system => system.rows.filter(row => row.line == at + 2))
    expect own.map(row => Text(row.text().trim())).join(" ") == note
    expect own.size == 1 or note.size > page
    expect is_between(systems, 1, at + 2, typed.size) or (is_tight and not has_room)
  }
}

test "every note of a long passage stays between its neighbors, at every width" {
  exchange = "B: [oh] and [we]\n((a door slams shut))\nA: [oh] and so [we]\n((hm))\n"
  transcript = Transcript.read("A: and [so]\n((hm))\n{exchange.repeat(5)}B: [oh]")
  expect transcript.problems.is_empty()
  for page in 20..=240 {
    systems = score_of(transcript, page)
    for line in 2..=22 by 2 { expect is_between(systems, line - 1, line, line + 1) }
  }
}

table Saying | typed: Str {
  alone      | " and so on and on"
  plain      | " [oh really now]"
  first      | " [#1 a]"
  second     | " [#2 b]"
}

type Sayings = List<Saying> where 1 <= it.size <= 4
type Talk = List<(Voice, Sayings)> where it.size <= 6

test "a note is between its neighbors if the lines above begin before the lower one ends" (
  talk: Talk,
) {
  lines = talk.map(((voice, sayings)) => "{voice.name}:{sayings.map(it => it.typed).join("")}")
  transcript = Transcript.read(lines.join("\n((a door slams))\n"))
  is_crossed = transcript.problems.any(problem => problem.flaw is :crossed)
  bars = transcript.passages.flat_map(passage => passage.bars)
  heard = bars.map(bar => bar.cues.map(cue => cue.phrase.line))
  systems = score_of(transcript, each(20, 45))
  var begins = 0
  for line in 2..talk.size * 2 by 2 {
    begins = max(begins, heard.find_where(it => it.has(line - 1)) else panic("each line is heard"))
    ends = heard.find_last_where(it => it.has(line + 1)) else panic("each line is heard")
    expect is_between(systems, line - 1, line, line + 1) or ends <= begins or is_crossed
  }
}

// Line 5 is over before line 1 begins, so once they wrap, the notes can't both be between
// neighbors.
test "notes keep their order when the lines round them are heard in another" {
  typed = "A: [oh really now]\n((a door slams))\nC: [#1 a] [so]\n((a bus pulls in))\nB: [#1 b]"
  expect rows(typed, 60).map(row => Text(row[..1])) == ["1", "2", "3", "4", "5"]
  expect rows(typed, 20).map(row => Text(row[..1])) == ["3", "5", "2", "4", "1", "3"]
}
