import ./problems { Flaw }
import ./score { score_of }
import ./systems { System }
import ./wrap { Columns }

test "a speaker is the same person however their name is capitalized" {
  transcript = Transcript.read("Zoë: [a]\nZOË: [b]\n\n(0.5)\nAl: c")
  expect transcript.speakers == ["Zoë", "Al"]
  expect transcript.lines.map(line => line.speaker) == ["Zoë", "Zoë", "", "", "Al"]
  expect transcript.overlap_count() == 0
}

test "problems are listed in the order that they were typed" {
  found = Transcript.read("A: [a] b))\n\nB: c]").problems
  expect found.map(problem => (problem.line, problem.flaw))
    == [(1, Flaw.unanswered), (1, Flaw.unopened_note), (3, Flaw.unopened_overlap)]
}

// The tests below make up conversations, and then read the drawn rows as a person would.

type Voice = ann | bo | cy
type Length = Int where 0 <= it <= 9
type Words = List<Length> where 1 <= it.size <= 6

// Every word is different, and begins with its speaker's initial.
fn make_words(voice: Voice, lengths: [Length], edit said: List<Text>) -> Text {
  first = said.size
  for length in lengths {
    said.push("{voice.name[..1]}{said.size}{"x".repeat(length)}")
  }

  said[first..].join(" ")
}

// The system and column of each word, in the order that a reader comes to them.
fn read_off(systems: [System]) -> List<(Text, Int, Int)> {
  var found = List<(Text, Int, Int)>()
  for number, system in systems {
    for row in system.rows {
      var column = 0
      for word in row.text().split(' ') {
        bare = word.trim_chars(ascii_set("[]"))
        if not bare.is_empty() { found.push((bare, number, column)) }
        column += word.size + 1
      }
    }
  }

  found
}

type Chunk = alone(Words) | plain(Words) | first(Words) | second(Words) | unclosed(Words)

test "however marks are scattered, no word is lost or moved, and no mark is ignored" (
  turns: List<(Voice, List<Chunk>)>,
  page: Columns,
) {
  var source = "", said = List<Text>(), marks = 0
  for (voice, chunks) in turns {
    source.add("{voice.name}:")
    for chunk in chunks {
      source.add(match chunk {
        :alone(words) => " {make_words(voice, words, edit said)}"
        :plain(words) => " [{make_words(voice, words, edit said)}]"
        :first(words) => " [#1 {make_words(voice, words, edit said)}]"
        :second(words) => " [#2 {make_words(voice, words, edit said)}]"
        :unclosed(words) => " [{make_words(voice, words, edit said)}"
      })

      marks += Int(chunk is not :alone(_))
    }

    source.add("\n")
  }

  transcript = Transcript.read(source)
  systems = score_of(transcript, page)
  words = read_off(systems)
  for initial in ["a", "b", "c"] {
    own = words.filter(word => word.0.starts_with(initial))
    expect own.map(word => word.0) == said.filter(word => word.starts_with(initial))
    expect own.is_sorted_by(word => (word.1, word.2))
  }

  rows = systems.flat_map(system => system.rows)
  expect rows.all(row => row.text().size <= page)
  aligned = systems.sum(system => system.rows.sum(row => brackets_in_line(row.text(), system)))
  expect aligned + transcript.problems.count(found => found.flaw is :unanswered | :crossed) == marks
}

// How many of a row's opening brackets have another one above or below them.
fn brackets_in_line(text: Str, system: System) -> Int {
  var count = 0
  for column, byte in text.bytes {
    if byte == '[' and system.rows.count(row => row.text().get(column) == '[') > 1 { count += 1 }
  }

  count
}

// What Ann and Bo say before an overlap, what each says in it, and what Cy adds to it.
data Clash { ann_before: Words?, bo_before: Words?, ann: Words, bo: Words, cy: Words? }

test "overlaps that really happened are all lined up" (clashes: List<Clash>, page: Columns) {
  var said = List<Text>(), overlaps = List<List<Text>>(), lines: List<Text> = ["A:", "B:", "C:"]
  for number, clash in clashes {
    var first_words = List<Text>()
    parts: List<(Words?, Words?)> = [
      (clash.ann_before, some(clash.ann)),
      (clash.bo_before, some(clash.bo)),
      (none, clash.cy),
    ]
    for at, (before, during) in parts {
      voice = Voice.all[at]
      if before is some(words) { lines[at].add(" {make_words(voice, words, edit said)}") }
      words = during else continue
      lines[at].add(" [#{number} {make_words(voice, words, edit said)}]")
      first_words.push(said[said.size - words.size])
    }

    overlaps.push(first_words)
  }

  transcript = Transcript.read(lines.join("\n"))
  expect transcript.problems.is_empty() and transcript.overlap_count() == clashes.size

  spots = Map.of(read_off(score_of(transcript, page)), word => (word.0, (word.1, word.2)))
  for first_words in overlaps {
    expect first_words.all(word => spots.has(word) and spots.get(word) == spots.get(first_words[0]))
  }
}

const scraps = ["A:", "B:", "\n", " ", "[", "[#1", "]", "((", "))", "(.)", `{R=0}`, "\{", "é", "語"]

test "no jumble of marks stops the page from being drawn" (picks: List<u8>, page: Columns) {
  source = picks.map(pick => Text(scraps[Int(pick) % scraps.size])).join("")
  rows = score_of(Transcript.read(source), page).flat_map(system => system.rows)
  expect rows.sum(row => row.text().count("é")) == source.count("é") - in_names(source)
}

fn in_names(source: Str) -> Int {
  Transcript.read(source).lines.sum(line => line.speaker.count("é"))
}

fn unanswered(typed: Str) -> List<Text> {
  found = Transcript.read(typed).problems.filter(problem => problem.flaw is :unanswered)
  found.map(problem => Text(typed.lines()[problem.line - 1][problem.start..].cut(']').0))
}

// The text can't say which partner was forgotten. README.md gives this limit.
test "a forgotten partner shifts plain pairs to the end of its passage, but not numbered ones" {
  shifted = "A: I [never] said that\nB: you did [so]\nA: [no] I was at [home]\nB: [sure]"
  expect unanswered(shifted) == ["[home"]
  expect unanswered("{shifted} and [then]").is_empty()

  numbered =
    "A: I [#1 never] said that\nB: you did [#2 so]\nA: [#2 no] I was at [#3 home]\nB: [#3 sure]"
  expect unanswered(numbered) == ["[#1 never"]
}

test "a pause ends a passage, but a blank line or a bare name doesn't" {
  expect unanswered("A: [a]\n(0.5)\nB: [b]") == ["[a", "[b"]
  expect unanswered("A: [a]\n\nC:\nB: [b]").is_empty()
}

test "a line that has only a no-break space is blank" {
  expect Transcript.read("A: [a]\n\u{a0}\nB: [b]").problems.is_empty()
}

fn interrupted(between: Str, mark: Str = "[") -> Text {
  "Dee: so I'm {mark}walkin' home]\n{between}\nAl: {mark}no car]"
}

test "a line of notes doesn't part two partners" {
  transcript = Transcript.read(interrupted("((a door slams))", mark: each("[", "[#1 ")))
  expect transcript.overlap_count() == 1 and transcript.problems.is_empty()

  systems = score_of(transcript, each(20, 60, 240))
  spots = Map.of(read_off(systems), word => (word.0, (word.1, word.2)))
  expect spots.has("no") and spots.get("no") == spots.get("walkin'")
  rows = systems.flat_map(system => system.rows)
  expect rows.filter(row => row.line == 2).map(row => Text(row.text().trim())).join(" ")
    == "((a door slams))"
}

test "a pause, a named speaker's note or a note in an overlap still does" {
  expect unanswered(interrupted(each("(0.5)", "((a door)) (0.5)", "Jo: ((coughs))")))
    == ["[walkin' home", "[no car"]
  expect unanswered(interrupted("[((a door slams))]")) == ["[no car"]
}

test "a line of notes that isn't inside a passage is set by itself" {
  typed = "((a))\nA: so [b]\nB: [c]\n((d))\n((e))\nA: [f]\nB: [g]\n((h))"
  expect score_of(Transcript.read(typed), 60).map(system => system.rows.map(row => row.line))
    == [[1], [2, 3], [4], [5], [6, 7], [8]]
}

// Whether all of a line's rows come after one of the line above, and before one of the line below.
fn is_between(systems: [System], above: Int, line: Int, below: Int) -> Bool {
  lines = systems.flat_map(system => system.rows.map(row => row.line))
  first = lines.find(line) else return false
  last = lines.find_last_where(other => other == line) else return false
  lines[..first].has(above) and lines[last..].has(below)
}

fn rows(typed: Str, page: Columns) -> List<Text> {
  systems = score_of(Transcript.read(typed), page)
  systems.flat_map(system => system.rows.map(row => "{row.line}|{row.text()}"))
}

test "a note inside a passage is set ahead of the line below it, with nothing above or below it" {
  expect rows(interrupted("((a door slams))"), 60) == [
    "1|so I'm                  [walkin' home]",
    "2|       ((a door slams))",
    "3|                        [no car]",
  ]
  expect rows(interrupted("((a door slams))"), 20)
    == ["1|so I'm", "2|((a door slams))", "1|[walkin' home]", "3|[no car]"]
}

test "a note that has no room between two partners goes just above them" {
  expect rows("A: [so]\n((a door slams))\nB: [oh]", 21)
    == ["1|                 [so]", "2|((a door slams))", "3|                 [oh]"]
  expect rows("A: [so]\n((a door slams))\nB: [oh]", 20)
    == ["2|((a door slams))", "1|[so]", "3|[oh]"]
}

// What's said before an overlap, in it and after it.
data Turn { before: Words?, during: Words, after: Words? }

fn Turn.typed(self, voice: Voice, edit said: List<Text>) -> Text {
  var line = "{voice.name}:"
  if @before is some(words) { line.add(" {make_words(voice, words, edit said)}") }
  line.add(" [{make_words(voice, @during, edit said)}]")
  if @after is some(words) { line.add(" {make_words(voice, words, edit said)}") }
  line
}

type Notes = List<Words> where 1 <= it.size <= 3

test "a note keeps its words, and its row stays between its neighbors" (
  upper: Turn,
  notes: Notes,
  lower: Turn,
  page: Columns,
) {
  var said = List<Text>()
  note_lines = notes.map(words => "(({make_words(:cy, words, edit said)}))")
  typed = [upper.typed(:ann, edit said)].list() + note_lines + [lower.typed(:bo, edit said)]
  systems = score_of(Transcript.read(typed.join("\n")), page)

  // If the overlap is all that the notes could be beside, they need room for its first word too.
  is_tight = upper.before is none and lower.after is none
  has_room = note_lines.sum(note => note.size + 1) + max(15, page / 2) <= page
  for at, note in note_lines {
    own = systems.flat_map(system => system.rows.filter(row => row.line == at + 2))
    expect own.map(row => Text(row.text().trim())).join(" ") == note
    expect own.size == 1 or note.size > page
    expect is_between(systems, 1, at + 2, typed.size) or (is_tight and not has_room)
  }
}

test "every note of a long passage stays between its neighbors, at every width" {
  exchange = "B: [oh] and [we]\n((a door slams shut))\nA: [oh] and so [we]\n((hm))\n"
  transcript = Transcript.read("A: and [so]\n((hm))\n{exchange.repeat(5)}B: [oh]")
  expect transcript.problems.is_empty()
  for page in 20..=240 {
    systems = score_of(transcript, page)
    for line in 2..=22 by 2 { expect is_between(systems, line - 1, line, line + 1) }
  }
}

table Saying | typed: Str {
  alone      | " and so on and on"
  plain      | " [oh really now]"
  first      | " [#1 a]"
  second     | " [#2 b]"
}

type Sayings = List<Saying> where 1 <= it.size <= 4
type Talk = List<(Voice, Sayings)> where it.size <= 6

test "a note is between its neighbors if the lines above begin before the lower one ends" (
  talk: Talk,
) {
  lines = talk.map(((voice, sayings)) => "{voice.name}:{sayings.map(it => it.typed).join("")}")
  transcript = Transcript.read(lines.join("\n((a door slams))\n"))
  is_crossed = transcript.problems.any(problem => problem.flaw is :crossed)
  bars = transcript.passages.flat_map(passage => passage.bars)
  heard = bars.map(bar => bar.cues.map(cue => cue.phrase.line))
  systems = score_of(transcript, each(20, 45))
  var begins = 0
  for line in 2..talk.size * 2 by 2 {
    begins = max(begins, heard.find_where(it => it.has(line - 1)) else panic("each line is heard"))
    ends = heard.find_last_where(it => it.has(line + 1)) else panic("each line is heard")
    expect is_between(systems, line - 1, line, line + 1) or ends <= begins or is_crossed
  }
}

// Line 5 is over before line 1 begins, so once they wrap, the notes can't both be between
// neighbors.
test "notes keep their order when the lines round them are heard in another" {
  typed = "A: [oh really now]\n((a door slams))\nC: [#1 a] [so]\n((a bus pulls in))\nB: [#1 b]"
  expect rows(typed, 60).map(row => Text(row[..1])) == ["1", "2", "3", "4", "5"]
  expect rows(typed, 20).map(row => Text(row[..1])) == ["3", "5", "2", "4", "1", "3"]
}
