// Makes up conversations, and then reads the drawn rows as a person would. Lines of notes are in
// score_notes.tests.

pub type Voice = ann | bo | cy
pub type Length = Int where 0 <= it <= 9
pub type Words = List<Length> where 1 <= it.size <= 6

// Every word is different, and begins with its speaker's initial.
pub fn make_words(voice: Voice, lengths: [Length], edit said: List<Text>) -> Text {
  first = said.size
  for length in lengths {
    said.push("{voice.name[..1]}{said.size}{"x".repeat(length)}")
  }

  said[first..].join(" ")
}

// The system and column of each word, in the order that a reader comes to them.
pub fn read_off(systems: [System]) -> List<(Text, Int, Int)> {
  var found = List<(Text, Int, Int)>()
  for number, system in systems {
    for row in system.rows {
      var column = 0
      for word in row.text().split(' ') {
        bare = word.trim_chars(ascii_set("[]"))
        if not bare.is_empty() { found.push((bare, number, column)) }
        column += word.size + 1
      }
    }
  }

  found
}

type Chunk = alone(Words) | plain(Words) | first(Words) | second(Words) | unclosed(Words)

test "however marks are scattered, no word is lost or moved, and no mark is ignored" (
  turns: List<(Voice, List<Chunk>)>,
  page: Columns,
) {
  var source = "", said = List<Text>(), marks = 0
  for (voice, chunks) in turns {
    source.add("{voice.name}:")
    for chunk in chunks {
      source.add(match chunk {
        :alone(words) => " {make_words(voice, words, edit said)}"
        :plain(words) => " [{make_words(voice, words, edit said)}]"
        :first(words) => " [#1 {make_words(voice, words, edit said)}]"
        :second(words) => " [#2 {make_words(voice, words, edit said)}]"
        :unclosed(words) => " [{make_words(voice, words, edit said)}"
      })

      marks += Int(chunk is not :alone(_))
    }

    source.add("\n")
  }

  transcript = Transcript.read(source)
  systems = score_of(transcript, page)
  words = read_off(systems)
  for initial in ["a", "b", "c"] {
    own = words.filter(word => word.0.starts_with(initial))
    expect own.map(word => word.0) == said.filter(word => word.starts_with(initial))
    expect own.is_sorted_by(word => (word.1, word.2))
  }

  rows = systems.flat_map(system => system.rows)
  expect rows.all(row => row.text().size <= page)
  aligned = systems.sum(system => system.rows.sum(row => brackets_in_line(row.text(), system)))
  expect aligned + transcript.problems.count(found => found.flaw is :unanswered | :crossed) == marks
}

// How many of a row's opening brackets have another one above or below them.
fn brackets_in_line(text: Str, system: System) -> Int {
  var count = 0
  for column, byte in text.bytes {
    if byte == '[' and system.rows.count(row => row.text().get(column) == '[') > 1 { count += 1 }
  }

  count
}

// What Ann and Bo say before an overlap, what each says in it, and what Cy adds to it.
data Clash { ann_before: Words?, bo_before: Words?, ann: Words, bo: Words, cy: Words? }

test "overlaps that really happened are all lined up" (clashes: List<Clash>, page: Columns) {
  var said = List<Text>(), overlaps = List<List<Text>>(), lines: List<Text> = ["A:", "B:", "C:"]
  for number, clash in clashes {
    var first_words = List<Text>()
    parts: List<(Words?, Words?)> = [
      (clash.ann_before, some(clash.ann)),
      (clash.bo_before, some(clash.bo)),
      (none, clash.cy),
    ]
    for at, (before, during) in parts {
      voice = Voice.all[at]
      if before is some(words) { lines[at].add(" {make_words(voice, words, edit said)}") }
      words = during else continue
      lines[at].add(" [#{number} {make_words(voice, words, edit said)}]")
      first_words.push(said[said.size - words.size])
    }

    overlaps.push(first_words)
  }

  transcript = Transcript.read(lines.join("\n"))
  expect transcript.problems.is_empty() and transcript.overlap_count() == clashes.size

  spots = Map.of(read_off(score_of(transcript, page)), word => (word.0, (word.1, word.2)))
  for first_words in overlaps {
    expect first_words.all(word => spots.has(word) and spots.get(word) == spots.get(first_words[0]))
  }
}

const scraps = ["A:", "B:", "\n", " ", "[", "[#1", "]", "((", "))", "(.)", `{R=0}`, "\{", "é", "語"]

test "no jumble of marks stops the page from being drawn" (picks: List<u8>, page: Columns) {
  source = picks.map(pick => Text(scraps[Int(pick) % scraps.size])).join("")
  rows = score_of(Transcript.read(source), page).flat_map(system => system.rows)
  expect rows.sum(row => row.text().count("é")) == source.count("é") - in_names(source)
}

fn in_names(source: Str) -> Int {
  Transcript.read(source).lines.sum(line => line.speaker.count("é"))
}
