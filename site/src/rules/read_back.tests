// Makes up untidy conversations, with every kind of mark and word in any order, and reads the
// exported transcript back as a person would.
import ./context { context_of }
import ./excerpt { Excerpt, Refusal }
import ./exports { aligned_text, excerpt_text }
import ./score { score_of }
import ./systems { System }
import ./tally { examples_in }
import ./transcript { Transcript }
import ./wrap { Columns }

table Voice | typed: Str | person: Int {
  zoe       | "Zoë"      | 0
  loud_zoe  | "ZOË"      | 0
  tokyo     | "東京"     | 1
  tabbed    | "2\tCy"    | 2
}

// A long string of `jamo` is drawn as one character, which can be wider than the page.
table Letter | typed: Str {
  plain      | "x"
  phonetic   | "ð"
  accented   | "e\u{301}"
  wide       | "語"
  emoji      | "😀"
  jamo       | "\u{1100}"
}

// What's typed, and what the transcript shows for it.
table Sign   | typed: Str | shown: Str {
  open       | "["        | "["
  open_first | "[#1 "     | "["
  close      | "]"        | "]"
  pause      | "(0.5)"    | "(0.5)"
  note_start | "(("       | "(("
  note_end   | "))"       | "))"
  comma      | ","        | ","
  accent     | "\u{303}"  | "\u{303}"
  broken_tag | "\{R\tah}" | "\{R ah}"
}

table Gap  | typed: Str {
  space    | " "
  touching | ""
  wide     | " \t "
}

type Length = Int where 0 <= it <= 30
type Item = word(Letter, Length) | sign(Sign) | overlap(Letter, Length) | tag(is_uncertain: Bool)
type Items = List<(Item, Gap)> where it.size <= 12
type Turn = spoken(Voice, Items) | unnamed(Items) | blank
type Turns = List<Turn> where it.size <= 8

// `before` is all that its line shows ahead of it, if it comes straight after a word.
data TypedTag { start: Int, is_uncertain: Bool, before: Text? }

// A line as it was typed, and what should come of it.
data Typed {
  person: Int? = none,
  text: Text = "",
  shown: Text = "",
  brackets: List<Int> = [],
  tags: List<TypedTag> = [],
}

fn Typed.add(edit self, typed: Str, shown: Str) {
  if shown == "[" { @brackets.push(@text.size) }
  @text.add(typed)
  @shown.add(shown)
}

// A word ends in its offset, so that no two on a line are the same.
fn Typed.add_word(edit self, letter: Letter, length: Length) {
  word = "{letter.typed.repeat(length)}{@text.size}"
  @add(word, word)
}

fn Typed.add_items(edit self, items: Items) {
  for (item, gap) in items {
    match item {
      :word(letter, length) => @add_word(letter, length)
      :sign(sign) => @add(sign.typed, sign.shown)
      :overlap(letter, length) => {
        @add("[", "[")
        @add_word(letter, length)
        @add("]", "]")
      }
      :tag(is_uncertain) => {
        follows_word = @text.bytes.last() is some('0'..='9')
        before: Text? = if follows_word { unspaced(@shown) } else { none }
        @tags.push(TypedTag { start: @text.size, is_uncertain, before })
        @add(if is_uncertain { `{R=ah?}` } else { `{R=ah}` }, if follows_word { "" } else { "∅" })
      }
    }

    @add(gap.typed, if gap is :touching or @shown.ends_with("[") { "" } else { " " })
  }
}

fn type_out(turn: Turn) -> Typed {
  var line = Typed {}
  match turn {
    :spoken(voice, items) => {
      line = Typed { person: voice.person, text: "{voice.typed}: " }
      line.add_items(items)
    }
    :unnamed(items) => line.add_items(items)
    :blank => {}
  }

  line
}

fn unspaced(text: Str) -> Text { text.replace(" ", "").replace("∅", "") }

// A tab could take any number of columns, so it's given too many.
table columns_of(c: Char) -> Int {
  '\u{301}' or '\u{303}'                     => 0
  '語' or '東' or '京' or '😀' or '\u{1100}' => 2
  '\t'                                       => 999
  else                                       => 1
}

fn width_of(text: Str) -> Int { text.chars.list().sum(c => columns_of(c)) }

// One row of the export. `margin` is the width of its number and name.
data Printed { system: Int, line: Int, margin: Int, text: Text }

fn read_off(systems: [System], transcript: Transcript) -> List<Printed> {
  file = aligned_text(systems, transcript)
  (rows, flags) = file.cut_text("\nThings to fix:\n")
  listed = transcript.problems.map(problem => "Line {problem.line}: {problem.flaw.title}.\n")
  expect (flags is none) == listed.is_empty() and (flags else "") == listed.join("")

  exported = rows.lines().filter(text => not text.is_empty())
  var found = List<Printed>()
  for number, system in systems {
    for row in system.rows {
      text = row.text()
      margin = exported[found.size].strip_suffix(text) else panic("a row is exported whole")
      expect margin.words().list()[0] == "{row.line}"
      found.push(Printed { system: number, line: row.line, margin: width_of(margin), text })
    }
  }

  expect found.size == exported.size
  found
}

// The system and column of each character that's wanted.
fn spots(rows: [Printed], is_wanted: fn(Char) -> Bool) -> List<(Int, Int)> {
  var found = List<(Int, Int)>()
  for row in rows {
    var column = row.margin
    for c in row.text.chars {
      if is_wanted(c) { found.push((row.system, column)) }
      column += columns_of(c)
    }
  }

  found
}

fn rows_of(index: Int, rows: [Printed]) -> List<Printed> {
  rows.filter(row => row.line == index + 1)
}

const brackets = ascii_set("[]\{}")

// Only a bracket or the page's edge may part a word, and the edge only if the word is very long.
fn keeps_words(lines: [Typed], rows: [Printed]) {
  for index, line in lines {
    drawn = rows_of(index, rows).map(row => row.text).join(" ")
    expect unspaced(drawn) == unspaced(line.shown)

    words = drawn.replace("∅", "").replace("[", " ").words().list().map(word => Text(word))
    for word in line.shown.words() {
      is_short = width_of(word) + word.count("\u{303}") <= 20
      if is_short and word.bytes.find_in(brackets) is none and not unspaced(word).is_empty() {
        expect words.has(unspaced(word))
      }
    }
  }
}

fn keeps_order(lines: [Typed], rows: [Printed]) {
  for person in Set.of(lines.map(line => line.person)) {
    own = rows.filter(row => lines[row.line - 1].person == person).sorted_by(row => row.line)
    found = spots(own, c => c != ' ' and columns_of(c) > 0)
    expect found.is_sorted() and Set.of(found).size == found.size
  }
}

// Each bracket is either flagged or level with another, and never both.
fn lines_up_brackets(lines: [Typed], rows: [Printed], transcript: Transcript) {
  everyones = spots(rows, c => c == '[')
  flags = transcript.problems.filter(problem => problem.flaw is :unanswered | :crossed)
  for index, line in lines {
    for at, spot in spots(rows_of(index, rows), c => c == '[') {
      flagged = flags.count(flag => flag.line == index + 1 and flag.start == line.brackets[at])
      expect flagged == Int(everyones.count(other => other == spot) == 1)
    }
  }
}

// Each tag is one example, and is drawn once, on the word that it follows.
fn shows_tags(lines: [Typed], systems: [System], transcript: Transcript) {
  examples = examples_in(transcript.lines)
  for index, line in lines {
    own = examples.filter(example => example.line == index + 1)
    expect own.map(example => (Int(example.start), example.tag.is_uncertain))
      == line.tags.map(tag => (tag.start, tag.is_uncertain))

    runs = systems.flat_map(system => system.rows.flat_map(row => row.runs))
    var shown = "", seen = 0
    for piece in runs.filter(run => run.line == index + 1).flat_map(run => run.pieces) {
      shown.add(unspaced(piece.text))
      for tag in piece.tags {
        expect tag.start == line.tags[seen].start
        expect line.tags[seen].before is none or line.tags[seen].before == shown
        expect context_of(own[seen], transcript).word.contains(piece.text.trim())
        seen += 1
      }
    }

    expect seen == line.tags.size
  }
}

fn reads_back(turns: [Turn], page: Columns) {
  lines = turns.map(type_out)
  transcript = Transcript.read(lines.map(line => line.text).join("\n"))
  systems = score_of(transcript, page)
  rows = read_off(systems, transcript)
  expect rows.all(row => width_of(row.text) <= page and row.margin == rows[0].margin)
  keeps_words(lines, rows)
  keeps_order(lines, rows)
  lines_up_brackets(lines, rows, transcript)
  shows_tags(lines, systems, transcript)
}

test "an untidy conversation reads back as it was typed" (turns: Turns, page: Columns) {
  set_time_limit(120s)
  reads_back(turns, page)
}

test "brackets line up after every kind of word and mark" {
  set_time_limit(120s)
  words = Letter.all.flat_map(letter => [9, 30].map(length => Item.word(letter, length)))
  for item in words + Sign.all.map(sign => Item.sign(sign)) + [Item.tag(false)] {
    for gap in Gap.all {
      first: Items = [(:word(:plain, 1), gap), (:tag(false), :touching), (item, gap)]
      overlap: Items = [(:overlap(:plain, 1), :space)]
      for page in [20, 21, 60] {
        reads_back([:spoken(:tabbed, first + overlap), :blank, :spoken(:tokyo, overlap)], page)
      }
    }
  }
}

// The name that a line goes by, with its colon. That's as its speaker was first typed.
fn heading_of(turn: Turn, turns: [Turn]) -> Text {
  :spoken(own, _) = turn else return ""
  for other in turns {
    if other is :spoken(voice, _) and voice.person == own.person {
      return "{voice.typed.replace("\t", " ")}:"
    }
  }

  panic("a turn is among the turns")
}

// What someone would make of these rows of the whole transcript, by trimming their margins.
fn trimmed_by_hand(rows: [Printed], turns: [Turn]) -> List<Text> {
  digits = rows.map(row => "{row.line}".size).max() else 0
  widest = rows.map(row => width_of(heading_of(turns[row.line - 1], turns))).max() else 0
  rows.map(row => {
    name = heading_of(turns[row.line - 1], turns)
    "{"{row.line}".pad_start(digits)}  {name}{" ".repeat(widest - width_of(name))} {row.text}"
  })
}

// A line's own flags, and one for each bracket that's only level with rows that were left out.
fn flags_by_hand(
  index: Int,
  line: Typed,
  whole: [Printed],
  quoted: [Printed],
  transcript: Transcript,
) -> List<Text> {
  var flags = transcript.problems
    .filter(problem => problem.line == index + 1)
    .map(problem => (Int(problem.start), Text(problem.flaw.title)))
  for at, spot in spots(rows_of(index, quoted), c => c == '[') {
    if spots(whole, c => c == '[').count(other => other == spot) > 1
        and spots(quoted, c => c == '[').count(other => other == spot) == 1 {
      flags.push((line.brackets[at], "This overlap's partner is outside the excerpt"))
    }
  }

  flags.sorted_by(flag => flag.0).map(flag => "Line {index + 1}: {flag.1}.\n")
}

// Rows of one system are together, and rows that overlap anyone have a blank line on each side.
fn parts_systems(text: Str, whole: [Printed], quoted: [Printed]) {
  blocks = text.split_text("\n\n").list().map(block => block.lines())
  expect blocks.all(block => block.size > 0 and block.all(row => not row.is_blank()))
  var from = 0
  for block in blocks {
    rows = quoted[from..from + block.size]
    from += block.size
    expect quoted.get(from)?.system != rows[0].system
    if rows.all(row => row.system == rows[0].system) { continue }
    for spot in spots(rows, c => c == '[') {
      expect spots(whole, c => c == '[').count(other => other == spot) == 1
    }

    expect Set.of(rows.map(row => row.system)).size == rows.size
  }
}

// Tries every stretch of the conversation.
fn excerpts_read_back(turns: [Turn], page: Columns) {
  lines = turns.map(type_out)
  transcript = Transcript.read(lines.map(line => line.text).join("\n"))
  whole = read_off(score_of(transcript, page), transcript)
  for last in 1..=lines.size {
    for first in 1..=last {
      if lines[first - 1..last].all(line => line.shown.is_blank() and line.tags.is_empty()) {
        expect Excerpt.of(transcript, "{first}", "{last}", page) fails Refusal.nothing_to_show
        continue
      }

      file = excerpt_text(Excerpt.of(transcript, "{first}", "{last}", page))
      (text, flags) = file.cut_text("\nThings to fix:\n")
      quoted = whole.filter(row => first <= row.line <= last)
      expect text.lines().filter(row => not row.is_empty()).map(row => Text(row))
        == trimmed_by_hand(quoted, turns)
      parts_systems(text, whole, quoted)

      var listed = ""
      for index in first - 1..last {
        expect unspaced(rows_of(index, quoted).map(row => row.text).join(""))
          == unspaced(lines[index].shown)
        listed.add(flags_by_hand(index, lines[index], whole, quoted, transcript).join(""))
      }

      expect (flags is none) == listed.is_empty() and (flags else "") == listed
    }
  }
}

test "any excerpt is the transcript, cut down by hand" (turns: Turns, page: Columns) {
  set_time_limit(120s)
  excerpts_read_back(turns, page)
}

test "so is any excerpt of a long passage that wraps" {
  items: Items = [
    (:overlap(:plain, 12), :space), (:word(:wide, 3), :space), (:overlap(:plain, 1), :space),
  ]
  opener: Turn = :spoken(:loud_zoe, [(:overlap(:plain, 25), :space)])
  turns: List<Turn> = [
    :spoken(:tokyo, items),
    :blank,
    :spoken(:zoe, items),
    :spoken(:tabbed, items),
  ]
  excerpts_read_back([opener] + turns + turns + [opener, opener], each(20, 33, 60))
}
