// Where one word ends and the next begins decides which word a tag is on, how its example is listed
// and what the editor's buttons change. These try each way of parting words on all three.
import ./context { context_of }
import ./edits { Command, edit_for }
import ./exports { aligned_text }
import ./score { score_of }
import ./tally { examples_in }
import ./tokens { Tag }
import ./transcript { Transcript }
import ./wrap { Columns }

table Parting     | typed: Str {
  space           | " "
  pause           | "(0.5)"
  short_pause     | "(.)"
  note            | "((hm))"
  overlaps        | "]["
  numbered        | "][#2 "
  space_then_open | " ["
  open_then_space | "[ "
  close           | "], "
  em_dash         | "—"
  en_dash         | "–"
  two_hyphens     | "--"
  ellipsis        | "…"
  three_dots      | "..."
}

const dash_partings: List<Parting> = [:em_dash, :en_dash, :two_hyphens, :ellipsis, :three_dots]

// Each example's word and tag.
fn listed(line: Str) -> List<Text> {
  transcript = Transcript.read(line)
  examples_in(transcript.lines).map(example => {
    "{context_of(example, transcript).word}{example.tag.typed()}"
  })
}

fn three(words: [Text], first: Parting, second: Parting) -> Text {
  "A: {words[0]}{first.typed}{words[1]}{second.typed}{words[2]}"
}

test "an example is listed under its own word, whatever parts that from the next" {
  words: List<Text> = [`car{R=r}`, `fa[r{R=ah}`, `jar{R=r?}`]
  expect listed(three(words, each(Parting.all), each(Parting.all))) == words
}

test "a tag that's parted from the word before it is on no word" {
  parting =
    each(Parting.all.filter(parting => parting is not :note and not dash_partings.has(parting)))
  expect listed("A: she{parting.typed}\{BE=zero} nice") == [`∅{BE=zero}`]
}

test "a tag that's straight after a dash is on the word before it" {
  dash = each(dash_partings).typed
  expect listed("A: so{dash}car{dash}\{R=r}her{dash}\{R=ah} far") == [`car{R=r}`, `her{R=ah}`]
}

test "a dash gives a line no new place to wrap" (lengths: List<u8>, page: Columns) {
  dash = each(dash_partings).typed
  letters = "x".repeat(dash.char_count())
  line =
    lengths.map(it => "a".repeat(1 + Int(it) % 12) + if it % 3 == 0 { " " } else { dash }).join("")
  aligned = [line, line.replace(dash, letters)].map(typed => {
    transcript = Transcript.read("A: {typed}")
    aligned_text(score_of(transcript, page), transcript)
  })

  expect aligned[0]
      .replace("—", "x")
      .replace("–", "x")
      .replace("…", "x")
      .replace("-", "x")
      .replace(".", "x")
    == aligned[1]
}

test "a button changes the tag of the word that the caret is in, and no other" {
  (first, second) = (each(Parting.all), each(Parting.all))
  choose = Command.tag(Tag { variable: "R", variant: "0" })
  for (before, command, after) in [
    ("far", copy choose, `far{R=0}`),
    (`far{R=r}`, copy choose, `far{R=0}`),
    (`far{R=r}`, Command.toggle_doubt, `far{R=r?}`),
  ] {
    line = three([`car{R=r}`, before, `jar{R=r}`], first, second)
    caret = line.cut('f').0.size + 1
    change = edit_for(command, line, Span { from: caret, to: caret }) else panic("it has a word")
    edited = "{line[..change.replaced.from]}{change.text}{line[change.replaced.to..]}"
    expect edited == three([`car{R=r}`, after, `jar{R=r}`], first, second)
  }
}

// A word's parts, which hyphens join. The longest ends just where a piece has to be cut.
table Stem   | parts: List<Text> {
  plain      | ["car"]
  clipped    | ["walkin'"]
  accented   | ["e\u{301}ðə"]
  long       | ["antidisestablishmen"]
  hyphenated | ["forty", "four"]
}

type Variant = r | ah
type Tags = List<Variant> where it.size <= 2

// Each of its parts has these tags.
data Spoken { stem: Stem, tags: Tags, parting: Parting }
type Talk = List<Spoken> where it.size <= 4

// One part of a word in a line, with the bytes of its letters, and where each of its tags ends.
data Part { word: Int, letters: Span, tag_ends: List<Int> }

// What a line should be, worked out from how it was put together. `examples` is by part.
data Typed { line: Text = "A: ", parts: List<Part> = [], examples: List<List<Text>> = [] }

fn type_out(talk: Talk) -> Typed {
  var typed = Typed {}
  for word, spoken in talk {
    for at, letters in spoken.stem.parts {
      if at > 0 { typed.line.add("-") }
      var part = Part {
        word,
        letters: Span { from: typed.line.size, to: typed.line.size + letters.size },
        tag_ends: [],
      }

      typed.line.add(letters)
      for variant in spoken.tags {
        typed.line.add("\{R={variant.name}}")
        part.tag_ends.push(typed.line.size)
      }

      typed.parts.push(part)
      typed.examples.push(spoken.tags.map(it => "{spoken.stem.parts.join("-")}\{R={it.name}}"))
    }

    typed.line.add(spoken.parting.typed)
  }

  typed
}

fn edited(command: Command, line: Str, selection: Span) -> Text {
  change = edit_for(command, line, selection) else return line
  "{line[..change.replaced.from]}{change.text}{line[change.replaced.to..]}"
}

// Each way to choose a part, and which of its tags that points to.
fn ways_to_choose(part: Part, line: Str) -> List<(Span, Int)> {
  (from, to) = (part.letters.from, part.letters.to)
  var ways: List<(Span, Int)> = [
    (part.letters, 0),
    (cursor(from), 0),
    (cursor(from + 1), 0),
    (cursor(to), 0),
  ]
  if line[from - 1] is ' ' | '-' { ways.push((Span { from: from - 1, to }, 0)) }
  for at, end in part.tag_ends { ways.extend([(cursor(end - 2), at), (cursor(end), at)]) }
  ways
}

test "however a word is chosen, the Tag menu changes one of its examples and no other" (
  talk: Talk,
) {
  typed = type_out(talk)
  expect listed(typed.line) == typed.examples.flat_map(it => it)
  for at, part in typed.parts {
    word = talk[part.word].stem.parts.join("-")
    for (selection, tag) in ways_to_choose(part, typed.line) {
      var chosen = copy typed.examples, doubted = copy typed.examples
      if part.tag_ends.is_empty() {
        chosen[at].push("{word}\{R=0}")
      } else {
        chosen[at][tag] = "{word}\{R=0}"
        doubted[at][tag] = doubted[at][tag].replace("}", "?}")
      }

      choose = Command.tag(Tag { variable: "R", variant: "0" })
      expect listed(edited(choose, typed.line, selection)) == chosen.flat_map(it => it)
      expect listed(edited(:toggle_doubt, typed.line, selection)) == doubted.flat_map(it => it)
    }
  }
}

test "tagging a later part never replaces an earlier part's tag" {
  hyphen = each("-", "\u{2010}", "\u{2011}")
  before = each("A: forty\{R=r}{hyphen}", "A: forty{hyphen}\{R=r}", "A: [forty\{R=r}]{hyphen}[")
  (from, to) = each((0, 4), (1, 1), (4, 4))
  selection = Span { from: before.size + from, to: before.size + to }
  choose = Command.tag(Tag { variable: "R", variant: "0" })
  expect edited(choose, "{before}four", selection) == "{before}four\{R=0}"
}

// What may be typed between a word's last letter and its tag. A tag after it is still that word's.
table Gap    | typed: Str {
  nothing    | ""
  apostrophe | "'"
  comma      | ","
  bracket    | "]"
  dash       | "—"
  dots       | "..."
}

test "a mark that's added between a word and its tags goes after them" {
  (first, second) = (each(Gap.all).typed, each(Gap.all).typed)
  command = each(Command.pause, Command.note, Command.overlap)
  tagged = "A: my car{first}\{R=r}{second}\{V=a}"
  line = "{tagged} home"
  for at in "A: my car".size..tagged.size {
    if not line.is_boundary(at) { continue }
    for (selection, meant) in [
      (cursor(at), cursor(tagged.size)),
      (Span { from: 6, to: at }, Span { from: 6, to: tagged.size }),
      (Span { from: at, to: line.size }, Span { from: tagged.size, to: line.size }),
    ] {
      expect edited(command, line, selection) == edited(command, line, meant)
    }
  }
}

test "no mark changes an example's word, unless it's put among that word's letters" (talk: Talk) {
  typed = type_out(talk.filter(spoken => spoken.stem is not :hyphenated))
  line = "{typed.line} \{R=r}\{R=ah}"
  ends = typed.parts.flat_map(part => [part.letters.from, part.letters.to] + part.tag_ends)
    + [typed.line.size + 1, line.size - 6, line.size]
  for command in [Command.pause, :note, :overlap] {
    for from in ends {
      for to in ends.filter(end => end >= from).first_items(4) {
        after = edited(command, line, Span { from, to }).replace("(())", "((laughs))")
        expect listed(after).map(it => it.replace("[", "").replace("]", "")) == listed(line)
      }
    }
  }
}
