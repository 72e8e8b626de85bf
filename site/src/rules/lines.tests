import ./problems { Flaw }

fn phrases(typed: Str) -> List<(Mark, Text)> {
  Line.read(1, typed).phrases().map(phrase => {
    (phrase.mark, phrase.pieces.map(piece => piece.text).join(""))
  })
}

fn flaws(typed: Str) -> List<(Flaw, Text)> {
  Line.read(1, typed).problems().map(found => (found.flaw, typed[found.start..found.end]))
}

test "a line is cut at its brackets" {
  expect phrases("Dee: so [we] went [#2 home][now]") == [
    (:solo, "so"), (:plain, "[we]"), (:solo, "went"), (:numbered(2), "[home]"), (:plain, "[now]"),
  ]
}

test "punctuation stays with an overlap, and the rest of a word doesn't" {
  expect phrases("Dee: [no]. [wal]king") == [(:plain, "[no]."), (:plain, "[wal]"), (:solo, "king")]
}

test "an overlap that isn't closed runs to the next one, and is flagged" {
  expect phrases("Dee: [#1 a b [c] [d") == [(:numbered(1), "[ab"), (:plain, "[c]"), (:plain, "[d")]
  expect flaws("Dee: [#1 a b [c] [d") == [(:unclosed_overlap, "[#1 "), (:unclosed_overlap, "[")]
}

test "every other stray mark is flagged" {
  expect flaws("Dee: a] [b]]") == [(:unopened_overlap, "]"), (:unopened_overlap, "]")]
  expect flaws("Dee: a)) ((b") == [(:unopened_note, "))"), (:unclosed_note, "((")]
  expect flaws(`Dee: a{R} b}`) == [(:broken_tag, `{R}`), (:broken_tag, "}")]
  expect flaws(`Dee: [((a] b)) c{R=0}`).is_empty()
}

test "speech needs a speaker, but a pause or a note doesn't" {
  expect flaws("(0.5) Dee hello") == [(:no_speaker, "Dee")]
  expect flaws("(0.5) [((a bus passes))]").is_empty()
  expect flaws("").is_empty()
}

test "a drawn-out word or a time isn't taken for a name" {
  expect flaws("no:: I was walking") == [(:no_speaker, "no::")]
  expect flaws("at 5:30 I was walking") == [(:no_speaker, "at")]
}

table Word  | typed: Str {
  plain     | "so"
  drawn_out | "no::"
  stretched | "we:::ll"
  time      | "5:30"
  stamp     | "00:12:45"
}

type Words = List<Word> where 1 <= it.size <= 4

test "a line goes to whoever it names, or is flagged, and keeps all of its words" (words: Words) {
  speech = words.map(word => word.typed).join(" ")
  (label, name) = each(("", ""), ("Dee: ", "Dee"), ("Dee:", "Dee"), ("S1: ", "S1"), ("2:\t", "2"))
  line = Line.read(1, "{label}{speech}")
  expect line.speaker == name and line.pieces.map(piece => piece.text).join(" ") == speech
  expect line.problems().count(found => found.flaw is :no_speaker) == Int(name.is_empty())
}

test "a note can end in a parenthesis, but can't be closed twice" {
  expect flaws("((Dee laughs (softly)))").is_empty()
  expect flaws("((Dee laughs))))") == [(:unopened_note, "))")]
}

table InNote | typed: Str {
  word       | "so"
  bracketed  | "(softly)"
  pause      | "(0.5)"
  empty      | "()"
}

test "all that's between a note's marks is in the note" (parts: List<InNote>) {
  line = Line.read(1, "(({parts.map(it => it.typed).join(" ")}))")
  expect line.pieces.all(piece => piece.style is :note | :pause(_)) and line.problems().is_empty()
}
