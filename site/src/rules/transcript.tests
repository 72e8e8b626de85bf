import ./problems { Flaw }

test "a speaker is the same person however their name is capitalized" {
  transcript = Transcript.read("Zoë: [a]\nZOË: [b]\n\n(0.5)\nAl: c")
  expect transcript.speakers == ["Zoë", "Al"]
  expect transcript.lines.map(line => line.speaker) == ["Zoë", "Zoë", "", "", "Al"]
  expect transcript.overlap_count() == 0
}

test "problems are listed in the order that they were typed" {
  found = Transcript.read("A: [a] b))\n\nB: c]").problems
  expect found.map(problem => (problem.line, problem.flaw))
    == [(1, Flaw.unanswered), (1, Flaw.unopened_note), (3, Flaw.unopened_overlap)]
}

fn unanswered(typed: Str) -> List<Text> {
  found = Transcript.read(typed).problems.filter(problem => problem.flaw is :unanswered)
  found.map(problem => Text(typed.lines()[problem.line - 1][problem.start..].cut(']').0))
}

// The text can't say which partner was forgotten. README.md gives this limit.
test "a forgotten partner shifts plain pairs to the end of its passage, but not numbered ones" {
  shifted = "A: I [never] said that\nB: you did [so]\nA: [no] I was at [home]\nB: [sure]"
  expect unanswered(shifted) == ["[home"]
  expect unanswered("{shifted} and [then]").is_empty()

  numbered =
    "A: I [#1 never] said that\nB: you did [#2 so]\nA: [#2 no] I was at [#3 home]\nB: [#3 sure]"
  expect unanswered(numbered) == ["[#1 never"]
}

test "a pause ends a passage, but a blank line or a bare name doesn't" {
  expect unanswered("A: [a]\n(0.5)\nB: [b]") == ["[a", "[b"]
  expect unanswered("A: [a]\n\nC:\nB: [b]").is_empty()
}

test "a line that has only a no-break space is blank" {
  expect Transcript.read("A: [a]\n\u{a0}\nB: [b]").problems.is_empty()
}

pub fn interrupted(between: Str, mark: Str = "[") -> Text {
  "Dee: so I'm {mark}walkin' home]\n{between}\nAl: {mark}no car]"
}

test "a pause, a named speaker's note or a note in an overlap parts two partners" {
  expect unanswered(interrupted(each("(0.5)", "((a door)) (0.5)", "Jo: ((coughs))")))
    == ["[walkin' home", "[no car"]
  expect unanswered(interrupted("[((a door slams))]")) == ["[no car"]
}
