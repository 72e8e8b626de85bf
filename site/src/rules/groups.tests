import ./digest { Digest }
import ./settings { Selection }
import ./study { Conversation }

const talk =
  `Di: a{V=x}` + "\n" + `cy: b{V=y}` + "\n" + `Bo: c{V=x} d{V=y?}` + "\n" + `Al: e{V=z} f{W=w}`

fn study_without(left_out: [Text]) -> Study {
  conversation = Conversation { id: "1", title: "Talk", digest: Digest.read("1", talk) }
  Study.of([conversation], Selection { left_out: Set.of(left_out) })
}

// The rows by a detail that has these values for Al, Bo, Cy and Di.
fn rows(values: [Str], left_out: [Text] = []) -> List<Text> {
  var detail = Detail { id: 0, name: "Age" }
  for at, speaker in ["al", "bo", "cy", "di"] { detail.values[speaker] = values[at] }
  study = study_without(left_out)
  Table.of("V", study, Grouping.of(study, detail)).rows.map(row => "{row.label} {row.total}")
}

test "a value is spelled as for the first speaker who has it and isn't left out" {
  values = [" OLD ", "young", "Old\u{a0}", "old"]
  expect rows(values) == ["OLD 3", "young 1"]
  expect rows(values, left_out: ["al"]) == ["Old 2", "young 1"]
  expect rows(values, left_out: ["bo"]) == ["OLD 3"]
}

test "Not given is after the others, and no value is mistaken for it" {
  expect rows([" ", "Zebra", "Not given", "everyone"])
    == ["everyone 1", "Not given 1", "Zebra 1", "Not given 1"]
}

test "a variable or a variant that's only used by someone who's left out has no table or column" {
  study = study_without(["al"])
  expect study.variables() == ["V"]
  expect Table.of("V", study, Grouping.of(study, none)).variants == ["x", "y"]
}
