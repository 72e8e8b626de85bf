import ./context { context_of }
import ./transcript { Transcript }

const typed = """
  Al: walkin'\{ING=in} and talking\{ing=ing} [car\{R=0}] runnin'\{ING=in?}
  Bo: [nothin'\{ING=in} ((singin'\{ING=in}))] this\{TH=d?}
  AL: thinkin'\{ING=in} goin'\{ING}
  Cy: hello
  shoutin'\{ING=in}
  """

fn examples() -> List<Example> { examples_in(Transcript.read(typed).lines) }

fn count(speaker: Text?, variant: Text?) -> Int {
  Cell { variable: "ING", speaker, variant }.count(examples())
}

test "each tag is counted for whoever said it, wherever it stands" {
  expect [count("Al", "in"), count("Al", "ing"), count("Bo", "in"), count("", "in")] == [2, 1, 2, 1]
  expect [count("Al", none), count("Cy", none), count(none, "in"), count(none, none)]
    == [3, 0, 5, 6]
}

test "uncertain examples are kept apart, and don't make a table by themselves" {
  expect uncertain(examples()).map(example => example.line) == [1, 2]
  expect variables(examples()) == ["ING", "R"]
}

test "a table has a row for a silent speaker, and one for lines that name nobody" {
  expect headings("ING", examples(), ["Al", "Bo", "Cy"])
    == Headings { speakers: ["Al", "Bo", "Cy", ""], variants: ["in", "ing"] }
  expect headings("R", examples(), ["Al"]) == Headings { speakers: ["Al"], variants: ["0"] }
}

test "a count leads to its own examples" {
  cell = Cell { variable: "ING", speaker: "Al", variant: "in" }
  expect cell.examples(examples()).map(example => (example.line, Int(example.start)))
    == [(1, 11), (3, 12)]
}

test "shares are rounded to the nearest percent" {
  expect [percent(1, 3), percent(2, 3), percent(1, 8), percent(0, 5), percent(5, 5)]
    == [33, 67, 13, 0, 100]
}

test "a curly apostrophe doesn't split a speaker or a variant, and stays in the talk" {
  transcript = Transcript.read("O’Neil: walkin’\{ING=in’}\nO'Neil: talkin'\{ING=in'}")
  found = examples_in(transcript.lines)
  expect headings("ING", found, transcript.speakers)
    == Headings { speakers: ["O'Neil"], variants: ["in'"] }
  expect Cell { variable: "ING", speaker: "O'Neil", variant: "in'" }.count(found) == 2
  expect transcript.lines[0].pieces.map(piece => piece.text) == ["walkin’"]
}

test "a full-width question mark is doubt, and not part of a variant" {
  transcript = Transcript.read(`Dee: walkin'{ING=[ɪn]} car{ R = ah } far{R=ah ?} bar{R=ah？}`)
  found = examples_in(transcript.lines)
  expect transcript.problems.is_empty()
  expect Cell { variable: "ING" }.examples(found).map(it => it.tag.typed()) == [`{ING=[ɪn]}`]
  expect Cell { variable: "R" }.examples(found).map(it => it.tag.typed()) == [`{R=ah}`]
  expect uncertain(found).map(it => (context_of(it, transcript).word, Text(it.tag.variant)))
    == [("far", "ah"), ("bar", "ah")]
}
