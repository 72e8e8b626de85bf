import ./transcript { Transcript }

const typed = """
  Al: walkin'\{ING=in} and talking\{ing=ing} [car\{R=0}] runnin'\{ING=in?}
  Bo: [nothin'\{ING=in} ((singin'\{ING=in}))] this\{TH=d?}
  AL: thinkin'\{ING=in} goin'\{ING}
  Cy: hello
  shoutin'\{ING=in}
  """

fn examples() -> List<Example> { examples_in(Transcript.read(typed).lines) }

fn count(speaker: Text?, variant: Text?) -> Int {
  Cell { variable: "ING", speaker, variant }.count(examples())
}

test "each tag is counted for whoever said it, wherever it stands" {
  expect [count("Al", "in"), count("Al", "ing"), count("Bo", "in"), count("", "in")] == [2, 1, 2, 1]
  expect [count("Al", none), count("Cy", none), count(none, "in"), count(none, none)]
    == [3, 0, 5, 6]
}

test "uncertain examples are kept apart, and don't make a table by themselves" {
  expect uncertain(examples()).map(example => example.line) == [1, 2]
  expect variables(examples()) == ["ING", "R"]
}

test "a table has a row for a silent speaker, and one for lines that name nobody" {
  expect headings("ING", examples(), ["Al", "Bo", "Cy"])
    == Headings { speakers: ["Al", "Bo", "Cy", ""], variants: ["in", "ing"] }
  expect headings("R", examples(), ["Al"]) == Headings { speakers: ["Al"], variants: ["0"] }
}

test "a count leads to its own examples" {
  cell = Cell { variable: "ING", speaker: "Al", variant: "in" }
  expect cell.examples(examples()).map(example => (example.line, Int(example.start)))
    == [(1, 11), (3, 12)]
}

test "shares are rounded to the nearest percent" {
  expect [percent(1, 3), percent(2, 3), percent(1, 8), percent(0, 5), percent(5, 5)]
    == [33, 67, 13, 0, 100]
}
