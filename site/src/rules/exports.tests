import ./score { score_of }

const talk = """
  Zoë: so we were [walkin'\{ING=in} to the car\{R=ah?}]
  Al: oh [going\{ING=ing}, were you]
  (0.5)
  Al: well
  """

test "the aligned text keeps its columns under names of any length" {
  transcript = Transcript.read(talk + "\n".repeat(6) + "東京: ten")
  systems = score_of(transcript, 30)
  expect aligned_text(systems, transcript) == """
     1  Zoë:  so we were    [walkin' to the
     2  Al:              oh [going, were

     1  Zoë:  car]
     2  Al:   you]

     3        (0.5)
     4  Al:   well
    10  東京: ten

    """
}

fn lines_of(sheet: Str) -> List<Text> { sheet.replace("\"", "").lines().map(line => Text(line)) }

test "the counts have a row for every cell, and none for what's uncertain" {
  expect lines_of(counts_csv(Transcript.read(talk))) == [
    "variable,speaker,variant,count", "ING,Zoë,in,1", "ING,Zoë,ing,0", "ING,Al,in,0",
    "ING,Al,ing,1",
  ]
}

test "the examples have a row for every tag" {
  expect lines_of(examples_csv(Transcript.read(talk))) == [
    "line,speaker,variable,variant,status,before,word,after",
    "1,Zoë,ING,in,counted,so we were [,walkin',to the car]",
    "1,Zoë,R,ah,uncertain,so we were [walkin' to the,car,]",
    "2,Al,ING,ing,counted,oh [,going,, were you]",
  ]
}

test "latched speech can't run as a formula in a spreadsheet" {
  expect examples_csv(Transcript.read(`A: =so car{R=r}`)).contains("'=so")
}

fn aligned(typed: Str) -> List<Text> {
  transcript = Transcript.read(typed)
  systems = score_of(transcript, 60)
  aligned_text(systems, transcript).lines().map(line => Text(line))
}

test "a lone accent, a tab or a very wide character doesn't shift an overlap" {
  expect aligned("A: ba\{V=a}\u{303} [x]\nB: [y]") == ["1  A: ba\u{303}  [x]", "2  B:     [y]"]
  expect aligned("1\tA: \{a\tb} [x]\nB: [y]") == [
    "1  1 A: \{a b} [x]",
    "2  B:         [y]",
    "",
    "Things to fix:",
    "Line 1: This tag can't be read.",
  ]
  expect aligned("A: {"\u{1100}".repeat(15)} [x]\nB: [y]")[1] == "2  B: {" ".repeat(31)}[y]"
}

const spaced = """
  Mrs. Ruiz: so wal[#1 kin'\{ING FORM=in} to the] (0.5) car\{R= long-ah } \{BE=zero} ((a b))
  {" "}
  Al:{" "}
   Al : [#1 oh no\{R=long-ah ?}] [ alone]
  """

fn exported(typed: Str) -> List<Text> {
  transcript = Transcript.read(typed)
  aligned(typed)
    + [counts_csv(transcript), examples_csv(transcript)]
    + transcript.problems.map(problem => "{problem.line} {problem.flaw.name}")
}

test "it makes no difference which of Unicode's spaces is typed, or how many" {
  expected = exported(spaced)
  for code in 0..=0xffff {
    space = Char.of(code) else continue
    if not space.is_space() or space == '\n' { continue }
    for gap in ["{space}", "{space} ", " {space}{space}"] {
      expect exported(spaced.replace(" ", gap)) == expected
    }
  }
}

test "a tag with a space in its variant is flagged, shown as typed and not counted" {
  typed = each(`my car{R=ah is parked far} away`, `my car{R=ah is parked far?} away`)
  transcript = Transcript.read("Dee: {typed}")
  expect aligned("Dee: {typed}")[0] == "1  Dee: {typed}"
  expect transcript.problems.map(problem => problem.flaw.name) == ["broken_tag"]
  expect transcript.problems[0].flaw.advice.contains("join the words, as in be-like")
  expect examples_in(transcript.lines).is_empty()
}

test "the aligned text ends with its flags, if it has any" {
  expect aligned("Dee: I [never] said that\nAl: you did") == [
    "1  Dee: I [never] said that",
    "2  Al:  you did",
    "",
    "Things to fix:",
    "Line 1: This overlap has no partner.",
  ]
  expect aligned("Dee: I [never] said that\nAl: [you did]")
    == ["1  Dee: I [never]   said that", "2  Al:    [you did]"]
}
