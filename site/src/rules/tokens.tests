fn kinds(line: Str) -> List<Kind> { tokenize(line).map(token => token.kind) }

fn texts(line: Str) -> List<Text> { tokenize(line).map(token => token.text) }

fn tag(variable: Str, variant: Str, is_uncertain: Bool = false) -> Kind {
  :tag(Tag { variable, variant, is_uncertain })
}

test "a line is cut into a name, words and marks" {
  line = `Dee: I was [walkin'{ING=in}] (0.5) ((laughs))`
  expect texts(line).join("|") == `Dee:| |I| |was| |[|walkin'|{ING=in}|]| |(0.5)| |((|laughs|))`
  expect tokenize("Zoë: hi").map(token => Int(token.start)) == [0, 5, 6]
}

test "only a short name at the start of a line is a speaker" {
  expect kinds("  Mrs. Ruiz :so:") == [:speaker("Mrs. Ruiz"), :speech]
  expect kinds("((time: noon))") == [:note_start, :speech, :space, :speech, :note_end]
  expect kinds(":hm") == [:speech]
  expect kinds("{"a".repeat(24)}:") == [:speaker("a".repeat(24))]
  expect kinds("{"a".repeat(25)}:") == [:speech]
}

test "an overlap's number needs a #" {
  expect kinds("[#12 no]") == [:overlap_start(12), :speech, :overlap_end]
  expect texts("[3 dollars") == ["[", "3", " ", "dollars"]
  expect texts("[#yeah#") == ["[", "#yeah#"]
}

test "pauses are timed in seconds" {
  expect kinds("(1.5)(.)(2)(.4)(0,5)")
    == [:pause(1500), :pause(0), :pause(2000), :pause(400), :pause(500)]
  expect kinds("(maybe)") == [:speech, :speech, :speech]
  expect kinds("()") == [:speech, :speech]
  expect kinds("(1.2.3)") == [:speech, :speech, :speech]
}

test "a variable ignores case, and a variant keeps it" {
  expect kinds(`{ ing = N }`) == [tag("ING", "N")]
  expect kinds(`{ING=[ɪn]}`) == [tag("ING", "[ɪn]")]
}

test "a question mark inside a tag makes it uncertain, and one outside doesn't" {
  expect kinds(`{R=0?}{R?=0}{?R=0}`) == [tag("R", "0", true)].repeat(3)
  expect kinds(`{R=?}`) == [tag("R", "", true)]
  expect kinds(`{R=0}?`) == [tag("R", "0"), :speech]
}

test "a tag that can't be read is broken" {
  expect kinds(each(`{}`, `{R}`, `{R=}`, `{=0}`, `{a=b=c}`)) == [:broken_tag]
}

test "a tag that's left open doesn't swallow the next one" {
  expect kinds(`{R=0 car{R=r}`) == [:broken_tag, :speech, :space, :speech, tag("R", "r")]
}

test "a tag reads back as it's typed" (is_uncertain: Bool) {
  typed = Tag { variable: "TH", variant: "ð", is_uncertain }.typed()
  expect kinds(typed) == [tag("TH", "ð", is_uncertain)]
}

test "any text is read to its end" (line: Text) { expect texts(line).join("") == line }

test "any space may be round a variant, and none inside it" {
  (doubt, is_uncertain) = each(("", false), ("?", true))
  for code in 0..=0xffff {
    space = Char.of(code) else continue
    if not space.is_space() { continue }
    expect kinds("\{R={space}be-like{space}{doubt}{space}}") == [tag("R", "be-like", is_uncertain)]
    expect kinds("\{R=be{space}like{doubt}}") == [:broken_tag]
    expect kinds("\{R=be{doubt}{space}like}") == [:broken_tag]
  }
}

table Key       | typed: Str | plain: Str {
  letter        | "n"        | "n"
  space         | " "        | " "
  straight      | "'"        | "'"
  curly         | "’"        | "'"
  question      | "?"        | "?"
  wide_question | "？"       | "?"
}

type Keys = List<Key> where it.size <= 4

test "a name or a tag reads the same from any keyboard, and talk stays as it's typed" (
  name: Keys,
  word: Keys,
  variable: Keys,
  variant: Keys,
) {
  [a, b, c, d] = [name, word, variable, variant].map(keys => keys.map(key => key.typed).join(""))
    else panic("there are four")
  [x, y] =
    [variable, variant].map(keys => keys.map(key => key.plain).join("")) else panic("there are two")
  line = "O{a}: w{b}\{V{c}=v{d}}"
  expect kinds(line) == kinds("O{a.replace("’", "'")}: w{b}\{V{x}=v{y}}")
  expect texts(line).join("") == line
}
