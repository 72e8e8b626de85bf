import ./lines { Line }

// Each passage is written as its overlaps, with a + between the phrases that were paired.
fn overlaps(typed: Str) -> List<Text> {
  var lines = List<List<Phrase>>()
  for index, line in typed.lines() { lines.push(Line.read(index + 1, line).phrases()) }
  pair_up(lines).map(passage => {
    marked = passage.cues.filter(cue => cue.phrase.mark is not :solo)
    moments = marked.group_by(cue => cue.moment).values()
    moments.map(cues => cues.map(cue => cue.phrase.pieces[1].text).join("+")).join(" ")
  })
}

test "plain marks are answered in order" {
  expect overlaps("A: [a] so [b]\nB: [c]\n\nC: [d] and [e]\nA: [f]") == ["a+c b+d e+f"]
}

test "a plain overlap has two voices, and a numbered one has any number" {
  expect overlaps("A: [a]\nB: [b]\nC: [c]") == ["a+b", "c"]
  expect overlaps("A: [#1 a]\nB: [#1 b]\nC: [#1 c]") == ["a+b+c"]
}

test "a number picks out its own overlap" {
  expect overlaps("A: [#1 a] [#2 b] [c]\nB: [#2 d] [e]\nC: [#1 f]") == ["a+f b+d c+e"]
  expect overlaps("A: [#1 a]\nB: [#2 b]\nC: [c]") == ["a", "b", "c"]
}

test "a number can be used again" {
  expect overlaps("A: [#1 a]\nB: [#1 b]\nA: [#1 c]\nB: [#1 d]") == ["a+b", "c+d"]
  expect overlaps("A: [#1 a]\nB: [#1 b] [#1 c]\nC: [#1 d]") == ["a+b c+d"]
}

test "nobody overlaps themselves" {
  expect overlaps("A: [a] [b]\nA: [c]") == ["a b", "c"]
  expect overlaps("A: [#1 a] [#1 b]") == ["a b"]
}

test "a forgotten partner doesn't disturb the pairs below it" {
  expect overlaps("A: [a]\nB: oops\nC: [b]\nB: [c]") == ["a", "", "b+c"]
}

test "an empty transcript has no passages" { expect overlaps("\nA:\n").is_empty() }
