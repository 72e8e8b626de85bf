import ./lines { Line }
import ./pairing { pair_up }
import ./problems { Flaw }

fn passages(typed: Str) -> List<Pairing> {
  var lines = List<List<lines.Phrase>>()
  for index, line in typed.lines() { lines.push(Line.read(index + 1, line).phrases()) }
  pair_up(lines)
}

// The bars in order, with a + between the phrases of each.
fn heard(typed: Str) -> Text {
  passages(typed)
    .flat_map(arrange)
    .map(bar => {
      bar.cues.map(cue => cue.phrase.pieces.map(piece => piece.text).join("")).join("+")
    })
    .join(" ")
}

fn flagged(typed: Str) -> List<(Int, Int, Flaw)> {
  found = passages(typed).flat_map(pairing => unmatched(arrange(pairing), pairing))
  found.map(problem => (problem.line, Int(problem.start), problem.flaw))
}

test "what leads up to an overlap comes before it, and what follows comes after" {
  expect heard("A: a [b] c\nB: d [e] f") == "a d [b]+[e] c f"
}

test "a listener can answer a long turn twice" {
  expect heard("A: [a] b [c] d\nB: [e] f\nB: [g]") == "[a]+[e] b f [c]+[g] d"
}

test "overlaps are ordered by what's heard, and not by which was typed first" {
  typed = "A: [#1 a] [#2 b]\nB: [#1 c] [#3 d]\nC: [#3 e] [#2 f]"
  expect heard(typed) == "[a]+[c] [d]+[e] [b]+[f]"
  expect flagged(typed).is_empty()
}

test "a mark with no partner is flagged" {
  expect flagged("A: a [b] [c]\nB: [d]") == [(1, 9, :unanswered)]
}

test "when two overlaps cross, one is flagged and no words move" {
  typed = "A: [#1 a] [#2 b]\nB: [#2 c] [#1 d]"
  expect heard(typed) == "[a] [b]+[c] [d]"
  expect flagged(typed) == [(1, 3, :crossed), (2, 10, :crossed)]
}

test "three people can tie a knot that no two of them do" {
  typed = "A: [#1 a] [#2 b]\nB: [#2 c] [#3 d]\nC: [#3 e] [#1 f]"
  expect heard(typed) == "[a] [b]+[c] [d]+[e] [f]"
  expect flagged(typed) == [(1, 3, :crossed), (3, 10, :crossed)]
}

test "an overlap that only waits for two that cross is still lined up" {
  typed = "A: [#1 a]\nB: [#2 b] [#3 c] [#1 d]\nC: [#3 e] [#2 f]"
  expect heard(typed) == "[b] [c]+[e] [a]+[d] [f]"
  expect flagged(typed) == [(2, 3, :crossed), (3, 10, :crossed)]
}

test "a conversation with one line for each speaker doesn't hang the page" {
  set_time_limit(120s)
  typed = "A: {"and then [we went] ".repeat(4000)}\nB: {"oh [yes] ".repeat(4000)}"
  expect passages(typed).flat_map(arrange).count(bar => bar.is_overlap()) == 4000
}
