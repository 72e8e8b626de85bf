import ./tally { examples_in }

fn contexts(typed: Str) -> List<Text> {
  transcript = Transcript.read(typed)
  examples_in(transcript.lines).map(example => {
    context = context_of(example, transcript)
    "{context.before}|{context.word}|{context.after}"
  })
}

test "an example is shown with the rest of its line, but with no tags" {
  expect contexts(`A: my car{R=0} was [leakin'{ING=in}] (0.5) oil`)
    == ["my |car| was [leakin'] (0.5) oil", "my car was [|leakin'|] (0.5) oil"]
}

test "a word that's cut by a tag or a bracket is shown whole" {
  expect contexts(`A: thir{R=0}ty{T=flap}, wal[kin'{ING=in}]`)
      .map(text => Text(text.split('|').list()[1]))
    == ["thirty", "thirty", "wal[kin'"]
}

test "a long line is cut to six words on each side" {
  expect contexts(`A: 1 2 3 4 5 6 7 x{V=a} 1 2 3 4 5 6 7`) == ["…2 3 4 5 6 7 |x| 1 2 3 4 5 6…"]
  expect contexts(`A: 1 2 3 4 5 6 7 8 [9] x{V=a}, [2] 3 4 5 6 7 8 9`)
    == ["…4 5 6 7 8 [9] |x|, [2] 3 4 5 6…"]
  expect contexts(`A: 1 2 3 4 5 6 7 x[y{V=a}z 1 2 3 4 5 6 7`)
    == ["…2 3 4 5 6 7 |x[yz| 1 2 3 4 5 6…"]
  expect contexts(`A: 1 2 3 4 5 6 {V=a} 1 2 3 4 5 6`) == ["1 2 3 4 5 6 |∅| 1 2 3 4 5 6"]
}

const scraps = ["A:", "\n", " ", "[", "]", "((", "))", "(.)", ",", "a", "\{", `{R=0}`, `{R=0?}`]

test "every tag is found once, whatever is round it" (picks: List<u8>) {
  set_time_limit(120s)
  typed = picks.map(pick => Text(scraps[Int(pick) % scraps.size])).join("")
  expect contexts(typed).size == typed.count(`{R=0`)
}
