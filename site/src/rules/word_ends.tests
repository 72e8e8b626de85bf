import ./pieces { pieces_of }
import ./tokens { tokenize }

fn parted(line: Str) -> Parted { cut_at_dashes(pieces_of(tokenize(line))) }

// Each piece, with a star for each of its tags.
fn cut(line: Str) -> List<Text> {
  parted(line).pieces.map(it => it.spaced_text() + "*".repeat(it.tags.size))
}

test "a dash is a piece of its own, and a tag stays on its word" {
  expect cut(`so—car...{R=r} ((a–b))`) == ["so", "—", "car*", "... ", "((", "a", "–", "b", ")) "]
}

test "a hyphen, two dots and a broken tag aren't cut" {
  expect cut(`forty-two..so {a--b}`) == ["forty-two..so ", `{a--b} `]
}

test "a dash ends the word before it, and one that opens a word is part of that" {
  line = parted("so—car, —wal[kin']...(.)her")
  expect line.words().map(((from, to)) => line.pieces[from..to].map(it => it.text).join(""))
    == ["so", "car,", "—wal[kin']", "(.)", "her"]
}

const scraps = [
  "a",
  "語",
  "e\u{301}",
  "\u{301}",
  "\u{200b}",
  "—",
  "…",
  "-",
  ".",
  " ",
  "((",
  `{R=0}`,
]

test "cutting moves nothing, on the page or in the typed line" (picks: List<u8>) {
  line = picks.map(pick => Text(scraps[Int(pick) % scraps.size])).join("")
  whole = pieces_of(tokenize(line))
  pieces = cut_at_dashes(whole).pieces
  expect pieces.map(it => it.spaced_text()).join("") == whole.map(it => it.spaced_text()).join("")
  expect pieces.sum(it => it.advance()) == whole.sum(it => it.advance())
  expect pieces.flat_map(it => it.tags) == whole.flat_map(it => it.tags)
  expect pieces.all(it => it.style is :silent or line[it.start..].starts_with(it.text))
}
