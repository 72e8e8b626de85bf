import ./exports { aligned_text, excerpt_text }

pub const at_the_stop = """
  ((at the stop))
  Dee: so I'm [walkin'\{ING=in} home in the rain] (0.6)
  Al: [no car\{R=ah?} at all today]
  (1.2)

  Marianne: you never check it\{T=glottal stop}
  Dee: why would I
  Al: is that ours
  Dee: [no]
  AL: [it's] going uptown
  Jo: oh well
  """

fn quoted(typed: Str, first: Str, last: Str, page: Columns = 60) -> Text {
  excerpt_text(Excerpt.of(Transcript.read(typed), first, last, page))
}

test "an excerpt's margins are only as wide as it needs" {
  expect quoted(at_the_stop, "2", "3") == """
    2  Dee: so I'm [walkin' home in the rain] (0.6)
    3  Al:         [no car at all today]

    """
  expect quoted(at_the_stop, "7", "7") == "7  Dee: why would I\n"
  expect quoted(at_the_stop, "4", "5") == "4   (1.2)\n"
  expect quoted("A: so\nMarianne:", "1", "2") == "1  A: so\n"
}

test "an excerpt wraps at the page's width" {
  expect quoted(at_the_stop, "2", "3", page: 20) == """
    2  Dee: so I'm [walkin' home
    3  Al:         [no car at

    2  Dee: in the rain] (0.6)
    3  Al:  all today]

    """
}

test "an excerpt lists its own lines' flags" {
  expect quoted(at_the_stop, "4", "7") == """
    4            (1.2)
    6  Marianne: you never check it\{T=glottal stop}
    7  Dee:      why would I

    Things to fix:
    Line 6: This tag can't be read.

    """
}

test "an excerpt keeps the transcript's numbers and spelling" {
  expect quoted(at_the_stop, "9", "10") == " 9  Dee: [no]\n10  Al:  [it's] going uptown\n"
}

test "an excerpt of every line is the aligned transcript" {
  page: Columns = each(20, 60)
  transcript = Transcript.read(at_the_stop)
  expect quoted(at_the_stop, "1", "11", page: page)
    == aligned_text(score_of(transcript, page), transcript)
}

test "each refusal has its reason" {
  expect quoted(at_the_stop, "8", "7") fails Refusal.backwards
  expect quoted(at_the_stop, "5", "5") fails Refusal.nothing_to_show
  expect quoted("A: so\nB:\n \n", "2", "4") fails Refusal.nothing_to_show
  expect quoted("", "1", "1") fails Refusal.nothing_to_show
  for typed in ["0", "12", "6.5", "", " ", "-1", "1e1", "7 7", "seven", "9".repeat(30)] {
    expect quoted(at_the_stop, typed, "7") fails Refusal.bad_first
    expect quoted(at_the_stop, "7", typed) fails Refusal.bad_last
  }
}

test "a number may have spaces round it, and the editor's last line may be blank" {
  expect quoted("A: so\n", " 01", "2\u{a0}") == "1  A: so\n"
}

const cut_off = "This overlap's partner is outside the excerpt."

test "an overlap that's cut in two keeps its place, and is flagged" {
  expect quoted(at_the_stop, "3", "3")
    == "3  Al:        [no car at all today]\n\nThings to fix:\nLine 3: {cut_off}\n"
  expect quoted(at_the_stop, "9", "9") == "9  Dee: [no]\n\nThings to fix:\nLine 9: {cut_off}\n"
}

test "halves of two different overlaps aren't set out as a pair" {
  expect quoted("A: [w]\nB: [x]\nC: [y]\nD: [z]", "2", "3")
    == "2  B: [x]\n\n3  C: [y]\n\nThings to fix:\nLine 2: {cut_off}\nLine 3: {cut_off}\n"
}

test "two of three voices are level, and need no flag" {
  chorus = "A: [#1 hip]\nB: [#1 hip]\nC: [#1 hooray]"
  expect quoted(chorus, "2", "3") == "2  B: [hip]\n3  C: [hooray]\n"
}

test "a mark that never had a partner is told so once, and flags are in the order typed" {
  expect quoted("A: [so]\nB: )) [oh] [no]", "2", "2").cut_text("Things to fix:\n").1
    == "Line 2: This )) closes nothing.\nLine 2: {cut_off}\nLine 2: This overlap has no partner.\n"
}
