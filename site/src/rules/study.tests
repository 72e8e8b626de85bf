// Each one's id is its place in the list.
fn conversations(saved: [(Str, Str)]) -> List<Conversation> {
  List.filled_by(saved.size, at => Conversation {
    id: "{at}",
    title: saved[at].0,
    digest: Digest.read("{at}", saved[at].1),
  })
}

test "conversations are in order of title, whatever their case and accents, and then of id" {
  saved = conversations([("Zoo", ""), ("bus 10", ""), ("École", ""), ("Bus 9", ""), ("ZOO", "")])
  expect by_title(saved.reversed()).map(it => it.title)
    == ["Bus 9", "bus 10", "École", "Zoo", "ZOO"]
}

test "a shared title or text gets a warning, but a blank text doesn't" {
  found = warnings(conversations([
    ("Bus", "A: one"),
    ("BUS", "A: two"),
    ("Car", "A: two"),
    ("Den", " \n\u{a0}"),
    ("End", " \n\u{a0}"),
    ("Fen", "A: One"),
  ]))
  expect found.map((id, warning) => "{id} {warning}") == [
    "0 Shares its title with another ticked conversation.",
    "1 Shares its title and its text with another ticked conversation.",
    "2 Shares its text with another ticked conversation.",
  ]
}

fn names(sources: [Str], selection: Selection = Selection {}) -> List<Text> {
  Study.of(conversations(sources.map(source => ("", source))), selection).speakers
    .map(it => it.name)
}

test "speakers match as in one conversation, and are spelled as in the first that's ticked" {
  sources = [
    "zed: a\nO’NEIL: b\nZoe\u{308}: c",
    "O'Neil: d\nÉva  M: e\nZOË: f",
    "éva m: g\nO‘Neil: h",
  ]
  expect names(sources).filter(name => name != "O‘Neil") == ["Éva M", "O'NEIL", "zed", "Zoe\u{308}"]
  expect names(sources).has("O‘Neil")
  expect names(sources, Selection { unticked: Set.of([Text("0"), "2"]) })
    == ["Éva M", "O'Neil", "ZOË"]
}

test "Unnamed is a speaker only if a tag has none, and can be left out like any other" {
  expect names(["Al: a\nhello\n((a door))"]) == ["Al"]
  expect names(["Vi: a\ncar\{R=r?}", "Al: b\nUNNAMED: c"]) == ["Al", "Unnamed", "Vi"]
  saved = conversations([("", "car\{R=r} far\{R=r?}\nAl: jar\{R=r}")])
  study = Study.of(saved, Selection { left_out: Set.of([Text("unnamed")]) })
  expect study.citations.map(it => it.context.word) == ["jar"] and study.left_out_count == 2
}
