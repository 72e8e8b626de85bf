// Each one's id is its place in the list.
fn conversations(saved: [(Str, Str)]) -> List<Conversation> {
  List.filled_by(saved.size, at => Conversation {
    id: "{at}",
    title: saved[at].0,
    digest: Digest.read(saved[at].1),
  })
}

test "conversations are in order of title, whatever their case and accents, and then of id" {
  saved = conversations([("Zoo", ""), ("bus 10", ""), ("École", ""), ("Bus 9", ""), ("ZOO", "")])
  expect by_title(saved.reversed()).map(it => it.title)
    == ["Bus 9", "bus 10", "École", "Zoo", "ZOO"]
}

test "a shared title or text gets a warning, but a blank text doesn't" {
  found = warnings(conversations([
    ("Bus", "A: one"),
    ("BUS", "A: two"),
    ("Car", "A: two"),
    ("Den", " \n\u{a0}"),
    ("End", " \n\u{a0}"),
    ("Fen", "A: One"),
  ]))
  expect found.map((id, warning) => "{id} {warning}") == [
    "0 Shares its title with another ticked conversation.",
    "1 Shares its title and its text with another ticked conversation.",
    "2 Shares its text with another ticked conversation.",
  ]
}
