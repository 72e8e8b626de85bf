import ./bars { arrange }
import ./lines { Line, Phrase }
import ./pairing { pair_up }

fn systems(typed: Str, page: Columns) -> List<System> {
  var lines = List<List<Phrase>>()
  for index, line in typed.lines() { lines.push(Line.read(index + 1, line).phrases()) }
  pair_up(lines).flat_map(pairing => systems_of(arrange(pairing), page))
}

// A + marks a row that continues its line, and a row of dashes divides the systems.
fn drawn(typed: Str, page: Columns) -> Text {
  systems(typed, page)
    .map(system => {
      system.rows
        .map(row => "{row.line}{if row.is_continued { "+" } else { " " }}|{row.text()}")
        .join("\n")
    })
    .join("\n---\n")
}

const walk =
  "A: we were walking [down to the old station] again\nB: oh [in all that rain and wind] wow"

test "on a wide page, an overlap is one system" {
  expect drawn(walk, 80) == """
    1 |we were walking    [down to the old station]   again
    2 |                oh [in all that rain and wind]       wow
    """
}

test "on a narrow page, the speakers wrap together" {
  expect drawn(walk, 30) == """
    1 |we were walking    [down to
    2 |                oh [in all
    ---
    1+|the old station]    again
    2+|that rain and wind]       wow
    """
}

test "if one speaker's first word doesn't fit, the overlap moves down for both" {
  expect drawn("A: and so then [I ran off down the road]\nB: [unbelievable]", 20) == """
    1 |and so then
    ---
    1+|[I ran off down the
    2 |[unbelievable]
    ---
    1+|road]
    """
}

test "a short overlap isn't split" {
  expect drawn("A: and so then we [a b c]\nB: [d]", 20) == """
    1 |and so then we
    ---
    1+|[a b c]
    2 |[d]
    """
}

test "a word may fill the last column, but doesn't leave its comma behind" {
  expect drawn("A: aaaaaaaaaaaaaaaa car", 20) == "1 |aaaaaaaaaaaaaaaa car"
  expect drawn(`A: aaaaaaaaaaaaaaaa car{R=0},`, 20) == "1 |aaaaaaaaaaaaaaaa\n---\n1+|car,"
}

test "a band covers the longest phrase of its overlap, in each system" {
  expect systems(walk, 30).map(system => system.bands) == [
    [Band { column: 19, width: 8, lines: [1, 2] }],
    [Band { column: 0, width: 19, lines: [1, 2] }],
  ]
  expect systems("A: [alone]", 30)[0].bands.is_empty()
}
