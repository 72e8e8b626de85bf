import ./score { score_of }
import ./transcript { Transcript }

fn rows(typed: Str, page: Columns) -> List<Row> {
  score_of(Transcript.read(typed), page).flat_map(system => system.rows)
}

// Each caption of the first row, with its columns and its tier.
fn placed(typed: Str, page: Columns) -> List<Text> {
  captions = captions_of(rows(typed, page)[0], page).sorted_by(it => it.start)
  captions.map(it => "{it.text} {it.from}..{it.to} {it.tier}")
}

const tagged = `Dee: she {BE=zero} walkin'{ING=in} a{R=vocalized} car{R=ah}`

test "a long caption steps down to pass under the next one" {
  expect placed(tagged, 60) == ["zero 4..8 1", "in 6..8 0", "vocalized 14..21 1", "ah 16..18 0"]
}

test "at the page's edge, a caption ends with its word, and steps down" {
  expect placed(tagged, 20) == ["zero 4..8 1", "in 6..8 0", "vocalized 8..15 1", "ah 16..18 0"]
}

test "a word's variants share a caption, or else each has its own" {
  word = `A: a{R=vocalized}{T=glottalized?}{V=centralized}`
  expect placed(word, 60) == ["vocalized glottalized? centralized 0..24 0"]
  expect placed(word, 20) == ["vocalized 0..7 0", "glottalized? 0..9 1", "centralized 0..8 2"]
}

test "only a variant that's wider than the page is cut short" {
  expect placed("A: a\{R={"x".repeat(29)}}", 20) == ["{"x".repeat(29)} 0..20 0"]
  expect placed("A: a\{R={"x".repeat(30)}}", 20) == ["{"x".repeat(28)}… 0..20 0"]
}

type Length = Int where 1 <= it <= 12
data Word { length: Length, variant: Length?, is_spaced: Bool }
type Words = List<Word> where it.size <= 30

// Whether the caption is across the stem of another, which comes down from one end of its word.
fn Caption.cuts_stem_of(self, other: Caption) -> Bool {
  column = if other.hangs_left { other.word_to - 1 } else { other.word_from }
  @tier < other.tier and @from <= column < @to
}

test "each caption is whole, on the page, and has a clear way to its word" (words: Words) {
  var typed = "A: ", variants = List<Text>()
  for word in words {
    typed.add("a".repeat(word.length))
    if word.variant is some(length) {
      variants.push("x".repeat(length))
      typed.add("\{V={"x".repeat(length)}}")
    }

    if word.is_spaced { typed.add(" ") }
  }

  for page in [20, 21, 33, 60] {
    var shown = List<Text>()
    for row in rows(typed, page) {
      captions = captions_of(row, page).sorted_by(it => it.start)
      for it in captions {
        shown.push(it.text)
        expect -8 <= it.from and it.to <= page and it.text.size * 2 < (it.to - it.from) * 3
        expect if it.hangs_left { it.to == it.word_to } else { it.from == it.word_from }
        expect not captions.any(other => other.cuts_stem_of(it))
      }
    }

    expect shown == variants
  }
}
