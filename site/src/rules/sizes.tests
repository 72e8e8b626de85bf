// Reads, sets and lists conversations of several shapes, each an hour or more long. Each takes a
// few seconds, and work that grows too fast with one turn or one passage takes minutes.
import ./context { context_of }
import ./excerpt { Excerpt }
import ./exports { excerpt_text }
import ./score { score_of }
import ./tally { examples_in }
import ./transcript { Transcript }

const overlaps = 4000

type Shape = line_for_each_speaker | story_and_listener | chain_of_turns | notes_throughout

fn type_out(shape: Shape) -> Text {
  story = `and then{DH=d} we{V=i} were [walkin'{ING=in} home] `.repeat(overlaps)
  match shape {
    :line_for_each_speaker => "A: {story}\nB: {"oh [yes] ".repeat(overlaps)}"
    :story_and_listener => "A: {story}\n{"B: oh [yes]\n".repeat(overlaps)}"
    :chain_of_turns => "B: [so]\n{"A: [oh] and [we]\nB: [oh] and [we]\n".repeat(overlaps / 2 - 1)}A: [oh] [we]\nB: [oh]"
    :notes_throughout =>
      "A: {story}\n{"((hm))\nB: oh [yes]\n".repeat(overlaps)}{"((hm))\n".repeat(overlaps)}"
  }
}

test "a long conversation is set out and listed in good time, whatever its shape" {
  set_time_limit(120s)
  transcript = Transcript.read(type_out(each(Shape.all)))
  expect transcript.overlap_count() == overlaps and transcript.problems.is_empty()
  expect score_of(transcript, 240).sum(system => system.bands.size) == overlaps
  for example in examples_in(transcript.lines) {
    expect context_of(example, transcript).word is "then" | "we" | "walkin'"
  }
}

test "all but the first line of a long conversation is quoted in good time, whatever its shape" {
  set_time_limit(120s)
  shape = each(Shape.all)
  transcript = Transcript.read(type_out(shape))
  text = excerpt_text(Excerpt.of(transcript, "2", "{transcript.lines.size}", 240))
  cut = if shape is :chain_of_turns { 1 } else { overlaps }
  expect text.count("[") == 2 * overlaps - cut and text.count("outside the excerpt") == cut
}
