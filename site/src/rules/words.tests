// Where one word ends and the next begins decides which word a tag is on, how its example is listed
// and what the editor's buttons change. These try each way of parting words on all three.
import ./context { context_of }
import ./edits { Command, Span, edit_for }
import ./tally { examples_in }
import ./tokens { Tag }
import ./transcript { Transcript }

table Parting     | typed: Str {
  space           | " "
  pause           | "(0.5)"
  short_pause     | "(.)"
  note            | "((hm))"
  overlaps        | "]["
  numbered        | "][#2 "
  space_then_open | " ["
  open_then_space | "[ "
  close           | "], "
}

// Each example's word and tag.
fn listed(line: Str) -> List<Text> {
  transcript = Transcript.read(line)
  examples_in(transcript.lines).map(example => {
    "{context_of(example, transcript).word}{example.tag.typed()}"
  })
}

fn three(words: [Text], first: Parting, second: Parting) -> Text {
  "A: {words[0]}{first.typed}{words[1]}{second.typed}{words[2]}"
}

test "an example is listed under its own word, whatever parts that from the next" {
  words: List<Text> = [`car{R=r}`, `fa[r{R=ah}`, `jar{R=r?}`]
  expect listed(three(words, each(Parting.all), each(Parting.all))) == words
}

test "a tag that's parted from the word before it is on no word" {
  parting = each(Parting.all.filter(parting => parting is not :note))
  expect listed("A: she{parting.typed}\{BE=zero} nice") == [`∅{BE=zero}`]
}

test "a button changes the tag of the word that the caret is in, and no other" {
  (first, second) = (each(Parting.all), each(Parting.all))
  choose = Command.tag(Tag { variable: "R", variant: "0" })
  for (before, command, after) in [
    ("far", copy choose, `far{R=0}`),
    (`far{R=r}`, copy choose, `far{R=0}`),
    (`far{R=r}`, Command.toggle_doubt, `far{R=r?}`),
  ] {
    line = three([`car{R=r}`, before, `jar{R=r}`], first, second)
    caret = line.cut('f').0.size + 1
    change = edit_for(command, line, Span { from: caret, to: caret }) else panic("it has a word")
    edited = "{line[..change.replaced.from]}{change.text}{line[change.replaced.to..]}"
    expect edited == three([`car{R=r}`, after, `jar{R=r}`], first, second)
  }
}
