// Proofs that a study's counts are the sums of its conversations' own.
import ./digest { Citation, Digest, speaker_key }
import ./groups { Cell, Grouping }
import ./settings { Selection }
import ./study { Conversation, Study }
import ./tally { Example, are_distinct, examples_in, parts_add_up }
import ./transcript { Transcript }

// How many of these examples a speaker has of a variant, or with none, of the whole variable.
spec fn count_in(citations: [Citation], speaker: Text, variable: Text, variant: Text?) -> Int {
  citations.count(
    it => it.speaker == speaker and tally.Cell { variable, variant }.includes(it.example)
  )
}

// A speaker's count in the study is the sum of their counts in the ticked conversations, unless
// they're left out.
pub proof fn counts_are_sums(
  conversations: [Conversation],
  selection: Selection,
  study: Study,
  grouping: Grouping,
  speaker: Text,
  variable: Text,
  variant: Text?,
) {
  require study.is_of(conversations, selection) and grouping.is_by(none, study)

  spec ticked = conversations.filter(it => not selection.unticked.has(it.id))
  spec count = Cell { variable, group: :speaker(speaker), variant }.count(study, grouping)
  claim count
    == if selection.left_out.has(speaker) {
      0
    } else {
      ticked.sum(it => count_in(it.digest.citations, speaker, variable, variant))
    }

  // By speaker, a row has just that speaker's examples.
  prove count == count_in(study.citations, speaker, variable, variant)
  leaving_out_spares_others(
    ticked.flat_map(it => it.digest.citations),
    selection,
    speaker,
    variable,
    variant,
  )
  conversations_add_up(ticked, speaker, variable, variant)
}

// And their count in a conversation is the one in its own table, whose `rows` are as `headings`
// claims. They have one of those at most, apart from "Unnamed", which can also be typed as a name.
pub proof fn digests_agree_with_tables(
  digest: Digest,
  examples: [Example],
  rows: [Text],
  speaker: Text,
  variable: Text,
  variant: Text?,
) {
  require examples == examples_in(Transcript.read(digest.source).lines)
  require are_distinct(rows) and every name in rows { speaker_key(name) returns _ }
  require every example in examples {
    if tally.Cell { variable }.includes(example) { rows.has(example.speaker) }
  }

  spec own_rows = rows.filter(name => speaker_key(name) == speaker)
  claim count_in(digest.citations, speaker, variable, variant)
    == own_rows.sum(name => tally.Cell { variable, speaker: name, variant }.count(examples))

  prove examples == digest.citations.map(it => it.example)
  prove every it in digest.citations {
    if tally.Cell { variable }.includes(it.example) {
      own_rows.has(it.example.speaker) == (it.speaker == speaker)
    }
  }

  parts_add_up(
    examples,
    own_rows,
    example => example.speaker,
    example => tally.Cell { variable, variant }.includes(example),
    name => tally.Cell { variable, speaker: name, variant }.count(examples),
  )
}

proof fn leaving_out_spares_others(
  said: [Citation],
  selection: Selection,
  speaker: Text,
  variable: Text,
  variant: Text?,
) {
  claim count_in(
    said.filter(it => not selection.left_out.has(it.speaker)),
    speaker,
    variable,
    variant,
  ) == if selection.left_out.has(speaker) { 0 } else { count_in(said, speaker, variable, variant) }

  if said.size > 0 {
    leaving_out_spares_others(said[..said.size - 1], selection, speaker, variable, variant)
  }
}

proof fn conversations_add_up(
  ticked: [Conversation],
  speaker: Text,
  variable: Text,
  variant: Text?,
) {
  claim count_in(ticked.flat_map(it => it.digest.citations), speaker, variable, variant)
    == ticked.sum(it => count_in(it.digest.citations, speaker, variable, variant))

  if ticked.size > 0 {
    conversations_add_up(ticked[..ticked.size - 1], speaker, variable, variant)
  }
}
