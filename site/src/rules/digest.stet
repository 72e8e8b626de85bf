// What a study needs from one conversation. Reading one is slow, so this is kept until its text
// changes.
import unicode
import ./context { Context, context_of }
import ./tally { Example, examples_in, speaker_name }
import ./transcript { Transcript }

// What a speaker is known by, in whichever conversation.
pub fn speaker_key(name: Str) -> Text { unicode.name_key(speaker_name(name)) }

// An example, with what it takes to show it away from its conversation. `conversation` is an id,
// and `speaker` is a key.
pub data Citation { conversation: Text, speaker: Text, example: Example, context: Context }

// `names` has everyone who speaks, and "Unnamed" if a tag has no speaker.
pub type Digest {
  pub readonly source: Text,
  pub readonly problem_count: Int,
  pub readonly names: List<Text>,
  pub readonly citations: List<Citation>,
}
  // It has the very examples that the conversation's own tables count.
  claim @citations.map(it => it.example) == examples_in(Transcript.read(@source).lines)
  claim every citation in @citations {
    citation.speaker == speaker_key(citation.example.speaker)
      and any name in @names { unicode.name_key(name) == citation.speaker }
  }

pub fn Digest.read(id: Str, source: Str) -> Digest {
  claim result.source == source
    and every citation in result.citations { citation.conversation == id }

  transcript = Transcript.read(source)
  examples = examples_in(transcript.lines)
  names = Set.of(transcript.speakers + examples.map(example => example.speaker))
  Digest {
    source,
    problem_count: transcript.problems.size,
    names: names.map(name => speaker_name(name)),
    citations: examples.map(example => Citation {
      conversation: id,
      speaker: speaker_key(example.speaker),
      example,
      context: context_of(example, transcript),
    }),
  }
}
