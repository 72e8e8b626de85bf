// What a study needs from one conversation. Reading one is slow, so this is kept until its text
// changes.
import ./transcript { Transcript }

pub type Digest { pub readonly source: Text, pub readonly problem_count: Int }

pub fn Digest.read(source: Str) -> Digest {
  transcript = Transcript.read(source)
  Digest { source, problem_count: transcript.problems.size }
}
