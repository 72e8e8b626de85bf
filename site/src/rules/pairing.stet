// Works out which overlap marks belong together.
//
// A passage is a run of lines in which each one after the first joins an overlap that's above it.
// Marks only pair within a passage, so one that's forgotten can't shift all the pairs below it.
import ./lines { Phrase }

// Phrases that have the same `moment` begin together.
pub data Cue { phrase: Phrase, moment: Int }

// Whether two phrases are marked as the same kind of overlap, by different people.
pub fn may_overlap(a: Phrase, b: Phrase) -> Bool {
  a.mark is not :solo and a.mark == b.mark and a.speaker != b.speaker
}

// The cues of one passage, in the order that they were typed.
pub type Pairing { pub readonly cues: List<Cue> = [], shared_moments: Set<Int> = Set() }
  claim every cue in @cues { cue.moment < @cues.size }
  // Only marked speech overlaps, and nobody overlaps themselves.
  claim every j in 0..@cues.size {
    every i in 0..j {
      if @cues[i].moment == @cues[j].moment { may_overlap(@cues[i].phrase, @cues[j].phrase) }
    }
  }

pub fn Pairing.phrases(self) -> List<Phrase> { @cues.map(cue => cue.phrase) }

pub fn Pairing.is_shared(self, moment: Int) -> Bool { @shared_moments.has(moment) }

// A plain mark answers the earliest plain one of someone else's that's still waiting. A numbered
// mark joins the latest overlap with that number, unless its speaker is already in it.
fn Pairing.moment_to_join(self, phrase: Phrase) -> Int? {
  partner = try match phrase.mark {
    :solo => none
    :plain =>
      @cues.find_where(cue => may_overlap(cue.phrase, phrase) and not @is_shared(cue.moment))
    :numbered(_) => @cues.find_last_where(cue => cue.phrase.mark == phrase.mark)
  }

  moment = @cues[partner].moment
  if @cues.any(cue => cue.moment == moment and not may_overlap(cue.phrase, phrase)) { return none }
  moment
}

fn Pairing.add(edit self, phrase: Phrase) {
  claim @phrases() == old @phrases() + [phrase]

  joined = @moment_to_join(phrase)
  if joined is some(moment) { @shared_moments.add(moment) }
  @cues.push(Cue { phrase, moment: joined else @cues.size })
}

fn Pairing.add_line(edit self, line: [Phrase]) {
  claim @phrases() == old @phrases() + line

  for phrase in line { @add(phrase) }
}

// Takes the phrases of each line, and gives a Pairing for each passage.
pub fn pair_up(lines: [List<Phrase>]) -> List<Pairing> {
  claim result.flat_map(passage => passage.phrases()) == lines.flat_map(line => line)

  var passages = List<Pairing>(), current = Pairing {}
  for at, line in lines {
    invariant passages.flat_map(passage => passage.phrases()) + current.phrases()
      == lines[..at].flat_map(line => line)

    if line.is_empty() { continue }
    joins = line.any(phrase => current.moment_to_join(phrase) is not none)
    if not joins and not current.cues.is_empty() {
      passages.push(replace(edit current, Pairing {}))
    }

    current.add_line(line)
  }

  if not current.cues.is_empty() { passages.push(current) }
  passages
}
