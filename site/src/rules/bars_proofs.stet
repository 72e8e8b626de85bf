// Lemmas about the order of bars, and about which phrases end up alone.
part of bars

proof fn going_first_keeps_order(moment: Int, cues: [Cue], speaker: Str) {
  require can_begin(moment, cues)
  claim cues_by(speaker, cues.filter(cue => cue.moment == moment))
      + cues_by(speaker, cues.filter(cue => cue.moment != moment))
    == cues_by(speaker, cues)

  if cues.size > 0 {
    going_first_keeps_order(moment, cues[..cues.size - 1], speaker)
  }
}

spec fn earliest(times: [Int], cues: [Cue]) -> Int {
  require cues.size > 0
  claim 0 <= result < cues.size
  claim every cue in cues { time_of(cues[result], times) <= time_of(cue, times) }

  last = cues.size - 1
  if last == 0 { return 0 }
  before = earliest(times, cues[..last])
  if time_of(cues[before], times) <= time_of(cues[last], times) { before } else { last }
}

pub proof fn has_same_cues(bars: [Bar], cues: [Cue], cue: Cue) {
  require arranges(bars, cues)
  claim cues.has(cue) == any bar in bars { bar.cues.has(cue) }

  prove cues_by(cue.phrase.speaker, bars.flat_map(bar => bar.cues)).has(cue)
    == bars.flat_map(bar => bar.cues).has(cue)
}

proof fn lone_partner_crosses(bars: [Bar], pairing: Pairing, lone: Int, at: Int) {
  require arranges(bars, pairing.cues) and 0 <= lone < bars.size and 0 <= at < pairing.cues.size
  require bars[lone].cues == [pairing.cues[at]]
  claim is_alone(at, pairing.cues) or do_cross(pairing.cues)

  prove every other, cue in pairing.cues {
    if other != at and cue.moment == pairing.cues[at].moment { do_cross(pairing.cues) }
  } by {
    has_same_cues(bars, pairing.cues, cue)
  }
}

pub proof fn arranging_keeps_line_order(bars: [Bar], cues: [Cue]) {
  require arranges(bars, cues) and are_in_line_order(cues)
  claim are_in_line_order(bars.flat_map(bar => bar.cues))

  heard = bars.flat_map(bar => bar.cues)
  prove every j in 0..heard.size {
    every i in 0..j { is_in_line_order(heard[i].phrase, heard[j].phrase) }
  } by {
    has_same_cues(bars, cues, heard[i])
    has_same_cues(bars, cues, heard[j])
    speaker = heard[i].phrase.speaker
    prove are_in_line_order(cues_by(speaker, cues))
  }
}
