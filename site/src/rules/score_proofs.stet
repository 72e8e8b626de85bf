// Lemmas that carry each step's claims through to the rows.
part of score

spec fn bars_in(passages: [Passage]) -> [Bar] { passages.flat_map(passage => passage.bars) }

spec fn cues_in(bars: [Bar]) -> [Cue] { bars.flat_map(bar => bar.cues) }

pub spec fn said_on(runs: [Run]) -> [Said] {
  runs.flat_map(run => said(run.line, run.speaker, run.pieces))
}

spec fn said_of(cues: [Cue]) -> [Said] { cues.flat_map(cue => cue.phrase.said()) }

spec fn say_the_same(a: [Said], b: [Said]) -> Bool {
  every speaker: Text { said_by(speaker, a) == said_by(speaker, b) }
}

spec fn draws(systems: [System], bars: [Bar], page: Columns) -> Bool {
  say_the_same(said_in(systems), said_of(cues_in(bars)))
    and (every bar in bars { lines_up(systems, bar) })
    and every system in systems { is_legible(system, page) and stacks_only(system, bars) }
}

proof fn drawings_join(a: [System], a_bars: [Bar], b: [System], b_bars: [Bar], page: Columns) {
  require draws(a, a_bars, page) and draws(b, b_bars, page)
  claim draws(a + b, a_bars + b_bars, page)
}

proof fn runs_by_say(speaker: Text, runs: [Run]) {
  claim said_by(speaker, said_on(runs)) == said_on(runs_by(speaker, runs))

  if runs.size > 0 { runs_by_say(speaker, runs[..runs.size - 1]) }
}

proof fn cues_by_say(speaker: Text, cues: [Cue]) {
  claim said_by(speaker, said_of(cues)) == said_of(cues_by(speaker, cues))

  if cues.size > 0 { cues_by_say(speaker, cues[..cues.size - 1]) }
}

proof fn runs_say(runs: [Run], line: Int, speaker: Text) {
  require every run in runs { run.line == line and run.speaker == speaker }
  claim said_on(runs) == said(line, speaker, runs.flat_map(run => run.pieces))

  if runs.size > 0 { runs_say(runs[..runs.size - 1], line, speaker) }
}

proof fn voices_say(voices: [List<Run>], cues: [Cue], start: Spot, page: Columns) {
  require voices.size == cues.size
    and every at, runs in voices { spells(runs, cues[at].phrase, start, page) }
  claim said_on(voices.flat_map(runs => runs)) == said_of(cues)

  if voices.size > 0 {
    last = voices.size - 1
    voices_say(voices[..last], cues[..last], start, page)
    runs_say(voices[last], cues[last].phrase.line, cues[last].phrase.speaker)
  }
}

proof fn wrapping_says_it_all(score: [SetBar], bars: [Bar], page: Columns) {
  require wraps(score, bars, page)
  claim said_on(runs_of(score)) == said_of(cues_in(bars))

  if score.size > 0 {
    last = score.size - 1
    wrapping_says_it_all(score[..last], bars[..last], page)
    voices_say(score[last].voices, bars[last].cues, score[last].start, page)
  }
}

proof fn run_is_in_its_system(systems: [System], run: Run) {
  require are_filed(systems) and runs_in(systems).has(run)
  claim 0 <= run.spot.system < systems.size and systems[run.spot.system].runs().has(run)
}

proof fn bar_lines_up(systems: [System], score: [SetBar], bars: [Bar], page: Columns, at: Int) {
  require wraps(score, bars, page) and 0 <= at < bars.size
  require are_filed(systems) and have_same_runs(runs_in(systems), runs_of(score))
  claim lines_up(systems, bars[at])

  start = score[at].start
  prove every voice, cue in bars[at].cues {
    0 <= start.system < systems.size
      and has_at(systems[start.system], start.column, cue.phrase.line, cue.phrase.pieces[0])
  } by {
    runs = score[at].voices[voice]
    first = runs[0]
    prove spells(runs, cue.phrase, start, page) and fits(first, page)
    prove cue.phrase.pieces == first.pieces + runs[1..].flat_map(run => run.pieces)
    prove runs_of(score).has(first)
    has_same_runs(runs_in(systems), runs_of(score), first)
    run_is_in_its_system(systems, first)
  }
}

proof fn own_order_holds(runs: [Run], speaker: Text) {
  require are_in_order(runs_by(speaker, runs))
  claim every j in 0..runs.size {
    every i in 0..j {
      if runs[i].speaker == speaker and runs[j].speaker == speaker { may_follow(runs[i], runs[j]) }
    }
  }

  if runs.size > 0 { own_order_holds(runs[..runs.size - 1], speaker) }
}

proof fn system_is_legible(
  systems: [System],
  score: [SetBar],
  bars: [Bar],
  page: Columns,
  at: Int,
) {
  require wraps(score, bars, page) and are_in_order(runs_of(score)) and 0 <= at < systems.size
  require are_filed(systems) and have_same_runs(runs_in(systems), runs_of(score))
  claim is_legible(systems[at], page)

  (all, above, runs) = (runs_in(systems), runs_in(systems[..at]), systems[at].runs())
  prove all == above + runs + runs_in(systems[at + 1..])
  prove every i, run in runs { all[above.size + i] == run and run.spot.system == at }
  prove every run in runs { fits(run, page) } by {
    has_same_runs(all, runs_of(score), run)
    comes_from_a_bar(score, bars, page, run)
  }

  prove every j in 0..runs.size {
    every i in 0..j {
      runs[i].speaker != runs[j].speaker or may_follow(runs[i], runs[j])
    }
  } by {
    prove are_in_order(runs_by(runs[i].speaker, runs_of(score)))
    own_order_holds(all, runs[i].speaker)
    prove all[above.size + i] == runs[i] and all[above.size + j] == runs[j]
  }
}

spec fn lies_within(run: Run, set: SetBar) -> Bool {
  set.start.is_at_or_before(run.spot) and ends_by([run], set.end)
}

proof fn run_lies_in_its_bar(score: [SetBar], bars: [Bar], page: Columns, run: Run) {
  require wraps(score, bars, page) and runs_of(score).has(run)
  claim any at, set in score { lies_within(run, set) and is_said_in(run, bars[at]) }

  last = score.size - 1
  if runs_of(score[..last]).has(run) {
    run_lies_in_its_bar(score[..last], bars[..last], page, run)
  } else {
    prove any runs in score[last].voices { runs.has(run) }
  }
}

proof fn system_stacks_only(
  systems: [System],
  score: [SetBar],
  bars: [Bar],
  page: Columns,
  at: Int,
) {
  require wraps(score, bars, page) and 0 <= at < systems.size
  require are_filed(systems) and have_same_runs(runs_in(systems), runs_of(score))
  claim stacks_only(systems[at], bars)

  runs = systems[at].runs()
  prove every run in runs { runs_of(score).has(run) and run.spot.system == at } by {
    has_same_runs(runs_in(systems), runs_of(score), run)
  }

  prove every a in runs {
    every b in runs { are_side_by_side(a, b) or share_a_bar(a, b, bars) }
  } by {
    run_lies_in_its_bar(score, bars, page, a)
    run_lies_in_its_bar(score, bars, page, b)
  }
}

proof fn rows_draw_bars(systems: [System], score: [SetBar], bars: [Bar], page: Columns) {
  require wraps(score, bars, page) and are_in_line_order(cues_in(bars))
  require are_filed(systems) and have_same_runs(runs_in(systems), runs_of(score))
  claim draws(systems, bars, page)

  wrapping_says_it_all(score, bars, page)
  prove every speaker: Text {
    said_by(speaker, said_in(systems)) == said_by(speaker, said_on(runs_of(score)))
  } by {
    runs_by_say(speaker, runs_in(systems))
  }

  wrapping_keeps_order(score, bars, page)
  prove every at, bar in bars { lines_up(systems, bar) } by {
    bar_lines_up(systems, score, bars, page, at)
  }

  prove every at, system in systems { is_legible(system, page) and stacks_only(system, bars) } by {
    system_is_legible(systems, score, bars, page, at)
    system_stacks_only(systems, score, bars, page, at)
  }
}

proof fn phrases_of_say(cues: [Cue]) {
  claim cues.map(cue => cue.phrase).flat_map(phrase => phrase.said()) == said_of(cues)

  if cues.size > 0 { phrases_of_say(cues[..cues.size - 1]) }
}

proof fn arranging_says_it_all(passages: [Passage], speaker: Text) {
  claim said_by(speaker, said_of(cues_in(bars_in(passages)))) == said_by(
    speaker,
    passages
      .map(passage => passage.pairing)
      .flat_map(pairing => pairing.phrases())
      .flat_map(phrase => phrase.said()),
  )

  if passages.last() is some(last) {
    arranging_says_it_all(passages[..passages.size - 1], speaker)
    cues_by_say(speaker, cues_in(last.bars))
    cues_by_say(speaker, last.pairing.cues)
    phrases_of_say(last.pairing.cues)
  }
}

proof fn passages_say_it_all(transcript: Transcript) {
  spec heard = said_of(cues_in(bars_in(transcript.passages)))
  spec typed = transcript.lines.flat_map(line => line.said())
  claim say_the_same(heard, typed)

  prove every speaker: Text { said_by(speaker, heard) == said_by(speaker, typed) } by {
    arranging_says_it_all(transcript.passages, speaker)
  }
}
