// Lemmas about sorting runs into rows.
part of systems

pub proof fn has_same_runs(a: [Run], b: [Run], run: Run) {
  require have_same_runs(a, b)
  claim a.has(run) == b.has(run)

  prove runs_by(run.speaker, a).has(run) == a.has(run)
}

// Putting a run ahead of other people's doesn't change anyone's order.
proof fn passes_others(above: [Run], below: [Run], run: Run) {
  require every other in below { other.speaker != run.speaker }
  claim have_same_runs(above + [run] + below, above + below + [run])

  prove runs_by(run.speaker, below).is_empty()
}

proof fn adds_to_system(before: [System], after: [System], run: Run) {
  spec number = run.spot.system

  require 0 <= number < before.size
    and after == before.with_item_at(number, after[number])
    and after.size == before.size
  require are_filed(before) and every placed in runs_in(before) { may_follow(placed, run) }
  require have_same_runs(after[number].runs(), before[number].runs() + [run])

  claim have_same_runs(runs_in(after), runs_in(before) + [run])

  (above, below) = (runs_in(before[..number]), runs_in(before[number + 1..]))
  prove runs_in(before) == above + before[number].runs() + below
  prove runs_in(after) == above + after[number].runs() + below
  prove every system in before[number + 1..] {
    every placed in system.runs() { placed.spot.system > number }
  }

  prove every placed in below { placed.spot.system > number }
  passes_others(above + before[number].runs(), below, run)
}

// Whether the run is some of the phrase.
spec fn is_from(run: Run, phrase: Phrase) -> Bool {
  run.line == phrase.line and run.speaker == phrase.speaker
}

pub proof fn comes_from_a_bar(score: [SetBar], bars: [Bar], page: Columns, run: Run) {
  require wraps(score, bars, page) and runs_of(score).has(run)
  claim fits(run, page) and any set in score { ends_by([run], set.end) }
  claim any cue in bars.flat_map(bar => bar.cues) { is_from(run, cue.phrase) }

  last = score.size - 1
  if runs_of(score[..last]).has(run) {
    comes_from_a_bar(score[..last], bars[..last], page, run)
  } else {
    prove any runs in score[last].voices { runs.has(run) }
  }
}

pub proof fn wrapping_keeps_order(score: [SetBar], bars: [Bar], page: Columns) {
  require wraps(score, bars, page) and are_in_line_order(bars.flat_map(bar => bar.cues))
  claim are_in_order(runs_of(score))

  if score.size > 0 {
    last = score.size - 1
    (earlier, set, bar) = (runs_of(score[..last]), score[last], bars[last])
    runs = set.voices.flat_map(runs => runs)
    cues = bars[..last].flat_map(each => each.cues)
    line_order_splits(cues, bar.cues)
    wrapping_keeps_order(score[..last], bars[..last], page)
    bar_keeps_order(set.voices, bar.cues, set.start, page)
    prove every run in earlier {
      ends_by([run], set.start) and any cue in cues { is_from(run, cue.phrase) }
    } by {
      comes_from_a_bar(score[..last], bars[..last], page, run)
    }

    order_joins(earlier, runs)
  }
}

proof fn line_order_splits(a: [Cue], b: [Cue]) {
  require are_in_line_order(a + b)
  claim are_in_line_order(a) and are_in_line_order(b)
  claim every early in a {
    every late in b { is_in_line_order(early.phrase, late.phrase) }
  }
}

proof fn order_joins(a: [Run], b: [Run]) {
  require are_in_order(a) and are_in_order(b)
  require every early in a {
    every late in b { may_follow(early, late) }
  }

  claim are_in_order(a + b)
}

proof fn bar_keeps_order(voices: [List<Run>], cues: [Cue], start: Spot, page: Columns) {
  require voices.size == cues.size
    and every at, runs in voices { spells(runs, cues[at].phrase, start, page) }
  require every j in 0..cues.size {
    every i in 0..j {
      cues[i].phrase.speaker != cues[j].phrase.speaker
        and cues[i].phrase.line != cues[j].phrase.line
    }
  }

  claim are_in_order(voices.flat_map(runs => runs))

  if voices.size > 0 {
    last = voices.size - 1
    bar_keeps_order(voices[..last], cues[..last], start, page)
    order_joins(voices[..last].flat_map(runs => runs), voices[last])
  }
}
