// Who holds the floor, from the beginning of a conversation to its end. There's no recording to
// take times from, so a phrase is taken to last as long as it's wide.
import ./pieces { Piece }
import ./transcript { Transcript }

// This is about the pace of ordinary speech.
const columns_a_second = 15

// `from` and `to` count columns, as if the transcript were never wrapped.
pub data Stretch { line: Int, speaker: Text, from: Int, to: Int, is_overlap: Bool }

// The stretches are in the order that they begin.
pub data Floor { stretches: List<Stretch> = [], length: Int = 0 }

pub fn floor_of(transcript: Transcript) -> Floor {
  var floor = Floor {}
  for passage in transcript.passages {
    for bar in passage.bars {
      from = floor.length
      for cue in bar.cues {
        (line, speaker) = (cue.phrase.line, cue.phrase.speaker)
        to = from + cue.phrase.pieces.sum(length_of)
        floor.stretches.push(Stretch { line, speaker, from, to, is_overlap: bar.is_overlap() })
        floor.length = max(floor.length, to)
      }
    }
  }

  floor
}

fn length_of(piece: Piece) -> Int {
  match piece.style {
    :pause(milliseconds) => max(1, milliseconds * columns_a_second / 1000)
    else => piece.advance()
  }
}

// The line that has most recently begun a phrase at this column.
pub fn Floor.line_at(self, column: Int) -> Int? {
  begun = @stretches.partition_point(stretch => stretch.from <= column)
  @stretches.get(begun - 1)?.line
}
