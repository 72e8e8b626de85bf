// The conversation that's open, and what's worked out from it.
import ../rules/tally { examples_in }
import ../rules/transcript { Transcript }

const sample: Str = embed "../sample.txt"

pub var source: Text = sample.trim_end()

pub live transcript = Transcript.read(@source)
pub live examples = examples_in(@transcript.lines)

pub fn set_source(typed: Str) { @source = typed }
