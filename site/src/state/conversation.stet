// The conversation that's open, and what's worked out from it.
import ../rules/transcript { Transcript }

const sample: Str = embed "../sample.txt"

pub var source: Text = sample.trim_end()

pub live transcript = Transcript.read(@source)

pub fn set_source(typed: Str) { @source = typed }
