// What's worked out from the conversation that's open.
import ./library
import ../rules/tally { examples_in }
import ../rules/transcript { Transcript }

pub live source: Text = library.open.source
pub live transcript = Transcript.read(@source)
pub live examples = examples_in(@transcript.lines)
