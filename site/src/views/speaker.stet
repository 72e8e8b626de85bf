import unicode
import ../rules/tally { speaker_name }
import ../state/conversation

const hues = 6

live name_keys = conversation.transcript.speakers.map(name => unicode.name_key(name))

// A class that sets --voice to the speaker's color.
pub fn voice_class(speaker: Str) -> HtmlName {
  at = @name_keys.find(unicode.name_key(speaker)) else return "voice-none"
  "voice-{at % hues + 1}"
}

pub view Speaker(name: Str) {
  <span class="speaker-name {voice_class(name)}">{speaker_name(name)}</span>
}
