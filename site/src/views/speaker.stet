import unicode
import ../state/conversation

const hues = 6

live name_keys = conversation.transcript.speakers.map(name => unicode.name_key(name))

// A class that sets --voice to the speaker's color.
pub fn voice_class(speaker: Str) -> HtmlName {
  at = @name_keys.find(unicode.name_key(speaker)) else return "voice-none"
  "voice-{at % hues + 1}"
}

pub fn speaker_name(speaker: Str) -> Text {
  if speaker.is_empty() { "Unnamed" } else { speaker }
}

pub view Speaker(name: Str) {
  <span class="speaker-name {voice_class(name)}">{speaker_name(name)}</span>
}
