import ../state/conversation

const hues = 6

// A class that sets --voice to the speaker's color.
pub fn voice_class(speaker: Str) -> HtmlName {
  at = conversation.transcript.speakers.find_where(name => name == speaker) else return "voice-none"
  "voice-{at % hues + 1}"
}

pub fn speaker_name(speaker: Str) -> Text {
  if speaker.is_empty() { "Unnamed" } else { speaker }
}

pub view Speaker(name: Str) {
  <span class="speaker-name {voice_class(name)}">{speaker_name(name)}</span>
}
