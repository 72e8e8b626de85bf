// The study's settings, and what's worked out from them and the saved conversations.
import storage
import ./library
import ./screen
import ../rules/details { Detail, Refusal }
import ../rules/digest { Digest }
import ../rules/settings { Settings }
import ../rules/study as rules { Conversation, Study }

live saved = storage.slot("study", Settings {}, area: :unsent)

pub live selection = @saved.value.selection
pub live details = @saved.value.details

var digests = Map<Text, Digest>()

// The conversations as they were when the study was last showing. Everything else follows from
// this and not from the library, so typing costs the study nothing.
pub var conversations = List<Conversation>()

// How many conversations are still to be read.
pub var unread = 0

task read_conversations {
  run while screen.is_in_study
  restart on library.all

  all = library.all
  @digests.retain((id, digest) => all.get(id)?.source == digest.source)
  for id, conversation in all {
    if @digests.has(id) { continue }
    @digests[id] = Digest.read(id, conversation.source)
    @unread = all.size - @digests.size

    // Dozens of long ones take seconds, so the page is drawn between them.
    if @unread > 0 { await sleep(1ms) }
  }

  @unread = 0
  @conversations =
    rules.by_title(all.map((id, it) => Conversation { id, title: it.name(), digest: @digests[id] }))
}

pub live current = Study.of(@conversations, @selection)
pub live titles = @current.titles()
pub live names = @current.names()
pub live warnings = rules.warnings(@current.ticked)

pub fn set_ticked(id: Text, is_ticked: Bool) {
  @saved.change(it => it.selection.set_ticked(id, is_ticked))
}

pub fn set_left_out(speaker: Text, is_left_out: Bool) {
  @saved.change(it => it.selection.set_left_out(speaker, is_left_out))
}

pub fn add_detail(name: Text) -> Refusal? { @saved.change(it => it.details.add(name)) }

pub fn rename_detail(id: Int, name: Text) -> Refusal? {
  @saved.change(it => it.details.rename(id, name))
}

pub fn remove_detail(id: Int) -> Detail? { @saved.change(it => it.details.remove(id)) }

pub fn restore_detail(removed: Detail) { @saved.change(it => it.details.restore(removed)) }

pub fn set_value(id: Int, speaker: Text, value: Text) {
  @saved.change(it => it.details.set_value(id, speaker, value))
}
