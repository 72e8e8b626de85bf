// The conversations that are saved in this browser, and which of them is open.
import json { Json }
import page
import storage
import ./undo

const sample_source: Str = embed "../sample.txt"
const sample_id = "sample"

pub data Saved { title: Text, source: Text, edited_at_ms: Int = 0 }
Saved is Json

pub fn Saved.name(self) -> Text {
  if @title.is_blank() { "Untitled" } else { @title.trim() }
}

pub fn sample() -> Saved {
  Saved { title: "Alder Street bus stop", source: sample_source.trim_end() }
}

live records = storage.records<Saved>("conversations")
live last_opened = storage.slot("last-opened", Text(""))

// Each tab keeps to its own choice, and only starts from the one that was saved.
var chosen_id: Text = @last_opened.value

pub live is_loading = @records.is_loading
pub live all = @records.all

// Each one's id and name, with the most recently edited first.
pub live listing = @records.all
  .map((id, saved) => (-saved.edited_at_ms, copy id, saved.name()))
  .sorted()
  .map(((_, id, name)) => (copy id, copy name))

// An empty library shows the sample, which is saved once it's edited.
pub live open_id: Text = if @records.all.has(@chosen_id) {
  @chosen_id
} else {
  @listing.first()?.0 else sample_id
}

pub live open: Saved = @records.all.get(@open_id) else sample()
pub live is_open_saved = @records.all.has(@open_id)

// A tab whose choice has been deleted falls back on the latest conversation. That becomes its
// choice, or it would move again at each save in another tab.
task keep_to_fallback {
  restart on @open_id, @is_open_saved

  if @is_open_saved { @chosen_id = @open_id }
}

// The editor and the title's field are keyed by this.
pub live edition = undo.edition(@open)

pub fn choose(id: Str) {
  @chosen_id = id
  @last_opened.set(id)
}

pub fn add(saved: Saved) { save(page.uuid(), saved) }

pub fn set_source(source: Str) { save(@open_id, Saved { ..@open, source }) }

pub fn set_title(title: Str) { save(@open_id, Saved { ..@open, title }) }

fn save(id: Str, saved: Saved) {
  stamped = Saved { ..saved, edited_at_ms: Clock.now().ms() }
  @records.set(id, stamped)
  @edition.note_typed(stamped)
  if id != @chosen_id { choose(id) }
}

// Returns what was removed, so that it can be restored.
pub fn remove_open() -> Saved {
  removed = @open
  @records.remove(@open_id)
  removed
}

// Returns its id. That's the old one, unless the sample has been saved under it since.
pub fn restore(old_id: Str, saved: Saved) -> Text {
  id = if @records.all.has(old_id) { page.uuid() } else { old_id }
  save(id, saved)
  id
}
