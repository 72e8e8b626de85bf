// The controls that name, switch, add and delete conversations.
import icons { Icon }
import uploads
import widgets/menus { Menu, MenuItem, RadioItem }
import widgets/toasts
import ../state/library { Saved }
import ../state/screen
import ../state/study

// This is about three hours of talk. Much more would make the page too slow to use.
const largest_file_kb = 250

pub view Shelf() {
  <div class="shelf">
    <input
      id="title"
      aria-label="Title"
      placeholder="Untitled"
      maxlength="80"
      key={(library.open_id, library.edition.number)}
      value={library.open.title}
      on.input={library.set_title(value)}
    />
    <p class="printed-title">{library.open.title}</p>
    <Menu class="ghost" aria-label="Conversations">
      view label() {
        <Icon name={icons.library}/>
        <span class="wide-only">"Conversations"</span>
      }
      for (id, name) in library.listing key id {
        <RadioItem checked={id == library.open_id} on.click={library.choose(id)}>{name}</RadioItem>
      }
      if not library.listing.is_empty() { <hr/> }
      <MenuItem on.click={begin()}>"New conversation"</MenuItem>
      <MenuItem on.click={library.add(library.sample())}>"Add a copy of the sample"</MenuItem>
      if library.is_open_saved {
        <MenuItem on.click={delete()}>"Delete this conversation"</MenuItem>
      }
    </Menu>
    <uploads.FileButton
      class="ghost"
      aria-label="Open a file"
      accept=".txt,text/plain"
      on.files={for file in value { open_file(file) }}
    >
      <Icon name={icons.folder_open}/>
      <span class="wide-only">"Open a file"</span>
    </uploads.FileButton>
  </div>
}

fn begin() {
  library.add(Saved { title: "", source: "" })
  screen.show(:write)
  Window.focus("source")
}

action delete() {
  overlap if running

  id = library.open_id
  was_ticked = study.selection.is_ticked(id)
  removed = library.remove_open()

  // The sample's id can be used again, and whatever has it next starts ticked.
  study.set_ticked(id, true)
  if await toasts.show_with_button("Deleted “{removed.name()}”", "Undo") {
    study.set_ticked(library.restore(id, removed), was_ticked)
  }
}

// A large file may be a mistake, but it may be someone's only backup, so they can insist.
action open_file(file: File) {
  overlap if running

  if Files.size(file) > largest_file_kb * 1000 {
    warning =
      "{Files.name(file)} is over {largest_file_kb} KB. Split it into shorter conversations."
    if not await toasts.show_with_button(warning, "Open anyway", kind: :warning) { return }
  }

  read_file(file)
}

action read_file(file: File) {
  queue if running

  name = Files.name(file)
  if await Files.read_text(file) is some(text) {
    library.add(Saved { title: name.trim_suffix(".txt"), source: as_typed(text) })
  } else {
    toasts.show("{name} isn't plain text. Save it as UTF-8, and try again.", kind: :error)
  }
}

// A textarea has only one kind of line ending, and positions in the source have to agree with it.
fn as_typed(text: Str) -> Text {
  text.trim_prefix("\u{feff}").replace("\r\n", "\n").replace("\r", "\n")
}
