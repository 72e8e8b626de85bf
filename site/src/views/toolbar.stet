// Buttons that type the marks, for anyone who hasn't learned them yet.
import icons { Icon }
import widgets/menus { Menu, MenuItem }
import widgets/toasts
import ../rules/edits { Command }
import ../rules/tally { known_tags }
import ../state/caret
import ../state/conversation

fn run(command: Command) {
  if not caret.apply(command) {
    toasts.show("Put the caret on a word that's tagged with a variant.")
  }
}

pub view Toolbar() {
  <div class="tools" role="group" aria-label="Marks">
    <button
      class="small ghost"
      data-tip="Put [brackets] round the selected words"
      on.click={run(:overlap)}
    >
      "Overlap"
    </button>
    <button class="small ghost" data-tip="Add a pause, timed in seconds" on.click={run(:pause)}>
      "Pause"
    </button>
    <button class="small ghost" data-tip="Add a ((note)) that isn't speech" on.click={run(:note)}>
      "Note"
    </button>
    <TagMenu/>
  </div>
}

view TagMenu() {
  <Menu class="small ghost" data-tip="Tag the word at the caret">
    view label() {
      "Tag"
      <Icon name={icons.chevron_down}/>
    }
    for tag in known_tags(conversation.examples) key tag.typed() {
      <MenuItem on.click={run(:tag(tag))}>"{tag.variable} = {tag.variant}"</MenuItem>
    }
    <MenuItem on.click={run(:new_tag)}>"New tag"</MenuItem>
    <MenuItem on.click={run(:toggle_doubt)}>"Mark as uncertain, or as certain"</MenuItem>
  </Menu>
}
