// Undo is the browser's, but Chromium keeps one history for the whole page, and takes back its
// latest step wherever the focus is. This keeps each step to its own field.
import browser

var is_drop_from_elsewhere = false

pub fn keep_to_focus() {
  document.on_drop(event => @is_drop_from_elsewhere = not is_for_focus(event))
  document.on_beforeinput(event => match event.input_type {
    "historyUndo" | "historyRedo" if not is_for_focus(event) => event.prevent_default()

    // The browser would put both ends of the drag in one step, so this end is typed instead.
    "insertFromDrop" if @is_drop_from_elsewhere => {
      event.prevent_default()
      if event.data is some(text) { _ = document.exec_command(:insert_text, text) }
    }
    else => {}
  })
}

fn is_for_focus(event: browser.Event) -> Bool {
  event.target?.as<Element>()?.is_same_node(document.active_element) == true
}
