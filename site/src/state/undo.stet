// Undo is the browser's, with two corrections: `keep_to_focus` keeps each step to its own field,
// and `edition` keeps a field's old steps off a text that they weren't made on.
import browser

var is_drop_from_elsewhere = false

// Chromium keeps one history for the whole page, and takes back its latest step wherever the focus
// is.
pub fn keep_to_focus() {
  document.on_drop(event => @is_drop_from_elsewhere = not is_for_focus(event))
  document.on_beforeinput(event => match event.input_type {
    "historyUndo" | "historyRedo" if not is_for_focus(event) => event.prevent_default()

    // The browser would put both ends of the drag in one step, so this end is typed instead.
    "insertFromDrop" if @is_drop_from_elsewhere => {
      event.prevent_default()
      if event.data is some(text) { _ = document.exec_command(:insert_text, text) }
    }
    else => {}
  })
}

fn is_for_focus(event: browser.Event) -> Bool {
  event.target?.as<Element>()?.is_same_node(document.active_element) == true
}

// A field that shows `saved` takes `number` as its key. That goes up whenever the value is replaced
// other than by typing here, so the field starts afresh, with nothing to undo.
pub helper edition<T: Equal + Owned + Copy>(saved: T) {
  pub var number = 0

  // The value as this tab last typed it or found it.
  var seen: T = saved

  task notice_replacement {
    restart on saved

    if @seen != saved { (@seen, @number) = (saved, @number + 1) }
  }

  // Call this with whatever is saved from here.
  pub fn note_typed(typed: T) { @seen = typed }
}
