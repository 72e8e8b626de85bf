import test_tabs { BrowserTab, css, wait }
import ../helpers { editor, open_page, open_with, pick, pick_export }

with test_tabs

fn names(tab: BrowserTab) -> List<Text> {
  tab.click("Conversations")
  listed = tab.texts(css("[role=menuitemradio]"))
  tab.press("escape")
  listed
}

fn write(tab: BrowserTab, title: Str, source: Str) {
  pick(tab, "New conversation")
  expect tab.is_focused(css(editor)) and tab.value(css(editor)) == ""
  tab.paste(css(editor), source)
  tab.type("Title", title)
  wait(1s)
}

test "conversations are kept, and a reload returns to the one that was open" {
  tab = open_page()
  write(tab, "Market", "A: apples")
  write(tab, "", "B: pears")
  expect names(tab) == ["Untitled", "Market"]
  pick(tab, "Market")
  tab.reload()
  wait(1s)
  expect tab.value("Title") == "Market" and tab.texts(css(".run")) == ["apples"]
}

test "undo in one conversation can't bring in the text of another" {
  tab = open_page()
  write(tab, "Market", "A: apples")
  write(tab, "Ferry", "B: tickets")
  pick(tab, "Market")
  tab.press_in(css(editor), "ctrl+z")
  expect tab.value(css(editor)) == "A: apples"
}

test "undo doesn't garble what another tab has written" {
  first = open_with("A: one")
  wait(1s)
  second = open_page()
  second.paste(css(editor), "B: two\n")
  wait(1s)
  written = second.value(css(editor))
  first.press_in(css(editor), "ctrl+z")
  wait(1s)
  expect second.value(css(editor)) == written
}

// The ways that a field's text is replaced without anyone typing in it.
type Upheaval = edited_elsewhere | deleted_elsewhere | deleted_here | another_opened

test "undo and redo leave alone any text that wasn't typed in this field" {
  set_time_limit(120s)
  field = each(css(editor), "Title")
  tab = open_page()
  tab.press_in(field, "ctrl+a")
  tab.paste(field, "mine")
  wait(1s)
  match each(Upheaval.all) {
    :edited_elsewhere => open_page().type(field, "all theirs")
    :deleted_elsewhere => pick(open_page(), "Delete this conversation")
    :deleted_here => pick(tab, "Delete this conversation")
    :another_opened => pick(tab, "Add a copy of the sample")
  }

  wait(1s)
  replaced = tab.value(field)
  expect replaced != "mine"
  for keys in ["ctrl+z", "ctrl+shift+z"] {
    tab.press_in(field, keys)
    expect tab.value(field) == replaced
  }
}

test "undo still works after another tab has saved a different conversation" {
  tab = open_with("A: mine")
  tab.press("ctrl+a")
  tab.press("x")
  write(open_page(), "Ferry", "B: tickets")
  tab.press_in(css(editor), "ctrl+z")
  expect tab.value(css(editor)) == "A: mine"
}

test "a deletion can be undone, even after the sample has been edited in its place" {
  tab = open_with("A: mine")
  pick(tab, "Delete this conversation")
  expect tab.value(css(editor)).contains("Marco:")
  tab.type("Title", "Second")
  wait(1s)
  tab.click("Undo")
  expect tab.value(css(editor)) == "A: mine"
  expect names(tab) == ["Alder Street bus stop", "Second"]
}

test "two tabs each keep to their own conversation, and see each other's edits" {
  first = open_page()
  write(first, "Market", "A: apples")
  second = open_page()
  write(second, "Ferry", "B: tickets")
  expect first.value("Title") == "Market"
  first.type(css(editor), "A: plums")
  second.type(css(editor), "B: fares")
  wait(1s)
  pick(second, "Market")
  pick(first, "Ferry")
  expect second.texts(css(".run")) == ["plums"] and first.texts(css(".run")) == ["fares"]
}

test "after a deletion, a tab isn't dragged to the conversation that another is editing" {
  first = open_page()
  write(first, "Market", "A: apples")
  write(first, "Mistake", "A: oops")
  pick(first, "Delete this conversation")
  wait(1s)
  write(open_page(), "Ferry", "B: tickets")
  expect first.value("Title") == "Market"
}

// The ways that a tab comes to show a conversation.
type Arrival = picked | deleted_here | deleted_elsewhere | reopened_after_deletion

test "however a tab came to a conversation, it stays there while others are edited" {
  set_time_limit(120s)
  tab = open_page()
  write(tab, "Market", "A: apples")
  write(tab, "Mistake", "A: oops")
  other = open_page()
  match each(Arrival.all) {
    :picked => pick(tab, "Market")
    :deleted_here => pick(tab, "Delete this conversation")
    :deleted_elsewhere => pick(other, "Delete this conversation")
    :reopened_after_deletion => {
      pick(tab, "Delete this conversation")
      wait(1s)
      tab.reload()
    }
  }

  wait(1s)
  expect tab.value("Title") == "Market"
  write(other, "Ferry", "B: tickets")
  expect tab.value("Title") == "Market"
}

test "a file opens as a new conversation, whatever its line endings" {
  tab = open_with("A: mine")
  tab.add_file("Ferry.txt", "text/plain", "\u{feff}A: [a]\r\nB: [b]\rC: c".bytes)
  tab.type(css("input[type=file]"), "Ferry.txt")
  wait(1s)
  expect tab.value("Title") == "Ferry" and tab.texts(css(".name")) == ["A", "B", "C"]
  expect names(tab).size == 2
}

test "a file that's too large, or isn't text, is refused" {
  tab = open_with("A: mine")
  tab.add_file("photo.txt", "text/plain", [0xff, 0xd8, 0xff])
  tab.add_file("huge.txt", "text/plain", "a".repeat(250_001).bytes)
  for name in ["photo.txt", "huge.txt"] { tab.type(css("input[type=file]"), name) }
  wait(1s)
  expect tab.is_visible("photo.txt isn't plain text. Save it as UTF-8, and try again.")
  expect tab.is_visible("huge.txt is over 250 KB. Split it into shorter conversations.")
  expect tab.value(css(editor)) == "A: mine"
}

// Exports a conversation as it was typed, deletes it, and opens the file.
fn restore(typed: Str) -> BrowserTab {
  tab = open_with("A: start")
  tab.press("ctrl+a")
  tab.press("backspace")
  tab.paste(css(editor), typed)
  pick_export(tab, "As typed, to open again (.txt)")
  pick(tab, "Delete this conversation")
  wait(1s)
  tab.add_file("Backup.txt", "text/plain", tab.downloads()[0].body)
  tab.type(css("input[type=file]"), "Backup.txt")
  wait(1s)
  tab
}

test "whatever can be typed can be backed up and opened again" {
  set_time_limit(120s)
  typed = each(
    "",
    "\n \tZoë: [#1 ðə\{R=ɐ?}] 😀\u{a0}\n\n",
    "A:{" ".repeat(249_997)}a",
    "A:{" ".repeat(249_997)}é",
  )
  tab = restore(typed)
  if typed.size > 250_000 { tab.click("Open anyway") }
  wait(1s)
  expect tab.value("Title") == "Backup" and tab.value(css(editor)) == typed
}
