import test_tabs { BrowserTab, css, role, wait }
import ../helpers { editor, open_new }
import ../views/study/study_helpers { add_detail, enter_study, leave_study, remove_detail }

with test_tabs

const talk = "Dee: walkin'\{ING=in}\nAl: talking\{ING=ing}"
const undo = "ctrl+z"
const redo = "ctrl+shift+z"

fn press_often(tab: BrowserTab, keys: Str, times: Int) {
  for _ in 0..times { tab.press(keys) }
}

fn reload(tab: BrowserTab) {
  wait(1s)
  tab.reload()
  wait(1s)
}

// A hidden field can't be read, so this goes back to the editor.
fn talk_after_study(tab: BrowserTab) -> Text {
  leave_study(tab)
  tab.value(css(editor))
}

test "undo after unticking a speaker changes nothing" {
  tab = open_new(talk)
  enter_study(tab)
  tab.click("Count Al")
  press_often(tab, undo, 3)
  expect not tab.is_checked("Count Al") and talk_after_study(tab) == talk
  reload(tab)
  expect tab.value(css(editor)) == talk
  enter_study(tab)
  expect not tab.is_checked("Count Al")
}

test "undo in a detail's field, or after its removal, leaves the conversation alone" {
  set_time_limit(120s)
  tab = open_new(talk)
  enter_study(tab)
  add_detail(tab, "Age")
  tab.type("Age of Dee", "65")
  if each(false, true) {
    remove_detail(tab, "Age")
    tab.press(undo)
  } else {
    press_often(tab, undo, 10)
    expect tab.value("Age of Dee") == ""
  }

  expect talk_after_study(tab) == talk
}

test "undo on a phone's Counts tab leaves the editor its text, and its own undo" {
  tab = open_new("")
  tab.resize(360, 740)
  wait(200ms)
  tab.paste(css(editor), talk)
  tab.click(role(:tab, "Counts"))
  tab.press(undo)
  tab.click(role(:tab, "Write"))
  expect tab.value(css(editor)) == talk
  tab.press_in(css(editor), undo)
  expect tab.value(css(editor)) == ""
}

fn ages(tab: BrowserTab) -> List<Text> {
  enter_study(tab)
  found = ["Age of Dee", "Age of Al"].map(field => tab.value(field))
  leave_study(tab)
  found
}

test "undo and redo in the editor leave the study's details alone" {
  set_time_limit(120s)
  tab = open_new(talk)
  enter_study(tab)
  add_detail(tab, "Age")
  tab.type("Age of Dee", "65")
  tab.type("Age of Al", "42")
  leave_study(tab)
  for keys in [undo, redo] {
    for _ in 0..5 {
      tab.click(css(editor))
      tab.press(keys)
      expect ages(tab) == ["65", "42"]
    }
  }

  reload(tab)
  expect ages(tab) == ["65", "42"]
}

test "undo and redo in the editor leave the title alone" {
  tab = open_new(talk)
  tab.type("Title", "Ferry")
  tab.click(css(editor))
  for keys in [undo, redo] {
    for _ in 0..5 {
      tab.press(keys)
      expect tab.value("Title") == "Ferry" and tab.is_focused(css(editor))
    }
  }
}

test "undo in a dialog doesn't disturb the editor's own" {
  tab = open_new("Dee: one\n")
  tab.paste(css(editor), "Al: two")
  for item in each(["Export", "Copy an excerpt…"].list(), ["How to type"].list()) {
    tab.click(item)
  }

  tab.press(undo)
  tab.press("escape")
  expect tab.value(css(editor)) == "Dee: one\nAl: two"
  tab.click(css(editor))
  tab.press(undo)
  expect tab.value(css(editor)) == "Dee: one\n"
  tab.press(redo)
  expect tab.value(css(editor)) == "Dee: one\nAl: two"
}
