import test_tabs { BrowserTab, css, role, wait }
import ../helpers { editor, open_page, open_with, pick, shut_or_open_editor }

with test_tabs

fn on_phone() -> BrowserTab {
  tab = open_page()
  tab.resize(360, 740)
  wait(200ms)
  tab
}

test "a phone shows one part at a time, and nothing runs off its screen" {
  tab = on_phone()
  expect tab.is_visible(css("#score")) and not tab.is_visible(css(editor))
  expect not tab.overflows_horizontally(css("#score"))
  for part in ["Write", "Counts", "Transcript"] {
    tab.click(role(:tab, part))
    expect not tab.overflows_horizontally(css("html"))
  }
}

test "on a phone, an example leads to the transcript, and a line's number to the editor" {
  tab = on_phone()
  tab.click(role(:tab, "Counts"))
  tab.click("June, ING = in: 1")
  tab.click("Show sayin' in line 19")
  wait(200ms)
  expect tab.is_visible(css(".followed"))
  expect tab.bounding_box(css(".followed")).overlaps(tab.bounding_box(css("#score")))
  tab.click("Edit line 18")
  wait(200ms)
  expect tab.is_focused(css(editor))
}

test "a phone prints the transcript, whichever part is showing" {
  tab = on_phone()
  tab.click(role(:tab, "Write"))
  tab.set_printing(true)
  expect tab.is_visible(css("#score")) and not tab.is_visible(css(editor))
}

fn with_editor_shut() -> BrowserTab {
  tab = open_with("A: one\nB: two")
  shut_or_open_editor(tab)
  expect not tab.is_visible(css(editor))
  tab
}

test "a line's number opens the editor, if its pane has been shut" {
  tab = with_editor_shut()
  tab.click("Edit line 1")
  wait(200ms)
  expect tab.is_focused(css(editor))
  tab.press("x")
  expect tab.value(css(editor)) == "A: onex\nB: two"
}

type WayIn = line_number | word | new_conversation

test "every way into the editor ends there, however it was hidden" {
  set_time_limit(120s)
  is_phone = each(false, true)
  tab = if is_phone { open_with("A: one\nB: two") } else { with_editor_shut() }
  if is_phone { tab.resize(360, 740) }
  wait(200ms)
  expect not tab.is_visible(css(editor))
  match each(WayIn.all) {
    :line_number => tab.click("Edit line 1")
    :word => tab.double_click(css(".staff[data-line='1'] .piece:first-child"))
    :new_conversation => pick(tab, "New conversation")
  }

  wait(200ms)
  expect tab.is_visible(css(editor)) and tab.is_focused(css(editor))
}

test "nothing breaks when someone pokes about at random" {
  set_time_limit(120s)
  open_page().run_random_steps(60)
}
