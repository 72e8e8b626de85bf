import test_tabs { BrowserTab, css, open_tab, wait }
import ./study_helpers { enter_study, leave_study, market, open_study, open_study_of }
import ../../helpers { editor, pick, pick_export }

with test_tabs

fn ticked(tab: BrowserTab) -> List<Text> { tab.texts(css(".study li:has(:checked) .title")) }

test "conversations that were saved before are listed by title, ticked, with their things to fix" {
  tab = open_study()
  expect ticked(tab) == ["Bus stop", "Market"]
  expect tab.texts(css(".to-fix")) == ["Nothing to fix", "1 thing to fix"]
  expect tab.count(css(".repeat")) == 0
}

test "a tick survives a reload, and two tabs can each change one" {
  set_time_limit(120s)
  first = open_study()
  second = open_tab("/#study")
  wait(1s)
  first.click("Bus stop")
  wait(1s)
  expect ticked(second) == ["Market"]
  first.click("Bus stop")
  second.click("Market")
  wait(1s)
  expect ticked(first) == ["Bus stop"]
  second.reload()
  wait(1s)
  expect ticked(second) == ["Bus stop"]
}

test "a file that's opened beside its original gets both a warning, until either is unticked" {
  set_time_limit(120s)
  tab = open_study()
  leave_study(tab)
  pick(tab, "Market")
  pick_export(tab, "As typed, to open again (.txt)")
  wait(1s)
  tab.add_file("Market.txt", "text/plain", tab.downloads()[0].body)
  tab.type(css("input[type=file]"), "Market.txt")
  wait(1s)
  enter_study(tab)
  expect ticked(tab) == ["Bus stop", "Market", "Market"]
  for place in [2, 3] {
    expect tab.texts(css(".study li:has(.repeat) .title")) == ["Market", "Market"]
    tab.click(css(".study li:nth-child({place}) input"))
    expect tab.count(css(".repeat")) == 0
    tab.click(css(".study li:nth-child({place}) input"))
  }
}

test "the list follows edits, and a look at it doesn't lose the editor's undo" {
  set_time_limit(120s)
  tab = open_study_of([("Market", market)])
  leave_study(tab)
  tab.paste(css(editor), "]")
  enter_study(tab)
  expect tab.is_visible("2 things to fix") and not tab.is_visible(css(editor))
  tab.click(css(".study li input"))
  tab.back()
  tab.press_in(css(editor), "ctrl+z")
  expect tab.value(css(editor)) == market
}

test "with nothing saved, the list says why the sample isn't in it" {
  tab = open_study_of([])
  expect tab.is_visible("No conversation is saved yet. The sample is saved once you edit it.")
}

test "undoing a deletion restores the tick as it was" {
  tab = open_study()
  is_ticked = each(true, false)
  if not is_ticked { tab.click("Bus stop") }
  leave_study(tab)
  pick(tab, "Bus stop")
  pick(tab, "Delete this conversation")
  enter_study(tab)
  expect tab.texts(css(".study .title")) == ["Market"]
  tab.click("Undo")
  wait(1s)
  expect tab.is_checked("Bus stop") == is_ticked and tab.is_checked("Market")
}

test "a sample that's edited after an unticked one was deleted starts ticked" {
  set_time_limit(120s)
  tab = open_study_of([])
  leave_study(tab)
  tab.type("Title", "First")
  enter_study(tab)
  tab.click("First")
  leave_study(tab)
  pick(tab, "Delete this conversation")
  tab.type("Title", "Second")
  tab.click("Undo")
  enter_study(tab)
  expect tab.texts(css(".study .title")) == ["First", "Second"] and ticked(tab) == ["Second"]
}
