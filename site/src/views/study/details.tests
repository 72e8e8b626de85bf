import test_tabs { BrowserTab, css, open_tab, role, wait }
import ./study_helpers { add_detail, open_study_with_ages, remove_detail }

with test_tabs

fn columns(tab: BrowserTab) -> List<Text> { tab.texts(css(".speakers th")) }

test "a name that's refused is told why" {
  set_time_limit(120s)
  tab = open_study_with_ages()
  for (name, reason) in [
    ("age", "Another detail has that name."),
    ("Count", "The study's files already have a column with that name."),
    ("", "A detail needs a name."),
  ] {
    add_detail(tab, name)
    expect tab.texts(css("dialog [role=alert]")) == [reason]
    tab.click("Cancel")
  }

  expect columns(tab) == ["Speaker", "Age"]
}

test "a detail keeps its values through a new name, and a removal that's undone within ten seconds" {
  set_time_limit(120s)
  tab = open_study_with_ages()
  tab.click("Change Age")
  tab.click("Rename Age")
  expect tab.value("Name") == "Age"
  tab.type("Name", "Generation")
  tab.click("Rename")
  remove_detail(tab, "Generation")
  expect columns(tab) == ["Speaker"]
  wait(9s)
  tab.click("Undo")
  expect ["Al", "Dee", "Jo"].map(name => tab.value("Generation of {name}"))
    == ["", "older", " Older "]
  remove_detail(tab, "Generation")
  wait(11s)
  expect not tab.is_visible("Undo")
}

test "values survive a reload, and a speaker's dropping out of the list" {
  set_time_limit(120s)
  tab = open_study_with_ages()
  tab.click("Market")
  tab.reload()
  wait(1s)
  expect not tab.is_visible("Age of Kim")
  tab.click("Market")
  expect tab.value("Age of Kim") == "younger"
}

test "two tabs that change details side by side lose nothing, and can't repeat a name" {
  set_time_limit(120s)
  first = open_study_with_ages()
  second = open_tab("/#study")
  wait(1s)
  for tab in [first, second] {
    tab.click(role(:button, "Add a detail"))
    tab.type("Name", "Town")
  }

  for tab in [first, second] { tab.click("Add") }
  expect second.is_visible("Another detail has that name.")
  second.click("Cancel")
  remove_detail(first, "Age")
  second.type("Town of Jo", "Leith")
  first.type("Town of Al", "Ayr")
  first.click("Undo")
  wait(1s)
  for tab in [first, second] {
    expect columns(tab) == ["Speaker", "Age", "Town"]
    expect ["Town of Al", "Town of Jo", "Age of Dee"].map(it => tab.value(it))
      == ["Ayr", "Leith", "older"]
  }
}
