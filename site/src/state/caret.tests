import test_tabs { BrowserTab, css, role, wait }
import ../helpers { editor, open_new }
import ../views/study/study_helpers { enter_study }

with test_tabs

fn toggle_doubt(tab: BrowserTab) {
  tab.click("Tag")
  tab.click("Mark as uncertain, or as certain")
}

fn excerpt_numbers(tab: BrowserTab) -> List<Text> {
  tab.click("Export")
  tab.click("Copy an excerpt…")
  numbers = [tab.value("First line"), tab.value("Last line")]
  tab.click("Cancel")
  numbers
}

fn open_another(tab: BrowserTab) {
  tab.click("Conversations")
  tab.click("New conversation")
}

test "the Tag menu and an excerpt go by the example that was clicked" {
  set_time_limit(120s)
  tab = open_new("Dee: thinkin'\{ING=in}\{TH=f} of home\nAl: talking\{ING=ing}")
  if each(false, true) {
    open_another(tab)
    enter_study(tab)
    tab.click(css(".study [role=tab]", text: "(TH)"))
    tab.click("Open thinkin' in Untitled, line 1")
    wait(200ms)
    expect tab.is_focused(css("#score"))
  } else {
    tab.click("(TH)")
    tab.click("Show thinkin' in line 1")
    expect tab.is_focused("Show thinkin' in line 1")
  }

  expect excerpt_numbers(tab) == ["1", "1"]
  toggle_doubt(tab)
  expect tab.value(css(editor)) == "Dee: thinkin'\{ING=in}\{TH=f?} of home\nAl: talking\{ING=ing}"
}
