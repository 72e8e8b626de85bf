import test_tabs { BrowserTab, css, wait }
import ./study_helpers { open_study }

with test_tabs

fn names(tab: BrowserTab) -> List<Text> { tab.texts(css(".speakers .name")) }

test "speakers are listed once each, in order, and the examples that are left out are counted" {
  tab = open_study()
  expect names(tab) == ["Al", "Dee", "Int", "Jo", "Kim"] and tab.is_visible("Nobody is left out.")
  tab.click("Count Int")
  expect tab.is_visible("3 examples are left out, from 1 speaker.")
  tab.click("Count Kim")
  tab.click("Count Int")
  expect tab.is_visible("0 examples are left out, from 1 speaker.")
}

test "who's left out survives a new spelling, a reload and dropping out of the list" {
  tab = open_study()
  for target in ["Count Int", "Count Al", "Bus stop"] { tab.click(target) }
  tab.reload()
  wait(1s)
  expect names(tab) == ["DEE", "INT", "Jo", "Kim"] and not tab.is_checked("Count INT")
  expect tab.is_visible("2 examples are left out, from 1 speaker.")
  tab.click("Bus stop")
  expect tab.texts(css(".left-out .name")) == ["Al", "Int"]
}
