import test_tabs { BrowserTab, css, wait }
import ./study_helpers {
  ing_by_age, leave_study, market, open_study, open_study_of, open_study_with_ages, remove_detail,
  save,
}
import ../../helpers { pick, table }

with test_tabs

fn variables(tab: BrowserTab) -> List<Text> { tab.texts(css("#study-variables [role=tab]")) }

test "each variable has a table by speaker, and a broken tag makes none" {
  tab = open_study()
  expect variables(tab) == ["(ING)", "(R)"]
  expect table(tab) == [
    "Speaker|in|ing|Total",
    "Al|0 (0%)|1 (100%)|1",
    "Dee|3 (75%)|1 (25%)|4",
    "Int|0 (0%)|2 (100%)|2",
    "Jo|1 (100%)|0 (0%)|1",
    "Kim|0|0|0",
    "Everyone|4 (50%)|4 (50%)|8",
  ]
  tab.click("(R)")
  expect table(tab)[..3] == ["Speaker|ah|Total", "Al|0|0", "Dee|1 (100%)|1"]
}

test "a speaker who's left out has no row in the study, but keeps one in their conversation" {
  tab = open_study()
  tab.click("Count Int")
  expect table(tab)[3..] == ["Jo|1 (100%)|0 (0%)|1", "Kim|0|0|0", "Everyone|4 (67%)|2 (33%)|6"]
  leave_study(tab)
  pick(tab, "Market")
  own = table(tab)
  expect own[1] == "INT|0|1|1|ing 100%" and own.last() == "Everyone|2|2|4|in 50% ing 50%"
}

test "rows by a detail follow the ticks, and a copy counts until it's unticked" {
  set_time_limit(120s)
  tab = open_study_with_ages()
  expect table(tab) == ing_by_age
  tab.click("Bus stop")
  expect variables(tab) == ["(ING)"] and tab.value("Age of DEE") == "older"
  expect table(tab)[1..]
    == ["older|2|2 (67%)|1 (33%)|3", "younger|0|0|0|0", "Everyone|2|2 (67%)|1 (33%)|3"]
  tab.click("Bus stop")
  expect table(tab) == ing_by_age

  save(tab, "copy", "Market", market)
  wait(1s)
  expect table(tab).last() == "Everyone|3|6 (67%)|3 (33%)|9"
  tab.click(css(".study li:nth-child({each(2, 3)}) input"))
  expect table(tab) == ing_by_age
}

test "the table is by speaker while its detail is removed" {
  tab = open_study_with_ages()
  remove_detail(tab, "Age")
  expect table(tab)[0] == "Speaker|in|ing|Total" and tab.value("Rows by") == "speaker"
  tab.click("Undo")
  expect table(tab) == ing_by_age and tab.value("Rows by") == "0"
}

test "with nothing ticked or nothing tagged, the view says that there's nothing to count" {
  tab = open_study_of([("Quiet", "Al: hello")])
  expect tab.is_visible(
    "There's nothing to count, since no speaker who counts has a certain example."
  )
  tab.click("Quiet")
  expect tab.is_visible("No conversation is ticked, so there's nothing to count.")
}

test "a half is rounded up" {
  tab = open_study_of([("Cars", "Al: car\{R=ah} {`car{R=r} `.repeat(7)}")])
  expect table(tab)[1] == "Al|1 (13%)|7 (88%)|8"
}
