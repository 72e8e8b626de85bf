import test_tabs { BrowserTab, css, role, wait }
import ./study_helpers {
  enter_study, ing_by_age, market, open_study, open_study_of, open_study_with_ages,
}
import ../../helpers { editor, table }

with test_tabs

// Each example's conversation, line, speaker and word.
fn listed(tab: BrowserTab) -> List<Text> {
  tab.texts(css(".citations tr[aria-rowindex] :is(td:nth-child(-n+3), mark)"))
    .chunks(4)
    .map(row => row.join("|"))
}

test "uncertain examples have their own list, without those who are left out" {
  tab = open_study()
  tab.click(css("#study-listings [role=tab]", text: "Uncertain (2)"))
  expect listed(tab) == ["Bus stop|3|Al|nothin'", "Market|1|Int|anything"]
  tab.click("Count Int")
  expect listed(tab) == ["Bus stop|3|Al|nothin'"]
}

test "a count lists its examples, one opens its conversation, and the study is found as it was left" {
  set_time_limit(120s)
  tab = open_study_with_ages()
  tab.click("older, ING = in: 4")
  older: List<Text> = [
    "Bus stop|2|Dee|walkin'",
    "Bus stop|2|Dee|talkin'",
    "Market|2|Dee|lookin'",
    "Market|3|Jo|sellin'",
  ]
  expect listed(tab) == older
  expect tab.texts(css(".citations .context"))[2] == "just lookin' and thinking"
  tab.click("Open sellin' in Market, line 3")
  wait(200ms)
  expect tab.value("Title") == "Market" and tab.texts(css(".followed")) == ["sellin'"]
  expect tab.attribute(css(".typed.current"), "data-number") == "3"

  tab.type(css(editor), market.replace(`sellin'{ING=in}`, `sellin'{ING=ing}`))
  enter_study(tab)
  expect table(tab)[..2] == ["Age|Speakers|in|ing|Total", "older|2|3 (60%)|2 (40%)|5"]
  expect listed(tab) == older[..3]

  tab.click("Open lookin' in Market, line 2")
  tab.type(css(editor), market)
  tab.back()
  wait(1s)
  expect table(tab) == ing_by_age and listed(tab) == older
}

test "a total and Not given lead to their own examples, and a new grouping lets go of a count" {
  tab = open_study_with_ages()
  tab.click("Not given, all of ING: 1")
  expect listed(tab) == ["Bus stop|3|Al|driving"]
  tab.type("Rows by", "Speaker")
  expect listed(tab).size == 6 and tab.is_visible("Everyone, all of ING (6)")
}

test "an example far down a long conversation is brought into view, and the list keeps its place" {
  set_time_limit(120s)
  talk = "Alexandria Jones: {"and on ".repeat(30)}car\{R=r}\n".repeat(150)
  tab = open_study_of([("Another", "B: mm"), ("Long", talk)])
  is_phone = each(false, true)
  if is_phone {
    tab.resize(360, 740)
    wait(200ms)
    tab.click(css("#study-parts [role=tab]", text: "Counts"))
  }

  tab.scroll_by(css(".citations"), 0.0, 100_000.0)
  wait(500ms)
  link = "Open car in Long, line 148"
  tab.click(link)
  wait(500ms)
  expect tab.texts(css(".staff[data-line='148'] .followed")) == ["car"]
  expect tab.bounding_box(css(".followed")).overlaps(tab.bounding_box(css("#score")))
  expect is_phone
    or tab.bounding_box(css("#typed-148")).overlaps(tab.bounding_box(role(:region, "Editor")))
  enter_study(tab)
  expect tab.bounding_box(link).overlaps(tab.bounding_box(css(".citations")))
  expect tab.attribute(link, "aria-current") == "true"
}
