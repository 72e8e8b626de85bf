import test_tabs { css, role, wait }
import ../helpers { editor, open_page, open_with }

with test_tabs

test "the sample has nothing to fix" {
  expect open_page().texts(css("footer [role=status]")) == ["10 overlaps, and nothing to fix"]
}

test "an unmatched mark is flagged in three places, until it's answered" {
  tab = open_with("Dee: so [we] went [home]\nAl: [oh]")
  expect tab.texts(css("footer [role=status]")) == ["1 thing to fix"]
  expect tab.texts(css("footer strong")) == ["Line 1: This overlap has no partner."]
  expect tab.texts(css(".run:has(.flagged)")) == ["[home]"]
  expect tab.count(css("#typed-1 .flagged")) == 1

  tab.paste(css(editor), " [really]")
  expect tab.texts(css("footer [role=status]")) == ["2 overlaps, and nothing to fix"]
  expect tab.count(css(".flagged")) == 0
}

test "choosing a problem selects it, even after characters that take several bytes" {
  tab = open_with("Zoë: 😀\nAl: né] yes")
  tab.click(css("footer button"))
  expect tab.is_focused(css(editor))
  tab.press("backspace")
  expect tab.value(css(editor)) == "Zoë: 😀\nAl: né yes"
}

test "the transcript follows the caret" {
  tab = open_with("A: a\n".repeat(300) + "B: the end")
  wait(100ms)
  expect tab.texts(css(".staff.current .run")) == ["the end"]
  expect tab.bounding_box(css(".staff.current")).overlaps(tab.bounding_box(css("#score")))
  tab.press("ctrl+home")
  wait(100ms)
  expect tab.texts(css(".staff.current .line-number")) == ["1"]
}

test "a line's number and its words lead back to where they were typed" {
  tab = open_with(`A: one` + "\n" + `B: car{R=0} park`)
  tab.double_click(css(".piece", text: "park"))
  tab.press("x")
  tab.click("Edit line 1")
  tab.press("y")
  expect tab.value(css(editor)) == "A: oney\nB: car\{R=0} x"
}

test "a click lands on the line that's drawn there, below lines that have wrapped" {
  tab = open_with("{"Dee: so-so [#1 ðə] car\{R=r} ".repeat(9)}\n\nAl: here\nJo: there")
  (field, line) = (tab.bounding_box(css(editor)), tab.bounding_box(css("#typed-3")))
  tab.point_at(css(editor), 200.0, line.y - field.y + line.height / 2.0)
  tab.pointer_down()
  tab.pointer_up()
  tab.press("x")
  expect tab.value(css(editor)).ends_with("\n\nAl: herex\nJo: there")
}
