import test_tabs { css }
import ../helpers { editor, open_with }

with test_tabs

test "Overlap brackets the selection, and the browser's undo takes that back" {
  tab = open_with("Zoë: 😀 [oh]\nAl: so we")
  tab.press("shift+left")
  tab.press("shift+left")
  tab.click("Overlap")
  expect tab.value(css(editor)) == "Zoë: 😀 [oh]\nAl: so [we]"
  expect tab.count(css(".band")) == 1 and tab.is_focused(css(editor))
  tab.press("ctrl+z")
  expect tab.value(css(editor)) == "Zoë: 😀 [oh]\nAl: so we"
  expect tab.count(css(".band")) == 0
}

test "a selection of several lines is only marked on its first" {
  tab = open_with("A: one\nB: two")
  tab.press("ctrl+a")
  tab.click("Note")
  expect tab.value(css(editor)) == "A: ((one))\nB: two"
}

test "a pause's length can be typed straight away" {
  tab = open_with("A: well")
  tab.click("Pause")
  tab.press("2")
  expect tab.texts(css(".piece.pause")) == ["(2)"]
}

test "a tag that's been used can be chosen again, and choosing twice doesn't count twice" {
  tab = open_with(`A: car{R=0} far{R=r} jar{R=?} yard`)
  for choice in ["R = r", "R = 0", "R = 0", "Mark as uncertain, or as certain"] {
    tab.click("Tag")
    expect tab.count(css("[role=menuitem]")) == 4
    tab.click(choice)
  }

  expect tab.value(css(editor)) == `A: car{R=0} far{R=r} jar{R=?} yard{R=0?}`
  expect tab.is_focused(css(editor))
}

test "doubting a word that has no tag explains what to do" {
  tab = open_with("A: car")
  tab.click("Tag")
  tab.click("Mark as uncertain, or as certain")
  expect tab.is_visible("Put the caret on a word that's tagged with a variant.")
  expect tab.value(css(editor)) == "A: car"
}
