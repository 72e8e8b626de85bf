import test_tabs { BrowserTab, css, wait }
import ../helpers {
  double_click_word, editor, open_new, open_with, pick_export, pick_tag, toggle_doubt,
}

with test_tabs

test "Overlap brackets the selection, and the browser's undo takes that back" {
  tab = open_with("Zoë: 😀 [oh]\nAl: so we")
  tab.press("shift+left")
  tab.press("shift+left")
  tab.click("Overlap")
  expect tab.value(css(editor)) == "Zoë: 😀 [oh]\nAl: so [we]"
  expect tab.count(css(".band")) == 1 and tab.is_focused(css(editor))
  tab.press("ctrl+z")
  expect tab.value(css(editor)) == "Zoë: 😀 [oh]\nAl: so we"
  expect tab.count(css(".band")) == 0
}

test "a selection of several lines is only marked on its first" {
  tab = open_with("A: one\nB: two")
  tab.press("ctrl+a")
  tab.click("Note")
  expect tab.value(css(editor)) == "A: ((one))\nB: two"
}

test "a pause's length can be typed straight away" {
  tab = open_with("A: well")
  tab.click("Pause")
  tab.press("2")
  expect tab.texts(css(".piece.pause")) == ["(2)"]
}

test "a tag that's been used can be chosen again, and choosing twice doesn't count twice" {
  tab = open_with(`A: car{R=0} far{R=r} jar{R=?} yard`)
  for choice in ["R = r", "R = 0", "R = 0", toggle_doubt] {
    tab.click("Tag")
    expect tab.count(css("[role=menuitem]")) == 4
    tab.click(choice)
  }

  expect tab.value(css(editor)) == `A: car{R=0} far{R=r} jar{R=?} yard{R=0?}`
  expect tab.is_focused(css(editor))
}

test "doubting a word that has no tag explains what to do" {
  tab = open_with("A: car")
  pick_tag(tab, toggle_doubt)
  expect tab.is_visible("Put the caret on a word that's tagged with a variant.")
  expect tab.value(css(editor)) == "A: car"
}

// Line 2 puts "R = ah" in the Tag menu.
fn open_line(line: Str) -> BrowserTab { open_new("{line}\nAl: far\{R=ah}") }

fn first_line(tab: BrowserTab) -> Text { tab.value(css(editor)).cut('\n').0 }

test "tagging the word after a dash leaves the tag of the word before it" {
  set_time_limit(120s)
  dash = each("—", "–", "--", "…", "...")
  tab = open_line("Dee: my car\{R=r}{dash}her father")
  double_click_word(tab, "her")
  pick_tag(tab, "R = ah")
  expect first_line(tab) == "Dee: my car\{R=r}{dash}her\{R=ah} father"
  for (count, word) in [("Dee, R = r: 1", "car"), ("Dee, R = ah: 1", "her")] {
    tab.click(count)
    expect tab.texts(css("mark")) == [word] and tab.texts(css(".highlighted")) == [word]
  }

  pick_export(tab, "Copy the aligned transcript")
  wait(100ms)
  expect tab.copied() == "1  Dee: my car{dash}her father\n2  Al:  far\n"
}

test "either word beside a dash can be tagged by itself" {
  (word, tagged) = each(("car", `car{R=ah}—it`), ("it", `car—it{R=ah}`))
  tab = open_line("Dee: the car—it is far")
  double_click_word(tab, word)
  pick_tag(tab, "R = ah")
  expect first_line(tab) == "Dee: the {tagged} is far"
  expect tab.texts(css("mark")) == [word, "far"] and tab.texts(css(".tagged")) == [word, "far"]
}

test "a new tag goes on the word before a dash, ready to be named" {
  tab = open_new("Dee: my car—her father")
  double_click_word(tab, "car")
  pick_tag(tab, "New tag")
  tab.press("R")
  expect first_line(tab) == `Dee: my car{R=variant}—her father`
  expect tab.texts(css("mark")) == ["car"]
}

test "a later part of a hyphenated word gets a tag of its own" {
  tab = open_line(`Dee: forty{R=r}-four`)
  double_click_word(tab, "four")
  pick_tag(tab, "R = ah")
  expect first_line(tab) == `Dee: forty{R=r}-four{R=ah}`
  expect tab.texts(css("mark")) == ["forty-four", "forty-four", "far"]
  pick_tag(tab, "R = r")
  expect first_line(tab) == `Dee: forty{R=r}-four{R=r}`
}

test "a tag inside an earlier part is left alone too" {
  tab = open_line(`Dee: for{R=r}ty-four`)
  double_click_word(tab, "four")
  pick_tag(tab, "R = ah")
  expect first_line(tab) == `Dee: for{R=r}ty-four{R=ah}`
}

test "Pause and Overlap keep a double-clicked word with its tag" {
  (button, outcome) = each(("Pause", `walkin'{ING=in} (0.5)`), ("Overlap", `[walkin'{ING=in}]`))
  tab = open_new(`Dee: so I'm walkin'{ING=in} home`)
  double_click_word(tab, "walkin'")
  tab.click(button)
  expect first_line(tab) == "Dee: so I'm {outcome} home" and tab.texts(css("mark")) == ["walkin'"]
}

test "a note goes after a tag that the cursor is just before" {
  tab = open_new(`Dee: so I'm walkin'{ING=in} home`)
  for _ in 0..`{ING=in} home`.size { tab.press("left") }
  tab.click("Note")
  tab.paste(css(editor), "laughs")
  expect first_line(tab) == `Dee: so I'm walkin'{ING=in}((laughs)) home`
  expect tab.texts(css("mark")) == ["walkin'"]
}

test "a tag goes before a note that follows the cursor at once" {
  tab = open_line("Dee: my car((laughs))")
  tab.press("ctrl+home")
  for _ in 0.."Dee: my car".size { tab.press("right") }
  pick_tag(tab, "R = ah")
  expect first_line(tab) == `Dee: my car{R=ah}((laughs))`
}
