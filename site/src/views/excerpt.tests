import test_tabs { BrowserTab, css, role, wait }
import ../helpers {
  RefusingCopier, ask_for_excerpt, editor, excerpt_numbers, open_with, pick_export,
}
import ../rules/excerpt { at_the_stop }

with test_tabs

fn quote(tab: BrowserTab, first: Str, last: Str) {
  ask_for_excerpt(tab)
  tab.type("First line", first)
  tab.type("Last line", last)
  tab.click(role(:button, "Copy"))
  wait(100ms)
}

fn says_copied(tab: BrowserTab, lines: Str) -> Bool {
  tab.is_visible("Copied {lines}. Use a fixed-width font where you paste it.")
}

test "an excerpt is copied at the width that's showing, and the page says which lines" {
  tab = open_with(at_the_stop)
  tab.type("Page width", "60")
  quote(tab, "2", "3")
  expect tab.copied()
    == "2  Dee: so I'm [walkin' home in the rain] (0.6)\n3  Al:         [no car at all today]\n"
  expect says_copied(tab, "lines 2 to 3") and not tab.is_visible(role(:dialog))
  expect tab.is_focused("Export")

  tab.type("Page width", "20")
  quote(tab, "2", "3")
  expect tab.copied() == """
    2  Dee: so I'm [walkin' home
    3  Al:         [no car at

    2  Dee: in the rain] (0.6)
    3  Al:  all today]

    """
}

test "an excerpt of every line is what copying the transcript gives" {
  tab = open_with(at_the_stop)
  tab.type("Page width", "60")
  quote(tab, "1", "11")
  whole = tab.copied() else ""
  expect whole.ends_with("Jo:       oh well\n\nThings to fix:\nLine 6: This tag can't be read.\n")
  tab.set_clipboard("")
  pick_export(tab, "Copy the aligned transcript")
  wait(100ms)
  expect tab.copied() == whole
}

test "a desk and a phone copy the same excerpt, and the dialog fits both" {
  width = each(1440, 360)
  tab = open_with(at_the_stop)
  tab.resize(width, 740)
  wait(200ms)
  quote(tab, "9", "10")
  expect tab.copied() == " 9  Dee: [no]\n10  Al:  [it's] going uptown\n"
  quote(tab, "9", "12")
  box = tab.bounding_box(role(:dialog))
  expect box.x >= 0.0 and box.x + box.width <= F64(width)
  expect not tab.overflows_horizontally(role(:dialog))
}

test "both numbers start at the cursor's line, even once the editor is out of sight" {
  width = each(1440, 360)
  tab = open_with(at_the_stop)
  tab.resize(width, 740)
  wait(200ms)
  tab.click("Edit line 7")
  wait(200ms)
  if width == 360 { tab.click(role(:tab, "Counts")) }
  ask_for_excerpt(tab)
  expect excerpt_numbers(tab) == ["7", "7"]
  tab.press("enter")
  wait(100ms)
  expect tab.copied() == "7  Dee: why would I\n" and says_copied(tab, "line 7")

  // Following an example moves the cursor.
  tab.click("Show walkin' in line 2")
  ask_for_excerpt(tab)
  expect excerpt_numbers(tab) == ["2", "2"]
}

test "cancelling copies nothing, and the numbers start over" {
  tab = open_with(at_the_stop)
  tab.set_clipboard("kept")
  for way_out in ["Cancel", "escape"] {
    ask_for_excerpt(tab)
    expect excerpt_numbers(tab) == ["11", "11"]
    tab.type("First line", "2")
    if way_out == "Cancel" { tab.click(way_out) } else { tab.press(way_out) }
    wait(100ms)
    expect tab.copied() == "kept" and not tab.is_visible(role(:dialog))
  }

  tab.press_in(css(editor), "ctrl+home")
  ask_for_excerpt(tab)
  expect excerpt_numbers(tab) == ["1", "1"]
}

test "a refusal says why, and keeps what was typed and what was on the clipboard" {
  tab = open_with(at_the_stop)
  tab.set_clipboard("kept")
  ask_for_excerpt(tab)
  for (first, last, reason) in [
    ("0", "4", "The first line has to be a whole number from 1 to 11."),
    ("7", "12", "The last line has to be a whole number from 1 to 11."),
    ("8", "7", "The first line can't be after the last."),
    ("6.5", "7", "The first line has to be a whole number from 1 to 11."),
    ("", "7", "The first line has to be a whole number from 1 to 11."),
    ("5", "5", "Those lines have nothing to show."),
  ] {
    tab.type("First line", first)
    tab.type("Last line", last)
    expect tab.count(css("dialog [role=alert]")) == 0
    tab.click(role(:button, "Copy"))
    wait(100ms)
    expect tab.texts(css("dialog [role=alert]")) == [reason]
    expect excerpt_numbers(tab) == [first, last] and tab.copied() == "kept"
  }

  tab.type("Last line", "7")
  tab.press("enter")
  wait(100ms)
  expect says_copied(tab, "lines 5 to 7")
}

test "copying an excerpt changes no conversation, transcript or count" {
  tab = open_with(at_the_stop)
  wait(1s)
  (shown, saved) = (tab.texts(css("main")), tab.stored_file("conversations/sample"))
  quote(tab, "3", "9")
  wait(1s)
  expect says_copied(tab, "lines 3 to 9") and tab.value(css(editor)) == at_the_stop
  expect tab.texts(css("main")) == shown
  expect saved is not none and tab.stored_file("conversations/sample") == saved
}

test "the page says so if the browser won't copy" with Copier = RefusingCopier {} {
  tab = open_with(at_the_stop)
  quote(tab, "2", "3")
  expect tab.is_visible(
    "This browser wouldn't copy the excerpt. Download the aligned transcript instead."
  )
  expect not says_copied(tab, "lines 2 to 3")
}

test "an hour of talk is quoted whole" {
  set_time_limit(120s)
  tab = open_with("Dee: so I'm [walkin'\{ING=in} home]\nAl: [no car] at all\n".repeat(750))
  quote(tab, "1", "1501")
  copied = tab.copied() else ""
  expect copied.starts_with("   1  Dee: so I'm [walkin' home]\n") and copied.count("[") == 1500
  expect copied.ends_with("\n1500  Al:         [no car]       at all\n")
}
