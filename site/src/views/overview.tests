import test_tabs { css, wait }
import ../helpers { ask_for_excerpt, excerpt_numbers, open_page, open_with }

with test_tabs

test "the overview has a lane for each speaker, and shades where they overlap" {
  tab = open_with("A: ab [cdef]\nB: [g] h")
  expect tab.attribute(css("#overview"), "viewBox") == "0 0 12 20"
  expect tab.attribute(css(".lane.voice-1"), "d") == "M0 2H3v6H0zM3 2H10v6H3z"
  expect tab.attribute(css(".lane.voice-2"), "d") == "M3 12H7v6H3zM10 12H12v6H10z"
  expect tab.attribute(css(".together"), "d") == "M3 0H10v20H3zM3 0H7v20H3z"
  expect tab.attribute(css(".here"), "d") == "M3 0v20"
}

test "clicking its middle goes to the middle of the conversation" {
  tab = open_with("A: hello\nB: hello\n".repeat(50) + "A: hello")
  tab.click(css("#overview"))
  wait(200ms)
  expect tab.texts(css(".staff.current .line-number")) == ["51"]
  expect tab.bounding_box(css(".staff.current")).overlaps(tab.bounding_box(css("#score")))
}

test "clicking it marks a line, and leaves the editor's cursor where it was" {
  tab = open_page()
  tab.click(css("#overview"))
  wait(200ms)
  expect tab.texts(css(".staff.current .line-number")) == ["13"]
  ask_for_excerpt(tab)
  expect excerpt_numbers(tab) == ["25", "25"]
}
