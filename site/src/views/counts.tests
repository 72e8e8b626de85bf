import test_tabs { BrowserTab, css, role, wait }
import ../helpers { editor, open_with, table }

with test_tabs

const talk = """
  Al: I was walkin'\{ING=in} and [talking\{ING=ing}] in the car\{R=ah}
  Bo: [nothin'\{ING=in}] doin'\{ING=in?} far\{R=r?}
  Cy: hello
  AL: just thinkin'\{ing=in}, or goin'\{ING}
  """

test "the table counts each speaker's variants, without the uncertain or the broken" {
  tab = open_with(talk)
  expect table(tab) == [
    "Speaker|in|ing|Total|Share",
    "Al|2|1|3|in 67% ing 33%",
    "Bo|1|0|1|in 100%",
    "Cy|0|0|0|",
    "Everyone|3|1|4|in 75% ing 25%",
  ]
  expect tab.is_visible("1 uncertain, left out")
  bars = tab.bounding_boxes(css(".share"))
  expect (bars[0].width - 2.0 * bars[1].width).abs() < 1.0

  tab.click("(R)")
  expect table(tab)[1..] == ["Al|1|1|ah 100%", "Bo|0|0|", "Cy|0|0|", "Everyone|1|1|ah 100%"]
}

test "clicking a count shows its examples in context, and picks them out in the transcript" {
  tab = open_with(talk)
  expect tab.texts(css("mark")) == ["walkin'", "talking", "nothin'", "thinkin'"]
  tab.click("Al, ING = in: 2")
  expect tab.is_visible("Al, ING = in (2)")
  expect tab.texts(css(".examples .row-link")) == ["1", "4"]
  expect tab.texts(css(".examples .speaker-name")) == ["Al", "Al"]
  expect tab.texts(css(".before")) == ["I was", "just"]
  expect tab.texts(css("mark")) == ["walkin'", "thinkin'"]
  expect tab.texts(css(".after")) == ["and [talking] in the car", ", or goin'\{ING}"]
  expect tab.texts(css(".highlighted")) == ["walkin'", "thinkin'"]

  tab.click("Everyone, ING = in: 3")
  expect tab.texts(css("mark")) == ["walkin'", "nothin'", "thinkin'"]
  tab.click("Everyone, ING = in: 3")
  expect tab.count(css("mark")) == 4 and tab.count(css(".highlighted")) == 0
}

test "uncertain examples have a list of their own, and a count leads back from it" {
  tab = open_with(talk)
  tab.click("Uncertain (2)")
  expect tab.texts(css("mark")) == ["doin'", "far"]
  expect tab.texts(css(".examples .tag")) == ["ING=in?", "R=r?"]
  expect tab.texts(css(".highlighted")) == ["doin'", "far"]
  tab.click("Bo, all of ING: 1")
  expect tab.texts(css("mark")) == ["nothin'"]
}

test "an example leads to its own word, far down a long line" {
  tab = open_with("A: car\{R=r} {"and on ".repeat(400)}yard\{R=r}\n{"B: mm\n".repeat(100)}")
  tab.click("Show yard in line 1")
  wait(200ms)
  expect tab.texts(css(".followed")) == ["yard"]
  expect tab.bounding_box(css(".followed")).overlaps(tab.bounding_box(css("#score")))
}

test "the list keeps up with typing, and lets go of a count that has gone" {
  tab = open_with(`A: car{R=r} far{R=ah}`)
  tab.click("A, R = ah: 1")
  tab.paste(css(editor), ` jar{R=ah}`)
  expect tab.texts(css("mark")) == ["far", "jar"]
  tab.type(css(editor), `B: this{DH=d}`)
  expect tab.texts(css("mark")) == ["this"] and tab.is_visible("Everyone, all of DH (1)")
}

test "a tag on a line with no name is still counted" {
  expect table(open_with(`car{R=r}`))[1..] == ["Unnamed|1|1|r 100%", "Everyone|1|1|r 100%"]
}

test "with nothing tagged, each panel says what would be there" {
  tab = open_with("A: hello")
  expect tab.has_text(role(:region, "Counts"), "Nothing is counted yet")
  expect tab.is_visible("Tagged words will be listed here.")
  tab.click("Uncertain (0)")
  expect tab.has_text(css(".examples"), "Nothing is in doubt")
}
