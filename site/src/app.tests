import test_tabs { BrowserTab, css, wait }
import ./helpers { editor, open_new, open_page, open_with, pick_export, table }

with test_tabs

const first_example = """
  Dee: so I'm [walkin'\{ING=in} home] (0.6)
  Al: [no car\{R=ah?}]
  Dee: no, it's leakin'\{ING=in}
  Al: I was driving\{ING=ing}
  """

test "the example in README.md gives what's shown there" {
  tab = open_new(first_example)
  pick_export(tab, "Copy the aligned transcript")
  wait(100ms)
  expect tab.copied() == """
    1  Dee: so I'm [walkin' home] (0.6)
    2  Al:         [no car]

    3  Dee: no, it's leakin'
    4  Al:  I was driving

    """
  expect table(tab) == [
    "Speaker|in|ing|Total|Share",
    "Dee|2|0|2|in 100%",
    "Al|0|1|1|ing 100%",
    "Everyone|2|1|3|in 67% ing 33%",
  ]
  expect tab.is_visible("Uncertain (1)")
  tab.click("Dee, ING = in: 2")
  expect tab.texts(css("mark")) == ["walkin'", "leakin'"]
}

test "lines are numbered as they were typed" {
  tab = open_with("Dee: hello [there]\n\nAl: [hi] (0.5)")
  expect tab.texts(css(".line-number")) == ["1", "3"]
  expect tab.texts(css(".name")) == ["Dee", "Al"]
  expect tab.texts(css(".run")) == ["hello", "[there]", "[hi]", "(0.5)"]
}

fn bracket_positions(tab: BrowserTab, line: Int) -> List<F64> {
  tab.bounding_boxes(css(".staff[data-line='{line}'] .opening")).map(box => box.x)
}

const three_voices = """
  Alexandria Jones: 東京 ðə 😀 we were all [#1 walking down to the old station] and then [it rained]
  Bo: [#1 in all of that wind and that rain] hm [no]
  Cy: well [#1 really]
  """

test "overlaps begin at the very same pixel at every width, whatever is before them" {
  tab = open_with(three_voices)
  for columns in [20, 27, 40, 63, 120] {
    tab.type("Page width", "{columns}")
    expect tab.is_visible("{columns} columns")
    first = bracket_positions(tab, 1)
    expect first.size == 2
    expect bracket_positions(tab, 2) == first and bracket_positions(tab, 3) == [first[0]]
  }
}

test "a narrow page wraps the speakers together" {
  tab = open_with("A: we were walking [down to the old station]\nB: oh [in all that rain and wind]")
  expect tab.texts(css(".line-number")) == ["1", "2"]
  tab.type("Page width", "30")
  expect tab.texts(css(".line-number")) == ["1", "2", "1", "2"]
  expect tab.texts(css(".continued .run")) == ["the old station]", "that rain and wind]"]
}

test "the transcript fits the window until a width is chosen, and again after Fit" {
  tab = open_page()
  wide = tab.value("Page width")
  tab.resize(1000, 800)
  wait(100ms)
  narrow = tab.value("Page width")
  expect (narrow.to_int() else 0) < (wide.to_int() else 0)
  expect not tab.overflows_horizontally(css("#score"))

  tab.type("Page width", "120")
  expect tab.attribute("Fit", "aria-pressed") == "false"
  expect tab.overflows_horizontally(css("#score"))
  tab.click("Fit")
  expect tab.value("Page width") == narrow
}

test "a band lies behind just the lines that overlap" {
  tab = open_with("A: [a] and [bb]\nB: [c]\nC: [long one]")
  bands = tab.bounding_boxes(css(".band"))
  expect bands.map(box => box.x) == bracket_positions(tab, 1)
  expect bands[1].overlaps(tab.bounding_box(css(".piece", text: "one")))
  expect not bands[0].overlaps(tab.bounding_box(css(".staff[data-line='3']")))
  expect tab.count(css(".band .passed")) == 1
}

test "a tagged word shows its variant" {
  tab = open_with(`A: thinkin'{TH=f}{ING=in?} car{R=0}`)
  expect tab.attribute(css(".tagged.uncertain .caption"), "data-variants") == "f in?"
  expect tab.attribute(css(".tagged:not(.uncertain) .caption"), "data-variants") == "0"
}

test "an empty transcript says how to begin" {
  tab = open_page()
  tab.type(css(editor), "")
  expect tab.has_text(css("#score"), "Type a line")
}

test "an hour of talk can be opened, counted and edited" {
  set_time_limit(120s)
  tab = open_page()
  tab.add_file("hour.txt", "text/plain", "{tab.value(css(editor))}\n".repeat(60).bytes)
  tab.type(css("input[type=file]"), "hour.txt")
  wait(1s)
  expect tab.is_visible("600 overlaps, and nothing to fix")
  tab.click("Dee, ING = in: 480")
  tab.click("Edit line 2")
  expect tab.is_focused(css(editor))
  tab.press("enter")
  expect tab.is_visible("Edit line 4")
  for key in ["h", "m", "m"] { tab.press(key) }

  // The new line names nobody, and has come between two overlap marks.
  expect tab.is_visible("3 things to fix")
}

test "each word is drawn in its own column, whatever its characters" {
  tab = open_with("A: ab 東京 c, [d]\nB: [e]")
  lefts = tab.bounding_boxes(css(".staff[data-line='1'] .piece")).map(box => box.x)
  column = tab.bounding_box(css(".ruler")).width / 100.0
  expect lefts.map(left => ((left - lefts[0]) / column).round())
    == [0.0, 3.0, 8.0, 11.0, 12.0, 13.0]
}

const untidy = """
  Zoë: wal[#1 kin'\{ING=in} ((sniffs)) to 東京] (0.5) [#2 supercalifragilisticexpialidocious] x]

  Al: [#1 e\u{301}h \{BE=zero} so] [#2 no] ((hm car\{R} [alone]
  """

test "an untidy conversation is drawn whole, with its pairs level and its mistakes flagged" {
  tab = open_with(untidy)
  for columns in [20, 33, 120] {
    tab.type("Page width", "{columns}")
    drawn = [1, 3].map(line => tab.texts(css(".staff[data-line='{line}'] .piece")).join(""))
    expect drawn == [
      "wal[kin'((sniffs))to東京](0.5)[supercalifragilisticexpialidocious]x]",
      "[e\u{301}h∅so][no]((hmcar\{R}[alone]",
    ]
    expect bracket_positions(tab, 1) == bracket_positions(tab, 3)[..2]
    expect tab.texts(css(".piece.tagged")) == ["kin'", "∅"]
    expect tab.texts(css(".staff[data-line='1'] .flagged")) == ["]"]
    expect tab.texts(css(".staff[data-line='3'] .flagged")) == ["((", `{R}`, "["]
  }
}

test "a note between two partners has its own row, and leaves them at the same pixel" {
  tab = open_with("Dee: so I'm [walkin' home]\n((a door slams))\nAl: [no car]")
  expect tab.is_visible("1 overlap, and nothing to fix")
  expect tab.texts(css(".line-number")) == ["1", "2", "3"]
  for columns in [20, 60, 120] {
    tab.type("Page width", "{columns}")
    expect bracket_positions(tab, 1) == bracket_positions(tab, 3)
    expect tab.texts(css(".staff[data-line='2'] .run")) == ["((a door slams))"]
  }
}
