import test_tabs { css, role, wait }
import ../helpers { RefusingCopier, open_with, pick_export }
import ../rules/problems { Flaw }
import ../state/copier { Copier }

with test_tabs

const typed = "A: so we went [down to the car\{R=r}]\nB: [oh]"
const as_set = "1  A: so we went [down to\n2  B:            [oh]\n\n1  A: the car]\n"

test "the transcript is copied at the width that's showing" {
  tab = open_with(typed)
  tab.type("Page width", "20")
  pick_export(tab, "Copy the aligned transcript")
  wait(100ms)
  expect tab.copied() == as_set
  expect tab.is_visible("Copied. Use a fixed-width font where you paste it.")
}

test "the page says so if the browser won't copy the transcript" with Copier = RefusingCopier {} {
  tab = open_with(typed)
  pick_export(tab, "Copy the aligned transcript")
  wait(100ms)
  expect tab.is_visible("This browser wouldn't copy it. Download the aligned transcript instead.")
  expect not tab.screen().contains("Copied")
}

test "each download has its own name and contents" {
  tab = open_with(typed)
  tab.type("Title", "Ferry")
  tab.type("Page width", "20")
  for item in [
    "Aligned transcript (.txt)",
    "Counts (.csv)",
    "Examples (.csv)",
    "As typed, to open again (.txt)",
  ] {
    pick_export(tab, item)
  }

  wait(100ms)
  files = tab.downloads()
  expect files.map(file => file.name)
    == ["Ferry (aligned).txt", "Ferry (counts).csv", "Ferry (examples).csv", "Ferry.txt"]
  expect files[0].text() == as_set and files[3].text() == typed

  // A CSV writer may put quotes round any cell.
  sheets = files[1..3].map(file => file.text().replace("\"", ""))
  expect sheets[0].contains("R,A,r,1") and sheets[1].contains("1,A,R,r,counted")
}

test "a phonetic variable, a variant like a formula and a tag in a note or on no word all count" {
  tab = open_with(`Dee: cat{æ=raised} runs{S=-s} ((laughs{V=creak})) walkin' {ING=in}`)
  expect tab.is_visible("0 overlaps, and nothing to fix")
  pick_export(tab, "Examples (.csv)")
  wait(100ms)
  expect tab.downloads()[0].text().replace("\"", "").lines()[1..] == [
    "1,Dee,Æ,raised,counted,,cat,runs ((laughs)) walkin' ∅",
    "1,Dee,S,'-s,counted,cat,runs,((laughs)) walkin' ∅",
    "1,Dee,V,creak,counted,cat runs ((,laughs,)) walkin' ∅",
    "1,Dee,ING,in,counted,cat runs ((laughs)) walkin',∅,",
  ]
}

const every_flaw = """
  A: [#1 a] [#2 b]
  B: [#2 c] [#1 d]
  A: e] f)) g\{R=a h} ((i [j
  nobody

  """

test "the aligned text has the page's flags in its order, and those that it has no room for" {
  tab = open_with(every_flaw.repeat(7))
  shown = tab.texts(css("footer strong"))
  expect Flaw.all.filter(flaw => not shown.any(text => text.contains(flaw.title))) == [:cut_off]
  expect shown.size == 50 and tab.is_visible("63 things to fix")
  for item in ["Aligned transcript (.txt)", "Copy the aligned transcript"] {
    pick_export(tab, item)
  }

  wait(100ms)
  file = tab.downloads()[0].text()
  listed = (file.cut_text("\n\nThings to fix:\n").1 else "").lines().map(line => Text(line))
  expect listed.size == 63 and listed[..50] == shown and tab.copied() == file
  expect listed.last() == "Line 28: Nobody is named on this line."
}

test "a printout is the whole transcript by itself, and fits the paper" {
  tab = open_with("A: {"on and ".repeat(30)}[on]\nB: [oh]\n".repeat(20))
  tab.type("Page width", "120")
  tab.set_printing(true)
  wait(100ms)
  expect not tab.is_visible(role(:region, "Editor")) and not tab.is_visible(role(:region, "Counts"))
  expect tab.count(css(".band")) == 20
  sheet = tab.bounding_box(css("html"))
  for box in tab.bounding_boxes(css(".system")) {
    expect box.x + box.width <= sheet.width and box.y + box.height <= sheet.y + sheet.height
  }
}

test "a printout tells Participant 1 from Participant 2" {
  tab = open_with("Participant 1: [so]\nParticipant 2: [oh]")
  tab.set_printing(true)
  expect not tab.overflows_horizontally(css(".name", text: "Participant 1"))
}

test "no name is cut off, on a screen or on paper" {
  set_time_limit(120s)
  name = each("W".repeat(24), "東".repeat(24), "Interviewer 2")
  tab = open_with("{name}: [so]\nB: [oh]")
  for (width, is_printing) in [(1440, false), (360, false), (794, true)] {
    tab.resize(width, 900)
    tab.set_printing(is_printing)
    wait(200ms)
    drawn = css(".name", text: name)
    expect not tab.overflows_horizontally(drawn)
    expect not tab.bounding_box(drawn).overlaps(tab.bounding_box(css(".run", text: "[so]")))
  }
}

test "a printout has the whole of the longest title" {
  title = each("W".repeat(80), "An interview ".repeat(6).trim())
  tab = open_with("A: so")
  tab.type("Title", title)
  expect not tab.is_visible(title)
  tab.resize(794, 900)
  tab.set_printing(true)
  expect tab.is_visible(title) and not tab.is_visible("Title")
  expect not tab.overflows_horizontally(css("html"))
}
