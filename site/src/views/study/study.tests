import test_tabs { css, role, wait }
import ./study_helpers {
  ing_by_age, leave_study, open_study, open_study_of, open_study_with_ages, save,
}
import ../../helpers { table }

with test_tabs

const sample: Str = embed "../../sample.txt"

test "a phone shows one part of the study at a time, and a table by a detail fits it" {
  tab = open_study_with_ages()
  tab.resize(360, 740)
  wait(200ms)
  parts = [("Conversations", "2 of 2 ticked"), ("Speakers", "Age of Dee"), ("Counts", "Rows by")]
  for (part, control) in parts {
    tab.click(css("#study-parts [role=tab]", text: part))
    for (_, other) in parts { expect tab.is_visible(other) == (other == control) }
    expect not tab.overflows_horizontally(css("html"))
  }

  expect table(tab).map(row => row.replace(" ", "")) == ing_by_age.map(row => row.replace(" ", ""))
  expect not tab.overflows_horizontally(css(".study .counts"))
}

test "the longest name isn't cut off in the list of speakers" {
  tab = open_study_with_ages()
  save(tab, "long", "Long", "{"W".repeat(24)}: hello")
  wait(1s)
  expect not tab.overflows_horizontally(css(".speakers td", text: "W".repeat(24)))
}

test "a printout has the study or the transcript, whichever is showing" {
  tab = open_study()
  tab.set_printing(true)
  expect tab.is_visible(role(:region, "The study's counts")) and not tab.is_visible(css("#score"))
  tab.set_printing(false)
  leave_study(tab)
  tab.set_printing(true)
  expect not tab.is_visible(role(:region, "The study's counts")) and tab.is_visible(css("#score"))
}

test "nothing breaks when someone pokes about in a study at random" {
  set_time_limit(120s)
  open_study_with_ages().run_random_steps(60)
}

test "the keyboard goes out of the study and back without losing its place" {
  tab = open_study()
  tab.press_in("Back to the conversation", "enter")
  expect tab.is_focused("Study") and tab.is_visible(css("#score"))
  tab.press("enter")
  expect tab.is_visible("2 of 2 ticked") and not tab.is_visible(css("#score"))
}

// The sample has 25 lines, with 10 examples of "in" and 7 of "ing".
test "forty hours of talk are counted, ticked and listed" {
  set_time_limit(300s)
  tab = open_study_of([])
  hour = "{sample.trim_end()}\n".repeat(60)
  for number in 1..=40 { save(tab, "{number}", "Talk {number}", "{hour}(({number}))") }
  wait(5s)
  expect table(tab).last() == "Everyone|24000 (59%)|16800 (41%)|40800"
  tab.click("Talk 1")
  tab.click("June, ING = in: 2340")
  expect tab.texts(css(".citations .source")).first() == "Talk 2"
}
