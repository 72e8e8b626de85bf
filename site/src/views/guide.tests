import test_tabs { css, role }
import ../helpers { open_page }

test "every lesson is typed without a mistake" {
  expect Lesson.all.all(lesson => Transcript.read(lesson.typed).problems.is_empty())
}

test "the guide shows what each lesson gives" with test_tabs {
  expect outcome(Lesson.overlap.typed) == "1  Dee: so I [went home]\n2  Al:       [you did?]"
  tab = open_page()
  tab.click("How to type")
  expect tab.texts(css(".outcome")).last() == "Not counted for Dee, R = ah"
  tab.click("Close")
  expect not tab.is_visible(role(:dialog))
}
