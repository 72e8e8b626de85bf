// What's chosen in a conversation's counts and in the study's, and what the two lists then show.
import test_tabs { BrowserTab, css, role, wait }
import ../helpers { editor, open_with }
import ../views/study/study_helpers { enter_study, leave_study }

with test_tabs

const talk = """
  Dee: walkin'\{ING=in} car\{R=ah} talkin'\{ING=in}
  Al: going\{ING=ing} far\{R=r}
  """

// The name of the first list of examples, in whichever of the conversation and the study is
// showing.
fn list(tab: BrowserTab) -> Text {
  tab.texts(css("[role=tablist][aria-label=Examples] [role=tab]"))[0]
}

fn in_study_with_a_count() -> BrowserTab {
  tab = open_with(talk)
  enter_study(tab)
  tab.click("Al, ING = ing: 1")
  expect list(tab) == "Al, ING = ing (1)"
  tab
}

test "the conversation and the study each keep their own chosen count" {
  tab = open_with(talk)
  tab.click("(R)")
  tab.click("Dee, R = ah: 1")
  enter_study(tab)
  expect list(tab) == "Everyone, all of ING (3)"
  tab.click("Al, ING = ing: 1")
  leave_study(tab)
  expect list(tab) == "Dee, R = ah (1)" and tab.texts(css(".highlighted")) == ["car"]
  enter_study(tab)
  expect list(tab) == "Al, ING = ing (1)"
}

type LettingGo = second_click | another_variable | reload

test "the study lets go of a count on a second click, another variable or a reload" {
  set_time_limit(120s)
  tab = in_study_with_a_count()
  match each(LettingGo.all) {
    :second_click => tab.click("Al, ING = ing: 1")
    :another_variable => for variable in ["(R)", "(ING)"] { tab.click(variable) }
    :reload => {
      tab.reload()
      wait(1s)
    }
  }

  expect list(tab) == "Everyone, all of ING (3)"
}

test "a count that was chosen in the study comes back with its examples" {
  tab = in_study_with_a_count()
  tab.click("Count Al")
  expect list(tab) == "Everyone, all of ING (2)"
  tab.click("Count Al")
  expect list(tab) == "Al, ING = ing (1)"
}

test "a count that was chosen in a conversation comes back with its examples" {
  tab = open_with(talk)
  tab.click("(R)")
  tab.click("Al, R = r: 1")
  tab.press_in(css(editor), "ctrl+end")
  tab.press("left")
  tab.press("?")
  expect list(tab) == "Everyone, all of R (1)"
  tab.press("ctrl+z")
  expect list(tab) == "Al, R = r (1)"
}

test "a conversation's examples can be sorted, and the study's can't" {
  tab = open_with(talk)
  expect tab.texts(css("mark")) == ["walkin'", "talkin'", "going"]
  tab.click(role(:button, "In context"))
  expect tab.texts(css("mark")) == ["going", "talkin'", "walkin'"]
  expect tab.count(css(".examples th button")) == 4
  enter_study(tab)
  expect tab.texts(css("mark")) == ["walkin'", "talkin'", "going"]
  expect tab.count(css(".citations th")) == 5 and tab.count(css(".citations th button")) == 0
}
