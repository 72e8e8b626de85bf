import test_tabs { BrowserTab, css, role, wait }
import ../helpers {
  ask_for_excerpt, editor, excerpt_numbers, open_new, open_page, pick, pick_tag,
  shut_or_open_editor, toggle_doubt,
}
import ../views/study/study_helpers { enter_study }

with test_tabs

test "the Tag menu and an excerpt go by the example that was clicked" {
  set_time_limit(120s)
  tab = open_new("Dee: thinkin'\{ING=in}\{TH=f} of home\nAl: talking\{ING=ing}")
  if each(false, true) {
    pick(tab, "New conversation")
    enter_study(tab)
    tab.click(css(".study [role=tab]", text: "(TH)"))
    tab.click("Open thinkin' in Untitled, line 1")
    wait(200ms)
    expect tab.is_focused(css("#score"))
  } else {
    tab.click("(TH)")
    tab.click("Show thinkin' in line 1")
    expect tab.is_focused("Show thinkin' in line 1")
  }

  ask_for_excerpt(tab)
  expect excerpt_numbers(tab) == ["1", "1"]
  tab.click("Cancel")
  pick_tag(tab, toggle_doubt)
  expect tab.value(css(editor)) == "Dee: thinkin'\{ING=in}\{TH=f?} of home\nAl: talking\{ING=ing}"
}

// A tablet's browser may leave the focus in the editor when a button is tapped.
test "an example stays marked if the editor has the focus, until the cursor leaves it" {
  tab = open_new("Dee: car\{R=r} park\nAl: mm")
  tab.fire_event("Show car in line 1", "click")
  wait(200ms)
  expect tab.is_focused(css(editor)) and tab.texts(css(".followed")) == ["car"]
  tab.press("s")
  wait(200ms)
  expect tab.value(css(editor)) == "Dee: car\{R=r}s park\nAl: mm"
    and tab.count(css(".followed")) == 0
}

// Its tags touch each other, notes, brackets, dashes and other words, or nothing at all. Their
// variants count up, so the first in the list is always the lowest that's left.
const crowded = """
  Zoë: 😀 né\{R=1}\{R=2} [car]\{R=3}[far\{R=4}]((hm\{R=5}))

  Al: \{R=6} forty\{R=7}-four\{R=8} so—\{R=9}her
  Zoë: mm
  """

type Way = on_a_desk | editor_shut | on_a_phone | then_turned | then_retitled_elsewhere | from_study

fn follow_first_example(tab: BrowserTab, way: Way) {
  if way is :on_a_phone | :then_turned {
    tab.resize(360, 740)
    wait(200ms)
    tab.click(role(:tab, "Counts"))
  }

  if way is :editor_shut { shut_or_open_editor(tab) }
  if way is :from_study {
    pick(tab, "New conversation")
    enter_study(tab)
  }

  tab.click(css(".examples tbody tr[aria-rowindex='2'] .row-link"))
  wait(200ms)
  expect tab.is_visible(css(".followed")) and tab.count(css("textarea:focus")) == 0
}

test "however an example was reached, the Tag menu changes that very tag and no other" {
  set_time_limit(120s)
  way = each(Way.all)
  tab = open_new(crowded)
  var expected = Text(crowded)
  for variant in 1..=9 {
    follow_first_example(tab, way)
    match way {
      :on_a_desk | :from_study => {}
      :editor_shut => shut_or_open_editor(tab)
      :on_a_phone => tab.click(role(:tab, "Write"))
      :then_turned => tab.resize(900, 740)
      :then_retitled_elsewhere => {
        other = open_page()
        other.type("Title", "{variant}")
        wait(1s)
        other.close()
      }
    }

    wait(200ms)
    pick_tag(tab, toggle_doubt)
    expected = expected.replace("R={variant}", "R={variant}?")
    expect tab.value(css(editor)) == expected
  }
}
