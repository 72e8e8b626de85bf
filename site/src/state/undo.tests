import random
import test_tabs { BrowserTab, css, open_tab, role, wait }
import ../helpers { ask_for_excerpt, editor, open_new, open_page, pick }
import ../views/study/study_helpers { add_detail, enter_study, leave_study, remove_detail }

with test_tabs

const talk = "Dee: walkin'\{ING=in}\nAl: talking\{ING=ing}"
const undo = "ctrl+z"
const redo = "ctrl+shift+z"

fn press_often(tab: BrowserTab, keys: Str, times: Int) {
  for _ in 0..times { tab.press(keys) }
}

fn reload(tab: BrowserTab) {
  wait(1s)
  tab.reload()
  wait(1s)
}

// A hidden field can't be read, so this goes back to the editor.
fn talk_after_study(tab: BrowserTab) -> Text {
  leave_study(tab)
  tab.value(css(editor))
}

test "undo after unticking a speaker changes nothing" {
  tab = open_new(talk)
  enter_study(tab)
  tab.click("Count Al")
  press_often(tab, undo, 3)
  expect not tab.is_checked("Count Al") and talk_after_study(tab) == talk
  reload(tab)
  expect tab.value(css(editor)) == talk
  enter_study(tab)
  expect not tab.is_checked("Count Al")
}

test "undo in a detail's field, or after its removal, leaves the conversation alone" {
  set_time_limit(120s)
  tab = open_new(talk)
  enter_study(tab)
  add_detail(tab, "Age")
  tab.type("Age of Dee", "65")
  if each(false, true) {
    remove_detail(tab, "Age")
    tab.press(undo)
  } else {
    press_often(tab, undo, 10)
    expect tab.value("Age of Dee") == ""
  }

  expect talk_after_study(tab) == talk
}

test "undo on a phone's Counts tab leaves the editor its text, and its own undo" {
  tab = open_new("")
  tab.resize(360, 740)
  wait(200ms)
  tab.paste(css(editor), talk)
  tab.click(role(:tab, "Counts"))
  tab.press(undo)
  tab.click(role(:tab, "Write"))
  expect tab.value(css(editor)) == talk
  tab.press_in(css(editor), undo)
  expect tab.value(css(editor)) == ""
}

fn ages(tab: BrowserTab) -> List<Text> {
  enter_study(tab)
  found = ["Age of Dee", "Age of Al"].map(field => tab.value(field))
  leave_study(tab)
  found
}

test "undo and redo in the editor leave the study's details alone" {
  set_time_limit(120s)
  tab = open_new(talk)
  enter_study(tab)
  add_detail(tab, "Age")
  tab.type("Age of Dee", "65")
  tab.type("Age of Al", "42")
  leave_study(tab)
  for keys in [undo, redo] {
    for _ in 0..5 {
      tab.click(css(editor))
      tab.press(keys)
      expect ages(tab) == ["65", "42"]
    }
  }

  reload(tab)
  expect ages(tab) == ["65", "42"]
}

test "undo and redo in the editor leave the title alone" {
  tab = open_new(talk)
  tab.type("Title", "Ferry")
  tab.click(css(editor))
  for keys in [undo, redo] {
    for _ in 0..5 {
      tab.press(keys)
      expect tab.value("Title") == "Ferry" and tab.is_focused(css(editor))
    }
  }
}

test "undo in a dialog doesn't disturb the editor's own" {
  tab = open_new("Dee: one\n")
  tab.paste(css(editor), "Al: two")
  if each(false, true) { ask_for_excerpt(tab) } else { tab.click("How to type") }

  tab.press(undo)
  tab.press("escape")
  expect tab.value(css(editor)) == "Dee: one\nAl: two"
  tab.click(css(editor))
  tab.press(undo)
  expect tab.value(css(editor)) == "Dee: one\n"
  tab.press(redo)
  expect tab.value(css(editor)) == "Dee: one\nAl: two"
}

table Field | selector: Literal           | is_in_study: Bool {
  source    | "textarea"                  | false
  title     | "#title"                    | false
  dees_age  | "[aria-label='Age of Dee']" | true
  als_age   | "[aria-label='Age of Al']"  | true
}

fn show(tab: BrowserTab, is_in_study: Bool) {
  if tab.address().ends_with("#study") == is_in_study { return }
  if is_in_study { enter_study(tab) } else { leave_study(tab) }
}

// A tab, with every text that each of its fields has had, in order. Two more tabs show what's been
// saved, since going to look at a field in the first could lose another's undo.
data Watched {
  tab: BrowserTab,
  on_conversation: BrowserTab,
  on_study: BrowserTab,
  histories: List<List<Text>>,
}

// Every field has something to undo. The study's speakers are from another conversation.
fn watch() -> Watched {
  tab = open_new(talk)
  enter_study(tab)
  add_detail(tab, "Age")
  leave_study(tab)
  pick(tab, "New conversation")
  wait(1s)
  var watched = Watched {
    tab,
    on_conversation: open_page(),
    on_study: open_tab("/#study"),
    histories: List.filled(Field.all.size, [""]),
  }

  for field in reverse Field.all { watched.add_to(field, tab) }
  watched
}

fn Watched.other_tab(self, field: Field) -> BrowserTab {
  if field.is_in_study { @on_study } else { @on_conversation }
}

fn Watched.text_of(self, field: Field) -> Text { @other_tab(field).value(css(field.selector)) }

fn Watched.note(edit self, field: Field) {
  wait(1s)
  @histories[Int(field)].push(@text_of(field))
}

fn Watched.add_to(edit self, field: Field, writer: BrowserTab) {
  show(writer, field.is_in_study)
  writer.press_in(css(field.selector), "ctrl+end")
  writer.paste(css(field.selector), "{field.name}{@histories[Int(field)].size}")
  @note(field)
}

// Only the field that has the focus may change, and only to a text that it has had.
fn Watched.press(edit self, keys: Str, focus: Field?) {
  if focus is some(field) {
    show(@tab, field.is_in_study)
    @tab.focus(css(field.selector))
  } else {
    @tab.click(css(".logo"))
  }

  @tab.press(keys)
  wait(1s)
  for field in Field.all {
    (history, now) = (@histories[Int(field)], @text_of(field))
    if field == focus { expect history.has(now) } else { expect now == history.last() }
    @histories[Int(field)].push(now)
  }
}

// A page takes seconds to set up, so this is one long walk and not many generated ones.
test "after any steps, undo and redo give only the focused field a text that it has had" {
  set_time_limit(240s)
  var watched = watch(), rng = random.new(1)
  for _ in 0..80 {
    field = Field.all[rng.below(Field.all.size)]
    keys = if rng.below(3) == 0 { redo } else { undo }
    match rng.below(8) {
      0 | 1 => watched.add_to(field, watched.tab)
      2 => watched.add_to(field, watched.other_tab(field))
      3 => watched.press(keys, none)
      else => watched.press(keys, field)
    }
  }
}

test "whichever field was edited last, its undo and redo work there and nowhere else" {
  set_time_limit(120s)
  field = each(Field.all)
  var watched = watch()
  before = watched.text_of(field)
  watched.add_to(field, watched.tab)
  after = watched.text_of(field)
  for (keys, outcome) in [(undo, before), (redo, after)] {
    for other in Field.all {
      // The title isn't drawn in the study, so going there loses its undo.
      if other == field or (field is :title and other.is_in_study) { continue }
      watched.press(keys, other)
    }

    watched.press(keys, none)
    watched.press(keys, field)
    expect watched.text_of(field) == outcome
  }
}

test "no field's old edits are replayed on what another tab wrote there" {
  set_time_limit(120s)
  field = each(Field.all)
  var watched = watch()
  watched.add_to(field, watched.tab)
  watched.add_to(field, watched.other_tab(field))
  for keys in [undo, redo] { watched.press(keys, field) }
}

// Selects one field's text, and drags it into another.
fn Watched.drag(edit self, from: Field, to: Field) {
  (dragged, before) = (@text_of(from), @text_of(to))
  show(@tab, from.is_in_study)
  @tab.press_in(css(from.selector), "ctrl+a")
  @tab.point_at(css(from.selector), if from is :source { 70.0 } else { 20.0 }, 18.0)
  @tab.pointer_down()
  wait(500ms)
  for x in [10.0, 12.0] { @tab.point_at(css(to.selector), x, 18.0) }
  @tab.pointer_up()
  for field in [from, to] { @note(field) }
  expect @text_of(from) == "" and @text_of(to).size == before.size + dragged.size
}

test "text that was dragged between two fields is undone in one at a time" {
  set_time_limit(120s)
  (from, to) =
    each((Field.source, Field.title), (Field.title, Field.source), (Field.dees_age, Field.als_age))
  var watched = watch()
  watched.drag(from, to)
  for keys in [undo, redo] {
    for field in [from, to, from] { watched.press(keys, field) }
  }
}
