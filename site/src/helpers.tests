// The steps that page tests share. The study's own are in views/study/study_helpers.tests.
import test_tabs { BrowserTab, css, open_tab, wait }
import ./state/copier { Copier }

pub const editor = "textarea"

// Opens the page on a laptop's screen, and waits for it to measure itself.
pub fn open_page() -> BrowserTab {
  tab = open_tab("/")
  tab.resize(1440, 900)
  wait(100ms)
  tab
}

// Opens the page, and replaces the sample with this conversation.
pub fn open_with(typed: Str) -> BrowserTab {
  tab = open_page()
  tab.press_in(css(editor), "ctrl+a")
  tab.paste(css(editor), typed)
  tab
}

// Opens the page, begins a new conversation, and pastes this into it.
pub fn open_new(typed: Str) -> BrowserTab {
  tab = open_page()
  pick(tab, "New conversation")
  tab.paste(css(editor), typed)
  tab
}

// Picks from the menu of conversations, which shares its name with a part of the study.
pub fn pick(tab: BrowserTab, item: Str) {
  tab.click(css(".top-bar [aria-label=Conversations]"))
  tab.click(css("[role^=menuitem]", text: item))
}

pub fn pick_tag(tab: BrowserTab, item: Str) {
  tab.click("Tag")
  tab.click(item)
}

pub fn pick_export(tab: BrowserTab, item: Str) {
  tab.click("Export")
  tab.click(item)
}

pub const toggle_doubt = "Mark as uncertain, or as certain"

pub fn ask_for_excerpt(tab: BrowserTab) { pick_export(tab, "Copy an excerpt…") }

// The first and the last line in the excerpt's dialog.
pub fn excerpt_numbers(tab: BrowserTab) -> List<Text> {
  [tab.value("First line"), tab.value("Last line")]
}

pub fn shut_or_open_editor(tab: BrowserTab) {
  tab.press_in(css("[role=separator][aria-label='Conversation']"), "enter")
  wait(200ms)
}

// The table of counts that's showing, with its heading first.
pub fn table(tab: BrowserTab) -> List<Text> {
  heading = tab.texts(css(".counts th"))
  cells = tab.texts(css(".counts tbody tr[aria-rowindex] td"))
  (heading + cells).chunks(heading.size).map(row => row.join("|"))
}

// Double-clicks the second letter of a word on line 1, however the page has grouped its letters.
pub fn double_click_word(tab: BrowserTab, word: Str) {
  run = css(".staff[data-line='1'] .run")
  before = tab.texts(run)[0].cut_text(word).0.char_count()
  column = tab.bounding_box(css(".ruler")).width / 100.0
  tab.point_at(run, (F64(before) + 1.5) * column, 10.0)
  tab.double_click(run)
  wait(100ms)
}

pub data RefusingCopier {}

pub RefusingCopier is Copier {
  fn write(self, _text: Str) -> Copier.write { :refused }
}
