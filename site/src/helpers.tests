import test_tabs { BrowserTab, css, open_tab, wait }
import ./state/copier { Copier }

pub const editor = "textarea"

// Opens the page on a laptop's screen, and waits for it to measure itself.
pub fn open_page() -> BrowserTab {
  tab = open_tab("/")
  tab.resize(1440, 900)
  wait(100ms)
  tab
}

// Opens the page, and replaces the sample with this conversation.
pub fn open_with(typed: Str) -> BrowserTab {
  tab = open_page()
  tab.press_in(css(editor), "ctrl+a")
  tab.paste(css(editor), typed)
  tab
}

// Opens the page, begins a new conversation, and pastes this into it.
pub fn open_new(typed: Str) -> BrowserTab {
  tab = open_page()
  tab.click("Conversations")
  tab.click("New conversation")
  tab.paste(css(editor), typed)
  tab
}

// Double-clicks the second letter of a word on line 1, however the page has grouped its letters.
pub fn double_click_word(tab: BrowserTab, word: Str) {
  run = css(".staff[data-line='1'] .run")
  before = tab.texts(run)[0].cut_text(word).0.char_count()
  column = tab.bounding_box(css(".ruler")).width / 100.0
  tab.point_at(run, (F64(before) + 1.5) * column, 10.0)
  tab.double_click(run)
  wait(100ms)
}

pub data RefusingCopier {}

pub RefusingCopier is Copier {
  fn write(self, _text: Str) -> Copier.write { :refused }
}
