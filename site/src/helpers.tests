import test_tabs { BrowserTab, css, open_tab, wait }

pub const editor = "textarea"

// Opens the page on a laptop's screen, and waits for it to measure itself.
pub fn open_page() -> BrowserTab {
  tab = open_tab("/")
  tab.resize(1440, 900)
  wait(100ms)
  tab
}

// Opens the page, and replaces the sample with this conversation.
pub fn open_with(typed: Str) -> BrowserTab {
  tab = open_page()
  tab.press_in(css(editor), "ctrl+a")
  tab.paste(css(editor), typed)
  tab
}

// Opens the page, begins a new conversation, and pastes this into it.
pub fn open_new(typed: Str) -> BrowserTab {
  tab = open_page()
  tab.click("Conversations")
  tab.click("New conversation")
  tab.paste(css(editor), typed)
  tab
}
