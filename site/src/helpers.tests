import test_tabs { BrowserTab, css, open_tab, wait }

pub const editor = "textarea"

// Opens the page on a laptop's screen, and waits for it to measure itself.
pub fn open_page() -> BrowserTab {
  tab = open_tab("/")
  tab.resize(1440, 900)
  wait(100ms)
  tab
}

// Opens the page, and replaces the sample with this conversation.
pub fn open_with(typed: Str) -> BrowserTab {
  tab = open_page()
  tab.press_in(css(editor), "ctrl+a")
  tab.paste(css(editor), typed)
  tab
}
