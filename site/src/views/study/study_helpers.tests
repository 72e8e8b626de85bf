import json
import test_tabs { BrowserTab, css, open_tab, wait }

pub const bus_stop = """
  Int: were you walking\{ING=ing} [home]
  Dee: [walkin'\{ING=in}] and talkin'\{ING=in} by the car\{R=ah}
  Al: I was driving\{ING=ing} nothin'\{ING=in?}
  """

pub const market = """
  INT: buying\{ING=ing} anything\{ING=ing?}
  DEE: just lookin'\{ing=in} and thinking\{ING=ing}
  Jo: sellin'\{ING=in} it\{T=glottal stop}
  Kim: mm
  """

// Saves a conversation just as the page did before it had a study.
pub fn save(tab: BrowserTab, id: Str, title: Text, source: Text) {
  record = "\{\"title\":{json.encode(title)},\"source\":{json.encode(source)},\"edited_at_ms\":1}"
  tab.store_file("conversations/{id}", record.bytes)
}

// Opens the study of these titles and texts, on a laptop's screen.
pub fn open_study_of(conversations: [(Str, Str)]) -> BrowserTab {
  tab = open_tab("/")
  tab.resize(1440, 900)
  for at, (title, source) in conversations { save(tab, "{at}", title, source) }
  wait(1s)
  enter_study(tab)
  tab
}

pub fn open_study() -> BrowserTab { open_study_of([("Market", market), ("Bus stop", bus_stop)]) }

pub fn enter_study(tab: BrowserTab) {
  tab.click("Study")
  wait(1s)
}

pub fn leave_study(tab: BrowserTab) { tab.click(css(".top-bar button", text: "Conversation")) }

// Leaves the study, and picks each of these from the menu of conversations.
pub fn pick(tab: BrowserTab, items: [Str]) {
  leave_study(tab)
  for item in items {
    tab.click(css(".top-bar [aria-label=Conversations]"))
    tab.click(css("[role^=menuitem]", text: item))
  }
}
