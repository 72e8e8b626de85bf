import json
import test_tabs { BrowserTab, css, open_tab, role, wait }

pub const bus_stop = """
  Int: were you walking\{ING=ing} [home]
  Dee: [walkin'\{ING=in}] and talkin'\{ING=in} by the car\{R=ah}
  Al: I was driving\{ING=ing} nothin'\{ING=in?}
  """

pub const market = """
  INT: buying\{ING=ing} anything\{ING=ing?}
  DEE: just lookin'\{ing=in} and thinking\{ING=ing}
  Jo: sellin'\{ING=in} it\{T=glottal stop}
  Kim: mm
  """

// Saves a conversation just as the page did before it had a study.
pub fn save(tab: BrowserTab, id: Str, title: Text, source: Text) {
  record = "\{\"title\":{json.encode(title)},\"source\":{json.encode(source)},\"edited_at_ms\":1}"
  tab.store_file("conversations/{id}", record.bytes)
}

// Opens the study of these titles and texts, on a laptop's screen.
pub fn open_study_of(conversations: [(Str, Str)]) -> BrowserTab {
  tab = open_tab("/")
  tab.resize(1440, 900)
  for at, (title, source) in conversations { save(tab, "{at}", title, source) }
  wait(1s)
  enter_study(tab)
  tab
}

pub fn open_study() -> BrowserTab { open_study_of([("Market", market), ("Bus stop", bus_stop)]) }

pub fn enter_study(tab: BrowserTab) {
  tab.click("Study")
  wait(1s)
}

pub fn leave_study(tab: BrowserTab) { tab.click("Back to the conversation") }

pub fn add_detail(tab: BrowserTab, name: Str) {
  tab.click(role(:button, "Add a detail"))
  tab.type("Name", name)
  tab.press("enter")
}

pub fn remove_detail(tab: BrowserTab, name: Str) {
  tab.click("Change {name}")
  tab.click("Remove {name}")
}

// Opens the study of Market and Bus stop, with Int left out and an age for all the others but Al.
pub fn open_study_with_ages() -> BrowserTab {
  tab = open_study()
  tab.click("Count Int")
  add_detail(tab, "Age")
  for (name, age) in [("Dee", "older"), ("Jo", " Older "), ("Kim", "younger")] {
    tab.type("Age of {name}", age)
  }

  tab.type("Rows by", "Age")
  tab
}

pub const ing_by_age: List<Text> = [
  "Age|Speakers|in|ing|Total",
  "older|2|4 (80%)|1 (20%)|5",
  "younger|0|0|0|0",
  "Not given|1|0 (0%)|1 (100%)|1",
  "Everyone|3|4 (67%)|2 (33%)|6",
]
