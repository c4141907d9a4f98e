import test_tabs { BrowserTab, open_tab }

// Opens the page, and gets past its first chapter.
pub fn open_revealed(address: Str = "/") -> BrowserTab {
  tab = open_tab(address)
  tab.click("Reveal their hidden quality")
  tab
}
