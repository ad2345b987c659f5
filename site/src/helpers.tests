import test_tabs { BrowserTab, open_tab }

pub fn open_sample() -> BrowserTab {
  tab = open_tab("/")
  tab.click("Try a sample club")
  tab
}
