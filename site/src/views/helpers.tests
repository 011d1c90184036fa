import test_tabs { BrowserTab, css, open_tab }

pub fn open_with(register: Str, slate: Str) -> BrowserTab {
  tab = open_tab("/")
  tab.click("Paste your own lists")
  tab.paste("Last year's register", register)
  tab.paste("Today's slate", slate)
  tab
}

// How many are paired, to decide, not seen, extra and unreadable.
pub fn totals(tab: BrowserTab) -> Text { tab.texts(css(".totals b")).join(" ") }

pub fn paste_over(tab: BrowserTab, field: Str, list: Str) {
  tab.type(field, "")
  tab.paste(field, list)
}
