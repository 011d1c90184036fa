import test_tabs { BrowserTab, css, open_tab }

pub fn open_with(register: Str, slate: Str) -> BrowserTab {
  tab = open_tab("/")
  tab.click("Paste your own lists")
  tab.paste("Last year's register", register)
  tab.paste("Today's slate", slate)
  tab
}

// How many are paired, to decide, not seen, extra and unreadable.
pub fn totals(tab: BrowserTab) -> Text { tab.texts(css(".totals b")).join(" ") }

// Each stop on the search route, as in "412 at 3.4 m".
pub fn stops(tab: BrowserTab) -> List<Text> {
  tab.click("Search route")
  (tags, marks) = (tab.texts(css(".stop .tag")), tab.texts(css(".tape-mark")))
  List.filled_by(tags.size, at => "{tags[at]} at {marks[at]}")
}

// The tags that the sonar draws as clear, chosen or any other standing, with the register's first.
pub fn echoes(tab: BrowserTab, standing: Str) -> Text {
  tab.texts(css(".echo[data-standing={standing}] text")).join(" ")
}

pub fn paste_over(tab: BrowserTab, field: Str, list: Str) {
  tab.type(field, "")
  tab.paste(field, list)
}
