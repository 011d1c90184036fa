import test_tabs { BrowserTab, css, open_tab }

pub fn open_with(register: Str, slate: Str) -> BrowserTab {
  tab = open_tab("/")
  tab.click("Paste your own lists")
  tab.paste("Last year's register", register)
  tab.paste("Today's slate", slate)
  tab
}

// How many are paired, to decide, not seen, extra and unreadable.
pub fn totals(tab: BrowserTab) -> Text { tab.texts(css(".totals b")).join(" ") }

// Each stop on the search route, as in "412 at 3.4 m".
pub fn stops(tab: BrowserTab) -> List<Text> {
  tab.click("Search route")
  (tags, marks) = (tab.texts(css(".stop .tag")), tab.texts(css(".tape-mark")))
  List.filled_by(tags.size, at => "{tags[at]} at {marks[at]}")
}

// The tags that the sonar draws as clear, chosen or any other standing, with the register's first.
pub fn echoes(tab: BrowserTab, standing: Str) -> Text {
  tab.texts(css(".echo[data-standing={standing}] text")).join(" ")
}

pub fn paste_over(tab: BrowserTab, field: Str, list: Str) {
  tab.type(field, "")
  tab.paste(field, list)
}

// The keys have spaces between them, as in "ctrl+home end a".
pub fn press_keys(tab: BrowserTab, keys: Str) {
  for key in keys.words() { tab.press(key) }
}

pub fn give_length(tab: BrowserTab, meters: Str) {
  tab.type("Tape length (m)", meters)
  tab.press("enter")
}

// 21? fits 211 and 217 equally well, and she has paired it with 217.
pub fn open_paired() -> BrowserTab {
  tab = open_with("211 9.6 30\n217 10.2 30", "21? 9.9 32")
  tab.click("Matches")
  tab.click("Pair with 217")
  tab
}

pub const line_up = "Line up by the tags"

// Today's tape starts a meter early, and 41? is at `mark` on it.
pub fn open_shifted(mark: Str) -> BrowserTab {
  open_with(
    "101 2 30\n202 10 40\n411 14 30\n412 15 30\n303 20 20",
    "101 3 30\n202 11 40\n41? {mark} 30\n303 21 20",
  )
}

// Today's tape goes around a boulder between 202 and 303.
pub fn open_bent() -> BrowserTab {
  open_with(
    "101 0 30\n202 10 40\n550 15 25\n303 20 20\n770 25 50\n404 30 35\n660 40 25",
    "101 0.2 30\n202 10.5 40\n303 22.5 20\n7?0 27.6 50\n404 32.7 35",
  )
}

// Today's tape is reversed, and too bent for the tags to give its length.
pub fn open_bent_backward() -> BrowserTab {
  open_with(
    "101 5 30\n202 15 40\n550 20 25\n303 25 20\n404 35 35",
    "101 45 30\n202 34.6 40\n303 23 20\n404 12.6 35",
  )
}
