import csv
import test_tabs { BrowserTab, css }
import ./helpers { open_with, paste_over, press_keys, totals }

with test_tabs

const register = "#a12;3,40;25 CM;<b>pale</b>\n520 8 40"
const slate = "520 8\n900 1 5\nA?2,3.5m,027"

fn open_table() -> BrowserTab {
  tab = open_with(register, slate)
  tab.click("Every row")
  tab
}

test "every row is listed, and undoing a match leaves both exactly as written" {
  tab = open_table()
  written = "{register}\n{slate}"
  expect tab.texts(css(".own")).join("\n") == written
  expect tab.texts(css(".state")) == ["paired", "unpaired", "unreadable", "unpaired", "paired"]
  expect tab.texts(css(".partner"))[0] == "A?2,3.5m,027"

  tab.click(each("Undo match of register line 1", "Undo match of slate line 3"))
  expect tab.texts(css(".state")) == ["unpaired", "unpaired", "unreadable", "unpaired", "unpaired"]
  expect tab.texts(css(".own")).join("\n") == written
  tab.click("Lists")
  expect tab.value("Last year's register") == register and tab.value("Today's slate") == slate
}

test "a row opens for a closer look" {
  tab = open_table()
  tab.click("Open register line 2")
  expect tab.is_focused(css("#subject"))
  expect tab.texts(css("h2")) == ["520 Not seen today, so it's on the search route"]
}

test "Mend goes to the end of the unreadable line" {
  tab = open_table()
  tab.click("Mend slate line 1")
  press_keys(tab, "space 4 1")
  expect totals(tab) == "2 0 0 1 0"
}

test "the download accounts for every row" {
  tab = open_table()
  tab.click("Download CSV")
  sheet = tab.downloads()[0].body.utf8_lossy()
  expect csv.rows(sheet, ',').map(cells => cells.join("|")) == [
    "List|Line|As written|Status|Detail|Paired with",
    "Register|1|#a12;3,40;25 CM;<b>pale</b>|paired|Clear match|A?2,3.5m,027",
    "Register|2|520 8 40|unpaired|Not seen today|",
    "Slate|1|520 8|unreadable|It needs a tag, a distance and a width.|",
    "Slate|2|900 1 5|unpaired|No colony left that fits|",
    "Slate|3|A?2,3.5m,027|paired|Clear match|#a12;3,40;25 CM;<b>pale</b>",
  ]
}

test "a misread tag with no width is offered in place, and stays as written once she pairs it" {
  tab = open_with("263 13.7 22", "268 14.3 ?")
  expect totals(tab) == "0 0 1 1 0"
  paste_over(tab, "Today's slate", "268 13.8 ?")
  tab.click("Matches")
  expect totals(tab) == "0 1 0 0 0" and tab.texts(css(".score")) == ["41/100"]
  tab.click("Pair with 263")
  tab.reload()
  tab.click("Every row")
  expect tab.texts(css(".own")) == ["263 13.7 22", "268 13.8 ?"]
  tab.click("Download CSV")
  expect csv.rows(tab.downloads()[0].body.utf8_lossy(), ',')[1..].map(cells => cells.join("|")) == [
    "Register|1|263 13.7 22|paired|Paired by you|268 13.8 ?",
    "Slate|1|268 13.8 ?|paired|Paired by you|263 13.7 22",
  ]
}
