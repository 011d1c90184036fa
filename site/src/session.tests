import json
import test_tabs { BrowserTab, css, open_tab, wait }
import ./rules/rows { RowId }
import ./rules/survey { Decision }
import ./views/helpers { echoes, open_paired, open_with, press_keys, totals }

with test_tabs

fn open_saved(text: Str) -> BrowserTab {
  tab = open_tab("/")
  tab.store(:unsent, "survey", text, is_heard: false)
  tab.reload()
  tab
}

fn cut_off() -> Text {
  whole = json.encode(Survey { register: "411 5 30", slate: "41? 5.2 30" })
  whole.first_bytes(whole.size / 2)
}

test "saved work that's cut off doesn't pass in silence" {
  expect open_saved(cut_off()).has_text(css("main"), "couldn't be read")
}

const unreadable = "Your saved work couldn't be read, so this is the example. What's saved is left alone until you change something."

test "unreadable work is left alone, and its message stays, until she changes something" {
  set_time_limit(120s)
  damaged = each(cut_off(), "", "null", `{"register":5}`, `{"tape_length":-1}`)
  tab = open_saved(damaged)
  for look in ["Lists", "Every row", "Look at colony 358 at 19.4 m"] { tab.click(look) }
  wait(2s)
  expect tab.texts(css(".alert")) == [unreadable] and totals(tab) == "8 5 4 1 1"
  tab.reload()
  expect tab.texts(css(".alert")) == [unreadable] and tab.stored(:unsent, "survey") == damaged

  tab.click("Paste your own lists")
  tab.paste("Last year's register", "411 5 30")
  tab.paste("Today's slate", "41? 5 30")
  expect tab.texts(css(".alert")) == []
  tab.reload()
  expect tab.texts(css(".alert")) == [] and echoes(tab, "clear") == "411 41?"
}

test "a first visit has no message, until another tab saves something unreadable" {
  tab = open_tab("/")
  expect tab.texts(css(".alert")) == []
  if each(true, false) { tab.click("Paste your own lists") }
  tab.store(:unsent, "survey", cut_off())
  expect tab.texts(css(".alert")) == [unreadable] and tab.stored(:unsent, "survey") == cut_off()
}

fn decision(colony: Str, sighting: Str, verdict: Verdict) -> Decision {
  Decision { colony: RowId { text: colony }, sighting: RowId { text: sighting }, verdict }
}

const two_partners = Survey {
  register: "411 5 30\n412 5.4 30\n520 9 40",
  slate: "41? 5.2 30\n5?? 9 40",
  decisions: [
    decision("411 5 30", "41? 5.2 30", :confirmed),
    decision("412 5.4 30", "41? 5.2 30", :confirmed),
    decision("520 9 40", "5?? 9 40", :confirmed),
  ],
}

test "undoing a match doesn't bring up a second partner that was saved" {
  tab = open_saved(json.encode(two_partners))
  tab.click("Look at sighting 41? at 5.2 m")
  if tab.is_visible("Pair with 411") { tab.click("Pair with 411") }
  tab.click("Every row")
  tab.click("Undo match of slate line 1")
  expect echoes(tab, "chosen") == "520 5??"
}

test "decisions that contradict each other wait again, on opening or from another tab" {
  tab = open_tab("/")
  tab.click("Pair with 217")
  tab.store(:unsent, "survey", json.encode(two_partners))
  if each(true, false) { tab.reload() }
  expect tab.has_text(css(".alert"), "need making again")
  expect tab.texts(css(".candidate .tag")) == ["411", "412"] and echoes(tab, "chosen") == "520 5??"

  wait(1s)
  tab.click("Pair with 411")
  tab.click("Look at sighting 41? at 5.2 m")
  tab.click("Undo match")
  expect echoes(tab, "doubtful") == "411 412 41?" and echoes(tab, "chosen") == "520 5??"
  tab.reload()
  expect echoes(tab, "doubtful") == "411 412 41?" and tab.texts(css(".alert")) == []
}

test "two tabs both tell of a contradiction, until one of them settles it" {
  first = open_saved(json.encode(two_partners))
  second = open_tab("/")
  expect first.count(css(".alert")) == 1 and second.count(css(".alert")) == 1
  second.click("Pair with 412")
  expect first.count(css(".alert")) == 0 and echoes(first, "chosen") == "412 520 41? 5??"
}

const saved_before_lining_up = `{"register":"411 5 30\n412 5.4 30\n520 9 40","slate":"41? 5.2 30\n520 9 40","is_reversed":false,"tape_length":null,"decisions":[{"colony":{"text":"412 5.4 30","repeat":0},"sighting":{"text":"41? 5.2 30","repeat":0},"verdict":"confirmed"},{"colony":{"text":"520 9 40","repeat":0},"sighting":{"text":"520 9 40","repeat":0},"verdict":"ruled_out"}]}`

test "work that was saved before there was lining up opens whole, with that switch off" {
  tab = open_saved(saved_before_lining_up)
  expect not tab.is_checked(helpers.line_up) and tab.texts(css(".alert")) == []
  expect echoes(tab, "chosen") == "412 41?" and echoes(tab, "missing") == "411 520"
}

const saved_with_twins = `{"register":"211 9.6 30\n217 10.2 30","slate":"21? 9.9 32\n21? 9.9 32","is_reversed":false,"lines_up":false,"decisions":[{"colony":{"text":"217 10.2 30","repeat":0},"sighting":{"text":"21? 9.9 32","repeat":0},"verdict":"confirmed","sighting_twins":{"originals":[{"text":"21? 9.9 32","repeat":0}],"copies":[{"text":"21? 9.9 32","repeat":1}]}}]}`

test "a decision is saved with its row's twins" {
  tab = open_paired()
  tab.click("Lists")
  tab.press_in("Today's slate", "ctrl+home")
  tab.paste("Today's slate", "21? 9.9 32\n")
  expect tab.stored(:unsent, "survey") == saved_with_twins
}

test "work that was saved with twins opens, and her pair stays with the unchanged line" {
  tab = open_saved(saved_with_twins)
  expect tab.texts(css(".alert")) == []
  tab.click("Lists")
  tab.focus("Today's slate")
  press_keys(tab, "ctrl+home end space a")
  expect tab.value("Today's slate") == "21? 9.9 32 a\n21? 9.9 32"
  expect echoes(tab, "chosen") == "217 21?" and echoes(tab, "doubtful") == "211 21?"
  tab.click("Every row")
  expect tab.texts(css(".state")) == ["unpaired", "paired", "unpaired", "paired"]
}

// README.md gives this among the limits.
test "if saved work is damaged while the page is open, her lists stay but are called the example" {
  tab = open_with("411 5 30", "41? 5 30")
  tab.store(:unsent, "survey", cut_off())
  expect tab.texts(css(".alert")) == [unreadable] and echoes(tab, "clear") == "411 41?"
}
