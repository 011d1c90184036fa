import test_tabs { css, open_tab }
import ./helpers { echoes, totals }

with test_tabs

test "a sighting with a new tag can be paired with any free colony, nearest first" {
  tab = open_tab("/")
  tab.click("Look at sighting 590 at 27.4 m")
  expect tab.count(css("option")) == 1 + 10
  expect tab.texts(css("option"))[1..3] == ["colony 433 at 26.2 m", "colony 415 at 25.0 m"]
  tab.type("Pair by hand", "colony 415 at 25.0 m")
  expect tab.texts(css(".score")) == ["0/100"] and totals(tab) == "8 5 4 1 1"
  tab.click("Pair with 415")
  expect totals(tab) == "9 5 3 0 1"

  tab.click("Look at colony 415 at 25.0 m")
  tab.click("Undo match")
  expect totals(tab) == "8 5 4 1 1"
}

test "a pair that was ruled out can still be made" {
  tab = open_tab("/")
  tab.click("Rule out 217")
  tab.click("Look at colony 217 at 10.2 m")
  tab.type("Pair by hand", "sighting 21? at 9.9 m (ruled out)")
  tab.click("Pair with 21?")
  expect echoes(tab, "chosen") == "217 21?"
}

test "a pick that's left half made doesn't follow her to another row" {
  tab = open_tab("/")
  tab.type("Pair by hand", "colony 138 at 6.1 m")
  expect tab.is_visible("Pair with 138")
  tab.click("Decide sighting 268 at 13.8 m")
  expect not tab.is_visible("Pair with 138")
}
