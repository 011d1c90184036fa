import test_tabs { css, open_tab }
import ./helpers { echoes, stops }

with test_tabs

const asks_for_length =
  "Enter the tape's length. The tags don't give it, so nothing joins by itself until you do."

test "the first visit shows the example's totals" {
  tab = open_tab("/")
  expect tab.texts(css(".totals li"))
    == ["8 paired", "5 to decide", "4 not seen", "1 extra", "1 unreadable"]
  expect tab.count(css(".advice")) == 0
}

test "reversing a tape that was right is pointed out, and can be switched back" {
  tab = open_tab("/")
  before = tab.screen()
  tab.click("Reverse today's tape")
  expect tab.texts(css(".advice")) == [
    asks_for_length,
    "The tape may run the other way. Flipping the switch gives 8 clear matches instead of 0.",
  ]
  tab.click("Reverse today's tape")
  expect tab.screen() == before.replace("[Undo, disabled]", "[Undo]")
}

test "a tape that's too short is pointed out until its length is cleared" {
  tab = open_tab("/")
  tab.click("Reverse today's tape")
  expect tab.attribute("Tape length (m)", "placeholder") == "30 (guess)"
  tab.type("Tape length (m)", "25.5")
  tab.press("enter")
  tab.reload()
  warning =
    "The slate has a sighting at 28.7 m, past the end of a 25.5 m tape. Check the tape length."
  expect tab.is_visible(warning)
  tab.type("Tape length (m)", each("0", "long"))
  tab.press("enter")
  expect tab.is_visible(warning)
  tab.type("Tape length (m)", "")
  tab.press("enter")
  expect not tab.is_visible(warning)
}

test "a decision outlasts the switch, with a reminder to check it" {
  tab = open_tab("/")
  tab.click("Pair with 217")
  tab.click("Reverse today's tape")
  expect tab.texts(css(".echo[data-standing=chosen] text")) == ["217", "21?"]
  expect tab.has_text(css(".toasts"), "Your earlier decisions still stand.")
}

test "a guess that isn't whole meters is shown as it is" {
  tab = helpers.open_with("100 2 30\n200 10 30", "100 23.5 30\n200 15.5 30")
  tab.click("Reverse today's tape")
  expect tab.attribute("Tape length (m)", "placeholder") == "25.5 (guess)"
}

test "tags that have lost their zeros still give the tape's length" {
  tab = helpers.open_with("A-011 12 30\nA-022 20 40\nA-033 31 20", "A-11 38 30\nA-22 30 40")
  tab.click("Reverse today's tape")
  expect echoes(tab, "clear") == "A-011 A-022 A-11 A-22"
  expect stops(tab) == ["A-033 at 19.0 m"]
  expect tab.count(css(".advice, .caution")) == 0
}

test "nothing joins on a reversed tape until she gives the length that the tags don't" {
  tab = helpers.open_with("411 12 30\n412 2 30\n633 38 20", "41? 38 30")
  tab.click("Reverse today's tape")
  tab.click("Matches")
  expect echoes(tab, "clear") == "" and tab.texts(css(".advice")) == [asks_for_length]
  expect tab.texts(css(".candidate .tag")) == ["412"]
  expect tab.texts(css(".hold"))
    == ["It only waits for the tape's length, since its place rests on a guess."]
  expect stops(tab).size == 3 and tab.has_text(css(".caution"), "these marks suppose 40.0 m")

  tab.type("Tape length (m)", "50")
  tab.press("enter")
  expect echoes(tab, "clear") == "411 41?" and tab.count(css(".advice, .caution")) == 0
  expect stops(tab) == ["633 at 12.0 m", "412 at 48.0 m"]

  tab.type("Tape length (m)", "")
  tab.press("enter")
  expect echoes(tab, "clear") == "" and tab.texts(css(".advice")) == [asks_for_length]
}

test "on a blind guess even a whole tag waits, but she can pair it" {
  tab = helpers.open_with("412 2 30", "412 38 30")
  tab.click("Reverse today's tape")
  expect echoes(tab, "doubtful") == "412 412"
  tab.click("Matches")
  tab.click("Pair with 412")
  expect echoes(tab, "chosen") == "412 412"
}

test "the advice to flip the switch doesn't promise matches that would wait for the length" {
  tab = helpers.open_with("411 2 30\n522 11 30", "52? 9 30\n41? 18 30")
  expect tab.has_text(
    css(".advice"),
    "2 clear matches instead of 0, if you then confirm that it's 20.0 m long.",
  )
  tab.click("Reverse today's tape")
  expect tab.texts(css(".advice")) == [asks_for_length]
  tab.type("Tape length (m)", "20")
  tab.press("enter")
  expect helpers.totals(tab) == "2 0 0 0 0"
}
