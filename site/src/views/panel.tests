import test_tabs { css, open_tab }
import ./helpers {
  echoes, give_length, line_up, open_bent_backward, open_shifted, open_with, paste_over, stops,
  totals,
}

with test_tabs

const asks_for_length =
  "Enter the tape's length. The tags don't give it, so nothing joins by itself until you do."

test "the first visit shows the example's totals" {
  tab = open_tab("/")
  expect tab.texts(css(".totals li"))
    == ["8 paired", "5 to decide", "4 not seen", "1 extra", "1 unreadable"]
  expect tab.count(css(".advice")) == 0
}

test "reversing a tape that was right is pointed out, and can be switched back" {
  tab = open_tab("/")
  before = tab.screen()
  tab.click("Reverse today's tape")
  expect tab.texts(css(".advice")) == [
    asks_for_length,
    "The tape may run the other way. Switching off “Reverse today's tape” gives 8 clear matches instead of 0.",
  ]
  tab.click("Reverse today's tape")
  expect tab.screen() == before.replace("[Undo, disabled]", "[Undo]")
}

test "a tape that's too short is pointed out until its length is cleared" {
  tab = open_tab("/")
  tab.click("Reverse today's tape")
  expect tab.attribute("Tape length (m)", "placeholder") == "30 (guess)"
  give_length(tab, "25.5")
  tab.reload()
  warning =
    "The slate has a sighting at 28.7 m, past the end of a 25.5 m tape. Check the tape length."
  expect tab.is_visible(warning)
  give_length(tab, each("0", "long"))
  expect tab.is_visible(warning)
  give_length(tab, "")
  expect not tab.is_visible(warning)
}

test "a decision outlasts the switch, with a reminder to check it" {
  tab = open_tab("/")
  tab.click("Pair with 217")
  tab.click("Reverse today's tape")
  expect echoes(tab, "chosen") == "217 21?"
  expect tab.has_text(css(".toasts"), "Your earlier decisions still stand.")
}

test "a guess that isn't whole meters is shown as it is" {
  tab = open_with("100 2 30\n200 10 30", "100 23.5 30\n200 15.5 30")
  tab.click("Reverse today's tape")
  expect tab.attribute("Tape length (m)", "placeholder") == "25.5 (guess)"
}

test "tags that have lost their zeros still give the tape's length" {
  tab = open_with("A-011 12 30\nA-022 20 40\nA-033 31 20", "A-11 38 30\nA-22 30 40")
  tab.click("Reverse today's tape")
  expect echoes(tab, "clear") == "A-011 A-022 A-11 A-22"
  expect stops(tab) == ["A-033 at 19.0 m"]
  expect tab.count(css(".advice, .caution")) == 0
}

test "nothing joins on a reversed tape until she gives the length that the tags don't" {
  tab = open_with("411 12 30\n412 2 30\n633 38 20", "41? 38 30")
  tab.click("Reverse today's tape")
  tab.click("Matches")
  expect echoes(tab, "clear") == "" and tab.texts(css(".advice")) == [asks_for_length]
  expect tab.texts(css(".candidate .tag")) == ["412"]
  expect tab.texts(css(".hold"))
    == ["It only waits for the tape's length, since its place rests on a guess."]
  expect stops(tab).size == 3 and tab.has_text(css(".caution"), "these marks suppose 40.0 m")

  give_length(tab, "50")
  expect echoes(tab, "clear") == "411 41?" and tab.count(css(".advice, .caution")) == 0
  expect stops(tab) == ["633 at 12.0 m", "412 at 48.0 m"]

  give_length(tab, "")
  expect echoes(tab, "clear") == "" and tab.texts(css(".advice")) == [asks_for_length]
}

test "on a blind guess even a whole tag waits, but she can pair it" {
  tab = open_with("412 2 30", "412 38 30")
  tab.click("Reverse today's tape")
  expect echoes(tab, "doubtful") == "412 412"
  tab.click("Matches")
  tab.click("Pair with 412")
  expect echoes(tab, "chosen") == "412 412"
}

test "the advice to flip the switch doesn't promise matches that would wait for the length" {
  tab = open_with("411 2 30\n522 11 30", "52? 9 30\n41? 18 30")
  expect tab.has_text(
    css(".advice"),
    "2 clear matches instead of 0, if you then confirm that it's 20.0 m long.",
  )
  tab.click("Reverse today's tape")
  expect tab.texts(css(".advice")) == [asks_for_length]
  give_length(tab, "20")
  expect totals(tab) == "2 0 0 0 0"
}

test "lining up pairs a shifted tape, and is undone and saved like the other switch" {
  tab = open_shifted("15")
  expect not tab.is_checked(line_up) and tab.count(css(".anchors")) == 0
  expect echoes(tab, "clear") == "412 41?"
  tab.click(line_up)
  tab.click("Undo")
  expect not tab.is_checked(line_up) and echoes(tab, "clear") == "412 41?"
  tab.click(each(line_up, "Redo"))
  if each(true, false) { tab.reload() }
  expect tab.is_checked(line_up)
  expect tab.texts(css(".anchors")) == ["Lined up by 3 anchors, each with a drift of 1.0 m."]
  expect echoes(tab, "clear") == "101 202 411 303 101 202 41? 303"
  expect stops(tab) == ["412 at 16.0 m"]
  expect tab.texts(css(".neighbors p"))
    == ["1.0 m past 411 (seen as 41? at 15.0 m)", "5.0 m before 303 (seen at 21.0 m)"]
}

test "a tie on a lined-up tape waits" {
  tab = open_shifted("15.5")
  tab.click(line_up)
  tab.click("Matches")
  expect tab.texts(css(".candidate h3")) == ["Tied #1 · 14.0 m", "Tied #1 · 15.0 m"]
  expect stops(tab) == ["411 at 15.0 m", "412 at 16.0 m"]
  expect tab.texts(css(".stop button")) == ["Maybe seen", "Maybe seen"]
}

test "a colony that has moved is no anchor, and one that she rules out still is" {
  tab = open_with(
    "101 2 30\n202 10 40\n358 14 24\n550 15 25\n303 20 20\n404 28 35",
    "101 3 30\n202 11 40\n358 18 24\n303 21 20\n404 29 35",
  )
  four = "Lined up by 4 anchors, each with a drift of 1.0 m."
  tab.click(line_up)
  tab.click("Matches")
  expect tab.texts(css(".anchors")) == [four] and tab.texts(css(".clue"))[1] == "3.0 m apart"
  expect stops(tab) == ["358 at 15.0 m", "550 at 16.0 m"]

  for step in ["Look at colony 202 at 10.0 m", "Undo match", "Rule out 202"] { tab.click(step) }
  expect tab.texts(css(".anchors")) == [four] and echoes(tab, "clear") == "101 303 404 101 303 404"
  expect stops(tab) == ["202 at 11.0 m", "358 at 15.0 m", "550 at 16.0 m"]
}

test "with two anchors it says why, and works as if the switch were off" {
  slate = "101 2 30\n202 3 40\n303 18.5 20"
  tab = open_with("550 0.4 25\n101 3 30\n202 4 40\n303 20 20", slate)
  tab.click(line_up)
  expect tab.texts(css(".anchors")) == ["Lined up by 3 anchors, with drifts from -1.5 m to -1.0 m."]
  expect totals(tab) == "3 0 1 0 0" and stops(tab) == ["550 at -0.6 m"]

  for changed in [
    slate.replace("18.5", "18.49"),
    slate.replace("202 3", "202 2.99"),
    slate.replace("303", "3?3"),
    "{slate}\n303 30 20",
  ] {
    tab.click("Lists")
    paste_over(tab, "Today's slate", changed)
    expect tab.has_text(css(".anchors"), "Too few anchors to line up: 2 of the 3 needed.")
    expect echoes(tab, "clear") == "" and stops(tab)[0] == "550 at 0.4 m"
  }
}

test "a reversed tape that's lined up needs no length, and ignores one" {
  tab = open_bent_backward()
  tab.click("Reverse today's tape")
  expect echoes(tab, "clear") == "" and tab.is_visible(asks_for_length)
  give_length(tab, each("", "60", "20"))
  tab.click(line_up)
  expect tab.texts(css(".anchors")) == ["Lined up by 4 anchors."]
  expect totals(tab) == "4 0 1 0 0" and stops(tab) == ["550 at 28.8 m"]
  expect tab.count(css(".advice, .caution")) == 0
  expect tab.attribute("Tape length (m)", "placeholder") == "Not needed"
}

test "switching lining up off again restores every stage, and her decisions outlast it" {
  tab = open_tab("/")
  for step in ["Pair with 217", "Rule out 263", each("Matches", "Search route", "Every row")] {
    tab.click(step)
  }

  (before, saved) = (tab.screen(), tab.stored(:unsent, "survey"))
  tab.click(line_up)
  expect echoes(tab, "chosen") == "217 21?" and echoes(tab, "extra") == "268 590"
  tab.click(line_up)
  expect tab.screen() == before and tab.stored(:unsent, "survey") == saved
}

test "a shifted tape gets the advice to line it up" {
  tab = open_shifted("15")
  expect tab.texts(css(".advice"))
    == ["Switching on “Line up by the tags” gives 4 clear matches instead of 1."]
  tab.click(line_up)
  expect tab.texts(css(".advice")) == []
}

test "the advice names just the switches that are still to flip" {
  tab = open_bent_backward()
  reverse = "The tape may run the other way. Switching on “Reverse today's tape”"
  gain = "gives 4 clear matches instead of 0."
  expect tab.texts(css(".advice")) == ["{reverse} and on “Line up by the tags” {gain}"]
  tab.click(line_up)
  expect tab.has_text(css(".anchors"), "Too few anchors to line up: 0 of")
  expect tab.texts(css(".advice")) == ["{reverse} {gain}"]
  for step in [line_up, "Reverse today's tape"] { tab.click(step) }
  expect tab.texts(css(".advice")) == [asks_for_length, "Switching on “Line up by the tags” {gain}"]
}

test "rows that weren't measured can be anchors" {
  tab = open_with("101 2 30\n202 10 ?\n550 15 25\n303 20 20", "101 3 ?\n202 11 40\n303 21 20")
  expect tab.texts(css(".advice"))
    == ["Switching on “Line up by the tags” gives 3 clear matches instead of 0."]
  tab.click(line_up)
  expect tab.texts(css(".anchors")) == ["Lined up by 3 anchors, each with a drift of 1.0 m."]
  expect echoes(tab, "clear") == "101 202 303 101 202 303"
  expect stops(tab) == ["550 at 16.0 m"]
  expect tab.texts(css(".neighbors p"))
    == ["5.0 m past 202 (seen at 11.0 m)", "5.0 m before 303 (seen at 21.0 m)"]
}

const rolled_register = "411 5 30\n412 8 30\n358 19.4 24\n522 12 40"

test "one tag that's written twice doesn't give a reversed tape's length" {
  again = each("358 7.6 25", "0358 7.6 25", "358 7.7 25")
  tab = open_with(rolled_register, "358 7.6 25\n{again}\n41? 22 30")
  tab.click("Reverse today's tape")
  expect echoes(tab, "clear") == "" and tab.texts(css(".advice")) == [asks_for_length]
  tab.click("Search route")
  expect tab.has_text(css(".caution"), "these marks suppose 25.0 m")
  give_length(tab, "30")
  expect echoes(tab, "clear") == "412 41?"
  expect stops(tab) == ["358 at 10.6 m", "522 at 18.0 m", "411 at 25.0 m"]
}

test "a tag that's written three times doesn't outvote two others" {
  tab = open_with(rolled_register, "{"358 7.6 25\n".repeat(3)}522 18 40\n411 25 30\n41? 22 30")
  tab.click("Reverse today's tape")
  expect tab.attribute("Tape length (m)", "placeholder") == "30 (guess)"
  expect echoes(tab, "clear") == "411 412 522 522 411 41?"
  expect stops(tab) == ["358 at 10.6 m"] and tab.has_text(css(".stop"), "Maybe seen")
}

test "a tag that agrees with two others makes them one, which can't give the length" {
  tab = open_with("1-12 10 30\n11-2 12 30", "1-12 20 30\n11-2 18 30")
  tab.click("Reverse today's tape")
  expect echoes(tab, "clear") == "1-12 11-2 1-12 11-2"
  tab.press_in("Today's slate", "ctrl+end")
  tab.paste("Today's slate", "\n112 5 9")
  expect echoes(tab, "clear") == "" and tab.texts(css(".advice")) == [asks_for_length]
  tab.click("Search route")
  expect tab.has_text(css(".caution"), "these marks suppose 20.0 m")
}

test "a length that she gives is trusted against the tags" {
  tab = open_with("101 5 30\n202 10 40\n550 15 25", "101 25 30\n202 20 40")
  tab.click("Reverse today's tape")
  expect stops(tab) == ["550 at 15.0 m"]
  give_length(tab, "50")
  expect echoes(tab, "clear") == "" and tab.count(css(".advice, .caution")) == 0
  expect stops(tab) == ["550 at 35.0 m", "202 at 40.0 m", "101 at 45.0 m"]
}

test "her length stays when she pastes new lists, and a unit or a comma can't replace it" {
  tab = open_with("101 5 30", "")
  tab.click("Reverse today's tape")
  give_length(tab, "50")
  paste_over(tab, "Last year's register", "550 15 25")
  paste_over(tab, "Today's slate", "900 1 5")
  give_length(tab, each("30 m", "30,5"))
  expect stops(tab) == ["550 at 35.0 m"]
}
