import test_tabs { css, open_tab, wait }
import ./helpers { echoes, line_up, open_bent, open_paired, open_with, stops, totals }

with test_tabs

test "a tie shows both candidates with their reasoning" {
  tab = open_tab("/")
  expect tab.texts(css(".queue .tag")) == ["21?", "268", "???", "371", "358"]
  expect tab.texts(css(".facts")) == ["Seen today at 9.9 m, 32 cm wide: “brown, tag under algae”"]
  expect tab.texts(css(".candidate h3")) == ["Tied #1 · 9.6 m", "Tied #1 · 10.2 m"]
  expect tab.texts(css(".score")) == ["75/100", "75/100"]
  expect tab.texts(css(".points"))[..3] == ["33/50", "25/30", "17/20"]
  expect tab.texts(css(".clue"))[..3]
    == ["2 of 3 agree, 1 hidden", "0.3 m apart", "30 cm → 32 cm (+7%)"]
  expect tab.texts(css(".hold"))[0] == "It's exactly as good a fit as colony 217 at 10.2 m."
}

test "candidates come best first, and one that's wanted elsewhere says so" {
  tab = open_tab("/")
  tab.click("Decide sighting ??? at 17.9 m")
  expect tab.texts(css(".candidate h3")) == ["#1 · 17.8 m", "#2 · 19.4 m"]
  expect tab.texts(css(".score")) == ["45/100", "11/100"]
  expect tab.texts(css(".hold")) == [
    "Too little of the tag is legible to be sure.",
    "It's a worse fit than sighting 358 at 22.4 m.",
  ]

  tab.click("Look at colony 358 at 19.4 m")
  expect tab.texts(css(".candidate .tag")) == ["358", "???"]
}

test "a decision is kept, and moves on to the next doubt along the tape" {
  tab = open_tab("/")
  tab.click("Decide sighting 268 at 13.8 m")
  tab.click("Pair with 263")
  expect tab.texts(css("h2 .tag")) == ["???"]
  tab.reload()
  expect echoes(tab, "chosen") == "263 268"
}

test "ruling out one side of a tie leaves the other waiting" {
  tab = open_tab("/")
  tab.click("Rule out 211")
  expect tab.texts(css(".hold")) == ["It had a close rival, which is now paired or ruled out."]
  expect totals(tab) == "8 5 5 1 1"
}

test "a double click makes one decision" {
  tab = open_tab("/")
  tab.double_click("Pair with 211")
  expect totals(tab) == "9 4 5 1 1"
}

test "a clear match that's undone waits until it's paired again" {
  tab = open_tab("/")
  tab.click("Look at sighting 1?7 at 3.0 m")
  expect tab.texts(css(".candidate h3")) == ["Clear match · 2.9 m"]
  expect tab.texts(css(".points")) == ["33/50", "28/30", "15/20"]
  tab.click("Undo match")
  expect totals(tab) == "7 6 4 1 1"
  expect tab.texts(css(".hold")) == ["You reopened this pair, so it waits for you."]
  tab.click("Pair with 117")
  expect totals(tab) == "8 5 4 1 1"
}

test "the queue can be worked to its end" {
  tab = open_tab("/")
  for colony in ["217", "263", "326", "371", "358"] { tab.click("Pair with {colony}") }
  expect tab.is_visible("Nothing is waiting for your call")
  expect totals(tab) == "13 0 5 1 1"
}

test "with no lists, it says where to begin" {
  tab = open_with("", "")
  tab.click("Matches")
  expect tab.has_text(css(".empty"), "Paste your register and your slate")
}

test "tags join without the zeros that start their numbers, and are shown as written" {
  register = "A-012 5 30\nT1-007 9 40\nB007 14 20\nC-102 20 30"
  slate = "A-12 5 30\nT1-7 9 40\nB7 14 20\nC-12 20 30"
  tab = open_with(register, slate)
  expect echoes(tab, "clear") == "A-012 T1-007 B007 A-12 T1-7 B7"
  expect stops(tab) == ["C-102 at 20.0 m"]
  tab.click("Every row")
  expect tab.texts(css(".own")).join("\n") == "{register}\n{slate}"
}

test "two colonies tie, though only one has a zero after its dash" {
  tab = open_with("A-012 5 30\nA-13 5.4 30", "A-1? 5.2 30")
  tab.click("Matches")
  expect tab.texts(css(".candidate h3")) == ["Tied #1 · 5.0 m", "Tied #1 · 5.4 m"]
  expect stops(tab) == ["A-012 at 5.0 m", "A-13 at 5.4 m"]
  expect tab.texts(css(".stop button")) == ["Maybe seen", "Maybe seen"]
}

test "a tag whose dash is in another place waits, and says why" {
  tab = open_with(
    "1-12 5 30\n2-34 9 40\nA-56 14 20\n3-07 20 25",
    "11-2 5 30\n234 9 40\nA56 14 20\n3-7 20 25",
  )
  expect echoes(tab, "clear") == "2-34 A-56 3-07 234 A56 3-7"
  tab.click("Matches")
  expect tab.texts(css(".queue .tag")) == ["11-2"] and tab.texts(css(".candidate .tag")) == ["1-12"]
  expect tab.texts(css(".clue"))[0] == "Agree only without the dashes"
  expect tab.texts(css(".points"))[0] == "13/50"
  expect tab.texts(css(".hold"))
    == ["The dashes are in different places, which counts as one wrong digit."]
}

test "a lined-up sighting's reasoning gives both its places, from either of its rows" {
  tab = open_bent()
  expect echoes(tab, "extra") == "7?0"
  tab.click(line_up)
  expect tab.is_visible("Lined up by 4 anchors, with drifts from 0.2 m to 2.7 m.")
  expect totals(tab) == "5 0 2 0 0"
  tab.click("Look at sighting 7?0 at 27.6 m")
  expect tab.texts(css(".facts")) == ["Seen today at 27.6 m (lined up at 25.0 m), 50 cm wide"]
  expect tab.texts(css(".clue"))[1] == "Same spot"
  tab.click("Look at colony 770 at 25.0 m")
  expect tab.texts(css(".facts")) == ["Registered last year at 25.0 m, 50 cm wide"]
  expect tab.texts(css(".candidate h3")) == ["Clear match · 27.6 m (lined up at 25.0 m)"]
}

test "the latest pairing is told for three seconds" {
  tab = open_tab("/")
  for colony in ["217", "263"] {
    tab.click("Pair with {colony}")
    wait(2s)
  }

  expect tab.texts(css(".notice")) == ["Paired colony 263 at 13.7 m with sighting 268 at 13.8 m."]
  wait(2s)
  expect not tab.has_text(css("main"), "Paired colony")
}

test "a sighting that wasn't measured is a clear match, and a neighbor on the route" {
  slate = each("411 5.1 ? under a ledge", "411, 5.1, ??", "411\t5.1\t?")
  tab = open_with("411 5 30\n522 9 40", slate)
  expect totals(tab) == "1 0 1 0 0" and echoes(tab, "clear") == "411 411"
  tab.click("Look at sighting 411 at 5.1 m")
  note = if slate.ends_with("ledge") { ": “under a ledge”" } else { "" }
  expect tab.texts(css(".facts")) == ["Seen today at 5.1 m, width unknown{note}"]
  expect tab.texts(css(".score")) == ["78/100"]
  expect tab.texts(css(".points")) == ["50/50", "28/30", "0/20"]
  expect tab.texts(css(".clue"))[2] == "Wasn't measured today"
  expect stops(tab) == ["522 at 9.0 m"]
  expect tab.texts(css(".neighbors p"))[0] == "4.0 m past 411 (seen at 5.1 m)"
}

test "a colony that wasn't measured joins a partial tag" {
  tab = open_with("411 5 ?\n522 9 ? Porites", "41? 5.2 30")
  expect echoes(tab, "clear") == "411 41?"
  tab.click("Look at colony 411 at 5.0 m")
  expect tab.texts(css(".facts")) == ["Registered last year at 5.0 m, width unknown"]
  expect tab.texts(css(".score")) == ["60/100"]
  expect tab.texts(css(".clue"))[2] == "Wasn't measured last year"
}

test "with neither width, the digits and the place decide" {
  (slate, score, holds): (Str, Str, List<Text>) = each(
    ("411 5.5 ?", "72/100", []),
    ("411 5.51 ?", "72/100", ["It's more than 0.5 m out of place. Could it have moved?"]),
    ("4?? 5 ?", "46/100", ["Too little of the tag is legible to be sure."]),
  )
  tab = open_with("411 5 ?", slate)
  expect totals(tab) == if holds.is_empty() { "1 0 0 0 0" } else { "0 1 0 0 0" }
  tab.click("Look at colony 411 at 5.0 m")
  expect tab.texts(css(".score")) == [score] and tab.texts(css(".hold")) == holds
  expect tab.texts(css(".clue"))[2] == "Wasn't measured either year"
}

test "a whole tag that she adds later doesn't question a pair that she made" {
  tab = open_paired()
  tab.click("Lists")
  tab.press_in("Today's slate", "ctrl+end")
  tab.paste("Today's slate", "\n217 10.2 31")
  expect echoes(tab, "chosen") == "217 21?" and echoes(tab, "extra") == "217"
  expect stops(tab) == ["211 at 9.6 m"] and tab.texts(css(".stop button")) == []
}
