import test_tabs { BrowserTab, css, open_tab }
import ./helpers { line_up, open_bent, open_with, stops }

with test_tabs

test "the route has every unpaired colony, between its paired neighbors" {
  tab = open_tab("/")
  tab.click("Search route")
  expect tab.texts(css("h2")) == ["10 colonies to find over 20.1 m"]
  expect tab.texts(css(".stop .tag")).join(" ") == "138 211 217 263 305 326 358 371 415 433"
  expect tab.texts(css(".look-for"))[0] == "41 cm wide, Platygyra brain coral"
  expect tab.texts(css(".neighbors p"))[..2]
    == ["1.5 m past 123 (seen as ?23 at 4.5 m)", "1.7 m before 152 (seen at 7.9 m)"]
  expect tab.texts(css(".caution"))
    == ["Mending the slate's 1 unreadable row may shorten the route."]
  expect tab.texts(css(".waypoint[transform='translate(277 155)']")) == ["1"]
  expect tab.attribute(css(".swim"), "d") == "M237 155 H1046"

  expect tab.count(css(".stop button")) == 6
  tab.click("Maybe seen: colony 263 at 13.7 m")
  expect tab.is_visible("Pair with 268")
}

test "her decisions shorten the route, and a neighbor that has moved says so" {
  tab = open_tab("/")
  for choice in [
    "Pair with 217", "Pair with 263", "Rule out 326", "Rule out 358", "Pair with 371",
    "Pair with 358",
  ] {
    tab.click(choice)
  }

  tab.click("See the search route")
  expect tab.texts(css(".stop .tag")).join(" ") == "138 211 305 326 415 433"
  expect tab.texts(css(".neighbors p"))[3] == "0.6 m before 217 (seen as 21? at 9.9 m)"
  expect tab.texts(css(".neighbors p"))[7] == "1.6 m before where 358 was (seen at 22.4 m)"
}

test "on a reversed tape, the route goes by the marks that she'll see" {
  tab = open_with("11 2 9\n22 5 9\n33 11 9\n44 19 9", "33 9 9\n11 18 9")
  tab.click("Reverse today's tape")
  tab.click("Search route")
  tab.click("Copy")
  expect tab.copied() == """
    Search route, by the marks on today's tape
    1. At 1.0 m: 44, 9 cm wide
       No paired colony before it
       8.0 m before 33 (seen at 9.0 m)
    2. At 15.0 m: 22, 9 cm wide
       6.0 m past 33 (seen at 9.0 m)
       3.0 m before 11 (seen at 18.0 m)
    """

  tab.click("From the far end")
  expect tab.texts(css(".tape-mark")) == ["15.0 m", "1.0 m"]
  expect tab.texts(css(".neighbors p"))[0] == "3.0 m past 11 (seen at 18.0 m)"
}

test "an empty route owns up to a register row that it couldn't read" {
  tab = open_with("11 2 9\n22 five 9", "11 2 9")
  tab.click("Search route")
  expect tab.texts(css("h2")) == ["Every colony on the track is accounted for"]
  expect tab.texts(css(".caution")) == ["The route leaves out 1 unreadable row of the register."]
}

test "with no register there's nothing to look for" {
  tab = open_with("", "")
  tab.click("Search route")
  expect tab.texts(css("h2")) == ["There are no colonies to look for"]
}

// This is about the width of A4 or Letter paper inside its margins.
fn put_on_paper(tab: BrowserTab) {
  tab.resize(700, 1000)
  tab.set_printing(true)
}

test "the printout has the whole route, from the end that she chose, and no controls" {
  tab = open_with(
    "11 2 9\n22 5 14 under a ledge\n33 11 9\n44 19 9\n55 five 9",
    "33 9 9\n11 18 9\n?? 1.2 9\n66 smudge 9",
  )
  tab.click("Reverse today's tape")
  tab.click("Search route")
  tab.click("From the far end")
  tab.click("Copy")
  screen_only: List<Text> = [
    css(".sonar"), "Lists", "Undo", "From 0 m", "Print", "Copied the route.",
  ]
  expect screen_only.filter(it => tab.is_visible(it)) == screen_only

  put_on_paper(tab)
  expect screen_only.filter(it => tab.is_visible(it)) == []
  expect tab.texts(css("h2")) == ["2 colonies to find over 14.0 m"]
  expect tab.texts(css(".caution")) == [
    "The route leaves out 1 unreadable row of the register.",
    "Mending the slate's 1 unreadable row may shorten the route.",
  ]
  expect tab.texts(css(".order")) == ["1", "2"]
  expect tab.texts(css(".tape-mark")) == ["15.0 m", "1.0 m"]
  expect tab.texts(css(".stop .tag")) == ["22", "44"]
  expect tab.texts(css(".look-for")) == ["14 cm wide, under a ledge", "9 cm wide"]
  expect tab.texts(css(".stop:last-child button")) == ["Maybe seen"]
  expect tab.texts(css(".neighbors p")) == [
    "3.0 m past 11 (seen at 18.0 m)",
    "6.0 m before 33 (seen at 9.0 m)",
    "8.0 m past 33 (seen at 9.0 m)",
    "No paired colony after it",
  ]
}

test "a long route with long tags, marks and notes is printed with nothing cut off" {
  note = "Acropora".repeat(12)
  register = List.filled_by(40, n => "REEF-A-{10_000 + n} {960 + n}.125 30 {note}").join("\n")
  tab = open_with(register, "REEF-A-1000? 960.125 30")
  tab.click("Search route")
  put_on_paper(tab)
  expect not tab.overflows_horizontally(css("html"))
  (sheet, rows) = (tab.bounding_box(css("main")), tab.bounding_boxes(css(".stop")))
  expect rows.size == 39
  expect rows[38].y + rows[38].height <= sheet.y + sheet.height
  expect not tab.overflows_horizontally(css(".stop:last-child .tape-mark"))
}

test "a lined-up route says the same on the screen, when copied and on paper" {
  tab = open_bent()
  tab.click(line_up)
  tab.click("Search route")
  tab.click("Copy")
  expect tab.copied() == """
    Search route, by the marks on today's tape, lined up by the tags
    1. At 16.5 m: 550, 25 cm wide
       5.0 m past 202 (seen at 10.5 m)
       5.0 m before 303 (seen at 22.5 m)
    2. At 42.7 m: 660, 25 cm wide
       Mark less sure: outside the anchors
       10.0 m past 404 (seen at 32.7 m)
       No paired colony after it
    """

  if each(true, false) { put_on_paper(tab) }
  expect tab.is_visible("In swimming order, by the marks on today's tape, lined up by the tags.")
  expect tab.texts(css(".tape-mark")) == ["16.5 m", "42.7 m"]
  expect tab.texts(css(".stop:first-child .less-sure")) == []
  expect tab.texts(css(".stop:last-child .less-sure")) == ["Mark less sure: outside the anchors"]
}

test "a lined-up route's length is that between its first and last marks, from either end" {
  tab = open_with(
    "101 0 30\n202 10 40\n550 15 25\n303 20 20\n404 30 35\n660 40 25",
    "101 0.2 30\n202 10.5 40\n303 22.5 20\n404 32.7 35",
  )
  tab.click(line_up)
  expect stops(tab) == ["550 at 16.5 m", "660 at 42.7 m"]
  expect tab.texts(css("h2")) == ["2 colonies to find over 26.2 m"]
  tab.click("From the far end")
  expect tab.texts(css("h2")) == ["2 colonies to find over 26.2 m"]
}

test "the route's length goes by its marks after they're rounded" {
  seen = "101 0 30\n202 10 40\n303 20 20"
  tab = open_with("{seen}\n550 5.04 25\n660 7.06 25", seen)
  expect stops(tab) == ["550 at 5.04 m", "660 at 7.06 m"]
  expect tab.texts(css("h2")) == ["2 colonies to find over 2.02 m"]
  tab.click(line_up)
  expect stops(tab) == ["550 at 5.0 m", "660 at 7.1 m"]
  expect tab.texts(css("h2")) == ["2 colonies to find over 2.1 m"]
}

test "a stop's unknown width is said on the screen, when copied and on paper" {
  tab = open_with("411 5 ?\n522 9 ? Porites", "41? 5.2 30")
  expect stops(tab) == ["522 at 9.0 m"]
  tab.click("Copy")
  expect tab.copied() == """
    Search route, by the marks on today's tape
    1. At 9.0 m: 522, width unknown, Porites
       4.0 m past 411 (seen as 41? at 5.2 m)
       No paired colony after it
    """

  if each(true, false) { put_on_paper(tab) }
  expect tab.texts(css(".look-for")) == ["width unknown, Porites"]
  expect tab.texts(css(".caution")) == []
}

test "the copied route has its cautions, a level neighbor and the stops that she may have seen" {
  tab = open_with(
    "101 5 30\n102 5 20\n211 9.6 30\n217 10.2 30",
    "101 5.1 30\n21? 9.9 32\n333 smudge 9",
  )
  tab.click("Search route")
  tab.click("Copy")
  expect tab.copied() == """
    Search route, by the marks on today's tape
    Mending the slate's 1 unreadable row may shorten the route.
    1. At 5.0 m: 102, 20 cm wide
       Level with 101 (seen at 5.1 m)
       No paired colony after it
    2. At 9.6 m: 211, 30 cm wide (maybe seen already)
       4.6 m past 101 (seen at 5.1 m)
       No paired colony after it
    3. At 10.2 m: 217, 30 cm wide (maybe seen already)
       5.2 m past 101 (seen at 5.1 m)
       No paired colony after it
    """
}
