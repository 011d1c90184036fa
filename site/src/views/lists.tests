import test_tabs { css, open_tab }
import ./helpers { open_with, paste_over, stops, totals }

with test_tabs

test "the example makes way for her own lists" {
  tab = open_tab("/")
  tab.click("Paste your own lists")
  expect tab.is_focused("Last year's register") and totals(tab) == "0 0 0 0 0"
  tab.reload()
  tab.paste("Last year's register", "Tag\tDistance\tWidth\n412\t3.4\t25\n520\t8\t40\n")
  tab.paste("Today's slate", "4?2 3,5 27\n\n520 8")
  expect totals(tab) == "1 0 1 0 2"
  expect tab.texts(css(".lists header p")) == ["3 rows", "2 rows"]
  expect tab.texts(css(".problems li")) == [
    "Line 1 is unreadable. It has no numbers, so it looks like a heading or a remark.",
    "Line 3 is unreadable. It needs a tag, a distance and a width.",
  ]
}

test "her own lists are only replaced if she agrees" {
  tab = open_with("412 3.4 25", "")
  tab.click("Load the example")
  tab.click("Cancel")
  expect tab.value("Last year's register") == "412 3.4 25"
  tab.click("Load the example")
  tab.click("Replace")
  expect tab.value("Last year's register") == example.transect.register
}

test "a tape that was laid backward is noticed, and one switch puts it right" {
  tab = open_tab("/")
  tab.click("Lists")
  tab.click("Load it with the tape laid backward")
  expect tab.has_text(css(".advice"), "gives 8 clear matches instead of 0.")
  tab.click("Reverse today's tape")
  expect totals(tab) == "8 5 4 1 1"
  expect tab.value("Today's slate") == example.laid_backward.slate
  tab.click("Matches")
  expect tab.has_text(css(".facts"), "Seen today at 20.1 m (last year's 9.9 m)")
}

test "two tabs that take turns keep each other's work" {
  first = open_with("411 5 30\n412 5.4 30", "41? 5.2 30")
  second = open_tab("/")
  second.click("Pair with 412")
  first.type("Today's slate", "900 1 10\n41? 5.2 30")
  second.click("Lists")
  second.type("Last year's register", "411 5 30\n412 5.4 30\n900 1 10")
  expect [totals(first), totals(second)] == ["2 0 1 0 0", "2 0 1 0 0"]
  expect first.value("Last year's register") == second.value("Last year's register")
}

test "a row whose tag may be split says how to mend it, in either list" {
  list = "T1 12\t3.4\t?\nT1 13\t3.9\t\nT1 14\t\t25\n4 12 3.4 25\n4? 2 3.4 25\n411 5 30 2 pieces"
  tab = open_with(list, list)
  split = "The tag seems to have a space in it. Write it as one word."
  unclear = "The tag may have a space in it. Close it up, or else write the distance with a point or a unit, as in 12.0 or 12m."
  reasons =
    List.filled_by(6, at => "Line {at + 1} is unreadable. {if at < 3 { split } else { unclear }}")
  expect tab.texts(css(".problems li")) == reasons + reasons
  expect totals(tab) == "0 0 0 0 12"
}

test "a bad width is unreadable in either list, and she's told that she can write ?" {
  list = "411 5 2?\n411 5 0\n411 5\n411,5,\n411 ? 30"
  tab = open_with(list, list)
  bad_width =
    "The width should be a number of centimeters, above 0. Write ? if you couldn't measure it."
  reasons: List<Text> = [
    "Line 1 is unreadable. {bad_width}",
    "Line 2 is unreadable. {bad_width}",
    "Line 3 is unreadable. It needs a tag, a distance and a width.",
    "Line 4 is unreadable. {bad_width}",
    "Line 5 is unreadable. The distance should be a number of meters, from 0 to 1000.",
  ]
  expect tab.texts(css(".problems li")) == reasons + reasons
  expect totals(tab) == "0 0 0 0 10"
}

test "a decimal comma doesn't give a width that she didn't write, in either list" {
  refused = [`411,"5,1",?`, `533,12.5,"1,2 m"`, `544,"14,5",`, "412, 3,4, ?", "411, 5.1, 1,2 m"]
  sound = [`412,6,30,"pale, broken"`, `413;"7,5";30`, "415, 9.1,30", "417, 11, 30, ?"]
  list = "{refused.join("\n")}\n411,Porites,5,30\n{sound.join("\n")}"
  tab = open_with(list, list)
  commas = "Its commas could be decimal marks. Write decimals with a point."
  distance = "The distance should be a number of meters, from 0 to 1000."
  reasons =
    List.filled_by(6, at => "Line {at + 1} is unreadable. {if at < 5 { commas } else { distance }}")
  expect tab.texts(css(".problems li")) == reasons + reasons
  paste_over(tab, "Today's slate", "")
  expect stops(tab) == ["412 at 6.0 m", "413 at 7.5 m", "415 at 9.1 m", "417 at 11.0 m"]
  expect tab.count(css(".stop"), showing: "30 cm wide") == 4
}

test "a good row isn't refused for its note, in either list" {
  rows = [
    ("411 5.1 30.5, pale", "30.5 cm wide: “pale”"),
    ("411 5.1 30.5; pale", "30.5 cm wide: “pale”"),
    ("411 5.1 30cm, pale", "30 cm wide: “pale”"),
    ("411 5.1 30 photos 12, 13, 14", "30 cm wide: “photos 12, 13, 14”"),
    ("411 5.1 30 lobes 12; 9; 8", "30 cm wide: “lobes 12; 9; 8”"),
    ("411 5.1 30 pale, 2, ?", "30 cm wide: “pale, 2, ?”"),
    ("411 5.1 ? photos 12, 13, 14", "width unknown: “photos 12, 13, 14”"),
  ]
  split = "T1 12, 3.4, 25\nT1 12, 3, ?\nT1 12, 3.4, dead\n4 12 3.4, 25\n411 5 30 2 pieces"
  list = "{rows.map(row => row.0).join("\n")}\n{split}"
  (side, verb) = each(("register", "Registered last year"), ("slate", "Seen today"))
  tab = if side == "register" { open_with(list, "") } else { open_with("", list) }
  expect tab.count(css(".problems li")) == 5
  for at, (_, facts) in rows {
    tab.click("Every row")
    tab.click("Open {side} line {at + 1}")
    expect tab.texts(css(".facts")) == ["{verb} at 5.1 m, {facts}"]
  }
}

test "a number after the width is a note, unless a comma could be a decimal mark" {
  register =
    "A 5.1 30 2 pieces\n411 6.1 250,mm\n412, 7.1, 30,2 pieces\nT1 12, 3, dead\n413, 5, 30, 2024"
  tab = open_with(register, "")
  commas = "is unreadable. Its commas could be decimal marks. Write decimals with a point."
  expect tab.texts(css(".problems li")) == ["Line 3 {commas}", "Line 5 {commas}"]
  expect stops(tab) == ["A at 5.1 m", "411 at 6.1 m", "T1 at 12.0 m"]
  expect tab.texts(css(".look-for"))
    == ["30 cm wide, 2 pieces", "250 cm wide, mm", "3 cm wide, dead"]
}

// README.md gives these among the limits.
test "a unit in words, a thousands comma, two units and a row number are misread" {
  tab = open_with("401 1 1.2 meters\n402 2 1,200 mm\n403 3.1 1 m 20 cm\n1,411,5.1,30", "")
  expect totals(tab) == "0 0 4 0 0"
  expect stops(tab) == ["401 at 1.0 m", "402 at 2.0 m", "403 at 3.1 m", "1 at 411.0 m"]
  expect tab.texts(css(".look-for"))
    == ["1.2 cm wide, meters", "0.1 cm wide", "100 cm wide, 20 cm", "5.1 cm wide, 30"]
}
