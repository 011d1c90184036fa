import test_tabs { BrowserTab, css, open_tab, wait }
import ./helpers { echoes, line_up, open_shifted, open_with, press_keys }

with test_tabs

// The example's 30 m run from x = 56 to x = 1144, and its tracks are at y = 107 and y = 203.
test "each coral is drawn at its distance and size, and each line joins its two ends" {
  tab = open_tab("/")
  expect tab.count(css("[data-side=register] .echo")) == 18
  expect tab.count(css("[data-side=slate] .echo")) == 14
  expect tab.attribute(css("[data-side=slate] .echo:first-of-type"), "transform")
    == "translate(103 203)"
  expect tab.attribute(css("[data-side=slate] .echo:first-of-type .body"), "r") == "12"
  expect echoes(tab, "missing") == "138 305 415 433"
  expect tab.count(css(".line[data-standing=clear]")) == 8
  expect tab.count(css(".line[data-standing=doubtful]")) == 7
  expect tab.count(css(".line[d='M760 107 C760 155 868 155 868 203']")) == 1
}

test "the switch mirrors today's track and its ruler, and leaves last year's alone" {
  tab = open_tab("/")
  tab.click("Reverse today's tape")
  expect tab.attribute(css("[data-side=slate] .echo:first-of-type"), "transform")
    == "translate(1097 203)"
  expect tab.attribute(css("[data-side=register] .echo:first-of-type"), "transform")
    == "translate(100 107)"
  expect tab.texts(css(".mark[x='56']")) == ["0 m", "30 m"]
}

test "zooming in stretches the tape" {
  tab = open_tab("/")
  tab.click("Zoom in")
  expect tab.texts(css(".mark[x='2344']")) == ["30 m", "30 m"]
}

test "the arrow keys move along a track and across to the other" {
  tab = open_tab("/")
  tab.press_in("The two tracks", "right")
  expect tab.is_focused("Look at sighting 240 at 12.2 m")
  press_keys(tab, "up left")
  expect tab.texts(css("h2")) == ["217 Did you see this colony?"]
}

test "the example's anchors are marked, and lining it up changes none of its matches" {
  tab = open_tab("/")
  clear = echoes(tab, "clear")
  expect tab.count(css(".anchor")) == 0
  tab.click(line_up)
  expect tab.texts(css(".anchor text")).join(" ") == "104 152 240 104 152 240"
  expect tab.count(css("path.core")) == 6
  expect echoes(tab, "clear") == clear and tab.texts(css(".queue .tag"))[0] == "21?"
}

// The 20 m run from x = 56 to x = 1144.
test "today's track and its ruler are drawn lined up" {
  tab = open_shifted("15")
  tab.click(line_up)
  expect tab.attribute("Look at sighting 202 at 11.0 m", "transform") == "translate(600 177)"
  expect tab.texts(css(".mark[x='546']")) == ["10 m"]
    and tab.texts(css(".mark[x='600']")) == ["10 m"]
  expect tab.texts(css(".caption.bottom")) == ["Today's slate, lined up"]
}

test "close stops share a label, from either end, on a desktop and on a phone" {
  set_time_limit(120s)
  tab = open_with("1 11.9 9\n2 12 9\n3 12.1 9\n4 13.5 9\n5 50 9", "")
  tab.resize(each(1280, 360), 740)
  tab.click("Search route")
  expect tab.texts(css(".waypoint")) == ["1–3", "4", "5"]
  boxes = tab.bounding_boxes(css(".waypoint"))
  expect not boxes[0].overlaps(boxes[1])
  tab.click("From the far end")
  expect tab.texts(css(".waypoint")) == ["1", "2", "3–5"]
}

fn is_all_in_view(tab: BrowserTab) -> Bool {
  wait(1s)  // The corals slide to their places.
  frame = tab.bounding_box("The two tracks")
  drawn = tab.bounding_boxes(css(".echo .body, .mark"))
  drawn.all(it => frame.x <= it.x and it.x + it.width <= frame.x + frame.width)
}

test "a crowded transect zooms out until both its ends are in view, on a desktop and on a phone" {
  set_time_limit(120s)
  list = List.filled_by(60, n => "{100 + n} {50_000 * n / 59}mm 30").join("\n")
  tab = open_with(list, list)
  tab.resize(each(1280, 360), 740)
  expect not is_all_in_view(tab)
  for _ in 0..4 {
    if tab.is_enabled("Zoom out") { tab.click("Zoom out") }
  }

  expect is_all_in_view(tab) and tab.is_disabled("Zoom out") and tab.count(css(".echo")) == 120
  expect tab.count(css(".mark", text: "50 m")) == 2
  for _ in 0..3 { tab.click("Zoom in") }
  expect not is_all_in_view(tab) and tab.count(css(".echo text")) == 120
  tab.click("Show all")
  expect is_all_in_view(tab)
  tab.resize(320, 740)
  expect is_all_in_view(tab)
}

test "a coral that wasn't measured has a question mark and no circle, even if it's an anchor" {
  tab = open_with("101 2 30\n202 10 ?\n550 15 1\n303 20 20", "101 2 ?\n202 10 40\n303 20 20")
  expect tab.texts(css(".echo:has(.question-mark) text")) == ["202", "101"]
  expect tab.texts(css(".echo:has(circle.body) text")) == ["101", "550", "303", "202", "303"]
  tab.click(line_up)
  expect tab.count(css(".question-mark")) == 2 and tab.count(css("path.core")) == 6
}

// A tab can't read back an SVG title, since that isn't drawn.
test "a coral's title gives its width, or says that it's unknown" {
  coral = Coral { tag: "411", distance: 5000, width: 300 }
  expect at_a_glance(coral, :clear) == "5.0 m, 30 cm wide. Clear match."
  expect at_a_glance(Coral { ..coral, width: none }, :clear) == "5.0 m, width unknown. Clear match."
}
