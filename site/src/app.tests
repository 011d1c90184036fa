import test_tabs { css, open_tab, wait }
import ./views/helpers { echoes, open_with, totals }

with test_tabs

test "the README's lists give the pairs and the route that it shows" {
  tab = open_with(
    "101 2.0 30 Porites\n211 9.6 30\n217 10.2 30\n305 15.5 15 under a ledge\n402 23.5 29",
    "101 2.1 32\n21? 9.9 32\n4?2 23.6 31",
  )
  expect echoes(tab, "clear") == "101 402 101 4?2" and echoes(tab, "doubtful") == "211 217 21?"
  for step in ["Matches", "Pair with 217", "Search route", "Copy"] { tab.click(step) }
  expect tab.copied() == """
    Search route, by the marks on today's tape
    1. At 9.6 m: 211, 30 cm wide
       7.6 m past 101 (seen at 2.1 m)
       0.6 m before 217 (seen as 21? at 9.9 m)
    2. At 15.5 m: 305, 15 cm wide, under a ledge
       5.3 m past 217 (seen as 21? at 9.9 m)
       8.0 m before 402 (seen as 4?2 at 23.6 m)
    """
}

test "every stage fits a phone" {
  tab = open_tab("/")
  tab.resize(360, 740)
  tab.click("Reverse today's tape")
  for stage in Stage.all {
    tab.click(stage.label)
    expect not tab.overflows_horizontally(css("html"))
  }
}

test "on a phone, the sonar scrolls to the row that's being looked at" {
  tab = open_tab("/")
  tab.resize(360, 740)
  tab.click("Decide sighting 358 at 22.4 m")
  expect 100.0 < tab.bounding_box(css(".echo.selected rect")).x < 260.0
}

test "random use never breaks the page" {
  set_time_limit(120s)
  tab = open_tab("/")
  tab.click(each("Lists", "Matches", "Search route", "Every row"))
  tab.run_random_steps(60)
}

// Colonies are 30 cm apart, with tags in sequence. Of each ten, one is missed and one is overgrown.
test "a transect of three hundred colonies is reconciled" {
  set_time_limit(120s)
  var register = "", slate = ""
  for n in 0..300 {
    register += "{100 + n} {30 * n}cm 40\n"
    if n % 10 != 0 {
      slate += "{if n % 10 == 5 { "???" } else { "{100 + n}" }} {30 * n}cm 42\n"
    }
  }

  tab = open_with(register, slate)
  expect totals(tab) == "240 30 0 0 0"
  tab.click("Matches")
  for colony in [105, 115, 125] {
    tab.click("Pair with {colony}")
    wait(1s)
  }

  expect totals(tab) == "243 27 3 0 0"
}

test "after three quick pairings, nothing covers the buttons that she needs next" {
  set_time_limit(120s)
  (width, height) = each((1280, 720), (360, 740))
  tab = open_tab("/")
  tab.resize(width, height)
  for colony in ["217", "263", "326"] {
    wait(600ms)
    tab.click("Pair with {colony}")
  }

  expect tab.is_visible("Paired colony 326 at 17.8 m with sighting ??? at 17.9 m.")
  for next in [
    "Search route",
    "From the far end",
    "Every row",
    "Undo match of register line 1",
    "Open register line 2",
  ] {
    (buttons, notices) =
      (tab.bounding_boxes(css("button:not(.toast button)")), css(".toast, .notice"))
    if tab.count(notices) > 0 {
      expect not tab.bounding_boxes(notices).any(notice => buttons.any(it => it.overlaps(notice)))
    }

    tab.click(next)
  }

  expect totals(tab) == "10 3 5 1 1" and tab.texts(css("h2")) == ["117 Paired"]
}
