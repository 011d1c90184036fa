import test_tabs { css, open_tab }

with test_tabs

test "every stage fits a phone" {
  tab = open_tab("/")
  tab.resize(360, 740)
  tab.click("Reverse today's tape")
  for stage in Stage.all {
    tab.click(stage.label)
    expect not tab.overflows_horizontally(css("html"))
  }
}

test "on a phone, the sonar scrolls to the row that's being looked at" {
  tab = open_tab("/")
  tab.resize(360, 740)
  tab.click("Decide sighting 358 at 22.4 m")
  expect 100.0 < tab.bounding_box(css(".echo.selected rect")).x < 260.0
}

test "random use never breaks the page" {
  set_time_limit(120s)
  tab = open_tab("/")
  tab.click(each("Lists", "Matches", "Search route", "Every row"))
  tab.run_random_steps(60)
}
