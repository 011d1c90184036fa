import test_tabs { css, open_tab }

test "the tolerances are a click away" with test_tabs {
  tab = open_tab("/")
  tab.click("How it matches")
  expect tab.texts(css("dialog li"))[1..3] == [
    "It's within 0.5 m of last year's place.",
    "It has grown by at most 35%, shrunk by at most 20%, or changed by at most 3 cm.",
  ]
  tab.click("Close")
  expect tab.count(css("dialog")) == 0
}
