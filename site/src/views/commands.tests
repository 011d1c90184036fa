import test_tabs { BrowserTab, css, open_tab }
import ../rules/example
import ./helpers { echoes, open_paired, open_with, paste_over, press_keys, totals }

with test_tabs

test "Undo takes back a decision and returns to its question" {
  tab = open_tab("/")
  expect tab.is_disabled("Undo") and tab.is_disabled("Redo")
  tab.click("Decide sighting 371 at 21.4 m")
  tab.click("Pair with 371")
  expect tab.is_visible("Paired colony 371 at 21.3 m with sighting 371 at 21.4 m.")
  tab.click("Reverse today's tape")
  tab.click("Undo")
  expect not tab.is_checked("Reverse today's tape") and totals(tab) == "9 4 4 1 1"
  tab.press("ctrl+z")
  expect totals(tab) == "8 5 4 1 1" and tab.texts(css("h2 .tag")) == ["371"]
  tab.press("ctrl+shift+z")
  expect totals(tab) == "9 4 4 1 1"
}

test "a burst of typing in one list is one step" {
  tab = open_tab("/")
  tab.click("Paste your own lists")
  tab.type("Last year's register", "412 3 25")
  tab.type("Today's slate", "4?2 3 25")
  tab.click("Undo")
  expect tab.value("Today's slate") == "" and tab.value("Last year's register") == "412 3 25"
  tab.click("Undo")
  tab.click("Undo")
  expect tab.value("Today's slate") == example.transect.slate and tab.is_disabled("Undo")
  for _ in 0..3 { tab.click("Redo") }
  expect totals(tab) == "1 0 0 0 0"
}

test "a run of erasing is one step" {
  tab = open_with("", "412 3 25 pale")
  for _ in 0..5 { tab.press("backspace") }
  tab.click("Undo")
  expect tab.value("Today's slate") == "412 3 25 pale"
}

test "Undo can't erase what another tab has done" {
  (first, second) = (open_tab("/"), open_tab("/"))
  first.click("Pair with 217")
  second.click("Pair with 263")
  expect first.is_disabled("Undo") and totals(first) == "10 3 5 1 1"
}

test "Undo brings back a slate that she typed over by accident" {
  tab = open_with("411 5 30", "411 5 30\n520 8 40")
  tab.click("Search route")
  tab.click("Lists")
  tab.press_in("Today's slate", "ctrl+a")
  tab.press("x")
  tab.click("Undo")
  expect tab.value("Today's slate") == "411 5 30\n520 8 40"
}

type Stroke = type_one | paste_two | backspace | clear | type_over

fn Stroke.make(self, tab: BrowserTab, letters: Str) {
  if self is :clear | :type_over { tab.press("ctrl+a") }
  match self {
    :type_one | :type_over => tab.press(letters[..1])
    :paste_two => tab.paste("Today's slate", letters)
    :backspace | :clear => tab.press("backspace")
  }
}

// Each stroke writes letters of its own, so a letter that's lost can't be mistaken for another.
test "Undo can reach all that she ever wrote in a list, whichever stroke follows which" {
  set_time_limit(120s)
  first = each(Stroke.all)
  tab = open_with("", "")
  tab.reload()
  for second in Stroke.all {
    var written = "xyz", reached = ""
    tab.paste("Today's slate", written)
    for (stroke, letters) in [(first, "ab"), (second, "cd")] {
      stroke.make(tab, letters)
      written += tab.value("Today's slate")
    }

    while not tab.is_disabled("Undo") {
      reached += tab.value("Today's slate")
      tab.click("Undo")
    }

    expect written.bytes.all(letter => reached.bytes.has(letter))
  }
}

const register = "411 5 30\n522 9 40"
const slate = "411 5.1 30\n522 9.1 41"

fn lists(tab: BrowserTab) -> (Text, Text) {
  (tab.value("Last year's register"), tab.value("Today's slate"))
}

test "Ctrl+Z in a list goes on from where the Undo button left off" {
  tab = open_with(register, slate)
  press_keys(tab, "ctrl+a backspace")
  tab.click("Undo")
  expect lists(tab) == (register, slate)
  tab.click("Today's slate")
  tab.press("ctrl+z")
  expect lists(tab) == (register, "")
  tab.press("ctrl+shift+z")
  expect lists(tab) == (register, slate) and echoes(tab, "clear") == "411 522 411 522"
}

test "taking back a word leaves the list that she pasted before it" {
  tab = open_with(register, slate)
  press_keys(tab, "space p a l e")
  expect lists(tab) == (register, "{slate} pale")
  if each(true, false) { tab.click("Undo") } else { tab.press("ctrl+z") }
  expect lists(tab) == (register, slate)
}

test "Ctrl+Z after New transect brings back her lists, and not the example's" {
  tab = open_tab("/")
  tab.click("Lists")
  for (field, list) in [("Last year's register", register), ("Today's slate", slate)] {
    tab.press_in(field, "ctrl+a")
    tab.paste(field, list)
  }

  tab.click("New transect")
  tab.click("Replace")
  expect tab.is_focused("Last year's register")
  tab.press("ctrl+z")
  expect lists(tab) == (register, slate)
  tab.reload()
  tab.click("Lists")
  expect lists(tab) == (register, slate) and echoes(tab, "clear") == "411 522 411 522"
}

type Move = stroke(Stroke) | undo | start_over

fn Move.make(self, tab: BrowserTab) {
  match self {
    :stroke(stroke) => {
      tab.focus("Today's slate")
      stroke.make(tab, "ab")
    }
    :undo => tab.click("Undo")
    :start_over => {
      tab.click("New transect")
      tab.click("Replace")
    }
  }
}

test "whatever came before, the keys retrace the buttons' steps, and no Undo makes up a list" {
  set_time_limit(120s)
  moves: [Move] = [:stroke(each(Stroke.all)), each(Move.undo, Move.start_over)]
  tab = open_with(register, slate)
  var had: List<(Text, Text)> = [
    (example.transect.register, example.transect.slate),
    ("", ""),
    (register, ""),
    (register, slate),
  ]
  for move in moves {
    move.make(tab)
    had.push(lists(tab))
  }

  // With no steps of its own, the tape's length hands Ctrl+Z on to the browser's own Undo.
  tab.click("Reverse today's tape")
  tab.press_in("Tape length (m)", "ctrl+z")
  expect lists(tab) == had.last()

  var steps: List<(Text, Text)> = [lists(tab)]
  while tab.is_enabled("Undo") {
    tab.click("Undo")
    steps.push(lists(tab))
  }

  expect steps.all(step => had.has(step))
  for step in reverse steps[..steps.size - 1] {
    tab.press_in("Today's slate", "ctrl+shift+z")
    expect lists(tab) == step
  }

  for step in steps[1..] {
    tab.press_in("Last year's register", "ctrl+z")
    expect lists(tab) == step
  }
}

// Pasted over the slate, one of these only adds a letter, and another only takes text out.
test "a paste is a step of its own, whatever it changes and whatever comes before or after it" {
  set_time_limit(120s)
  (is_over, pasted) = each((false, "\n7 1 9"), (true, "7 1 9"), (true, "{slate}ab"), (true, "411"))
  tab = open_with("", "")
  for stroke in [Stroke.type_one, :backspace] {
    paste_over(tab, "Today's slate", slate)
    stroke.make(tab, "a")
    before = lists(tab)
    if is_over { tab.press("ctrl+a") }
    tab.paste("Today's slate", pasted)
    after = lists(tab)
    stroke.make(tab, "c")
    for step in [after, before] {
      tab.click("Undo")
      expect lists(tab) == step
    }
  }
}

test "after Ctrl+Z and Ctrl+Y, she goes on typing where she was" {
  tab = open_with("", slate)
  press_keys(tab, "up space a ctrl+z ctrl+y b")
  expect tab.value("Today's slate") == "411 5.1 30 ab\n522 9.1 41"
}

test "Ctrl+Z in a list takes back a decision, and Ctrl+Y brings it back" {
  tab = open_paired()
  tab.click("Lists")
  before = lists(tab)
  tab.press_in("Last year's register", "ctrl+z")
  expect lists(tab) == before and echoes(tab, "doubtful") == "211 217 21?"
  tab.press("ctrl+y")
  expect lists(tab) == before and echoes(tab, "chosen") == "217 21?"
}
