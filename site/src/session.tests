import json
import test_tabs { BrowserTab, css, open_tab }

with test_tabs

fn open_saved(text: Str) -> BrowserTab {
  tab = open_tab("/")
  tab.store(:unsent, "survey", text, is_heard: false)
  tab.reload()
  tab
}

fn cut_off() -> Text {
  whole = json.encode(Survey { register: "411 5 30", slate: "41? 5.2 30" })
  whole.first_bytes(whole.size / 2)
}

test "saved work that's cut off doesn't pass in silence" {
  expect open_saved(cut_off()).has_text(css("main"), "couldn't be read")
}
