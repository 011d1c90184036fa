// Decisions that follow their rows through an edit. Those about a pasted copy are in copying.tests.
import test_tabs { css, open_tab }
import ../views/helpers as page { open_with, paste_over, totals }
import ./board { reconcile }
import ./example
import ./helpers { decide, pairs, tie }
import ./pairing { Link }
import ./survey { Survey, Verdict }

test "a decision follows its rows as the lists are edited" {
  var entered = tie
  decide(edit entered, 1, 0, :confirmed)
  entered.set_list(:register, "smudge\n900 1 10\n{tie.register}")
  expect pairs(entered) == ["412=41?"]
  entered.set_list(:slate, "4?? 5.2 30")
  expect pairs(entered).is_empty()
}

test "editing one of two identical rows doesn't hand its decision to the other" {
  var entered = Survey { ..tie, slate: "41? 5.2 30\n41? 5.2 30" }
  decide(edit entered, 0, 0, :confirmed)
  decide(edit entered, 1, 1, :confirmed)
  decided = copy entered
  entered.set_list(:slate, "411 5.2 30\n41? 5.2 30")
  expect pairs(entered) == ["412=41?", "411=411"]
  entered.set_list(:slate, decided.slate)
  expect entered == decided
}

test "a row that comes back doesn't overturn a later decision" {
  var entered = tie
  decide(edit entered, 1, 0, :confirmed)
  entered.set_list(:slate, "4?? 5.2 30")
  decide(edit entered, 1, 0, :confirmed)
  entered.set_list(:slate, "41? 5.2 30\n4?? 5.2 30")
  expect pairs(entered) == ["412=4??"]
}

test "a decision is set aside when its row's tag, distance or width changes" {
  var entered = tie
  decide(edit entered, 1, 0, :confirmed)
  entered.set_list(:slate, each("4?? 5.2 30", "41? 5.21 30", "41? 5.2 31"))
  expect pairs(entered) == []
}

test "filling in a width sets a decision aside, but another question mark or a note doesn't" {
  var entered = Survey { ..tie, slate: "41? 5.2 ?" }
  decide(edit entered, 1, 0, :confirmed)
  entered.set_list(:slate, "41? 5.2 30")
  expect pairs(entered) == []
  entered.set_list(:slate, each("41? 5.2 ?", "41? 5.2 ??", "41? 5.2 ? in the surge"))
  expect pairs(entered) == ["412=41?"]
}

test "a pair that she ruled out doesn't join when she adds a note to say why" {
  var entered = Survey { register: "411 5 30", slate: "41? 5 30" }
  decide(edit entered, 0, 0, :ruled_out)
  entered.set_list(:slate, "41? 5 30 wrong species")
  expect pairs(entered) == []
}

test "a decision doesn't pass to another row that differs only in its note" {
  var entered = Survey { ..tie, slate: "41? 5.2 30 pink\n41? 5.2 30 brown" }
  decide(edit entered, 0, 0, :confirmed)
  if each(true, false) {
    entered.set_list(:slate, "41? 5.2 30 brown")
    expect pairs(entered) == []
  }

  entered.set_list(:slate, each("41? 5.2 30 dark brown", "41?,5.2,30,brown\n41?,5.2,30,pink"))
  expect pairs(entered) == []
}

type Choice = Int where 0 <= it <= 2

const colonies: List<Text> = ["411 5 30", "412 5.4 30", "520 9 40"]
const sightings: List<Text> = ["41? 5.2 30", "5?0 9 40", "41? 5.2 30"]

fn outcome(entered: Survey) -> List<List<Link>> {
  laid = reconcile(entered)
  [laid.pairing.links, laid.confirmed, laid.reopened, laid.ruled_out]
}

// On its way, one of these notes is a unit, and another makes the row unreadable.
test "no decision is lost or moved as she types a note, or pastes the register with notes" (
  verdicts: List<(Choice, Choice, Verdict)>,
  notes: [(Side, Choice, Choice); 3],
) {
  var entered = Survey { register: colonies.join("\n"), slate: sightings.join("\n") }
  for (colony, sighting, verdict) in verdicts { decide(edit entered, colony, sighting, verdict) }

  before = outcome(entered)
  for (side, row, note) in notes {
    var lines = entered.list(side).lines().map(line => Text(line))
    for key in ["\t", " mostly dead", " M c"][note].char_list() {
      lines[row].push_char(key)
      entered.set_list(side, lines.join("\n"))
    }

    entered.set_list(side, lines.join("\n").replace("M c", "M. c"))
    expect outcome(entered) == before
  }

  entered.set_list(:register, colonies.map(it => "{it} Porites".replace(" ", "\t")).join("\n"))
  expect outcome(entered) == before
}

test "mending an unreadable row pairs it, and keeps her decisions" with test_tabs {
  tab = open_tab("/")
  tab.click("Pair with 217")
  tab.click("Lists")
  paste_over(tab, "Today's slate", example.transect.slate.replace("smudge", "26.3"))
  expect totals(tab) == "10 4 4 1 0"
}

test "a decision stays with its own copy of a row when the other copy is corrected" with test_tabs {
  tab = open_with("411 5 30\n412 5.4 30", "41? 5.2 30\n41? 5.2 30")
  tab.click("Every row")
  tab.click("Open slate line 2")
  tab.click("Pair with 412")
  tab.click("Lists")
  tab.press_in("Today's slate", "ctrl+a")
  tab.paste("Today's slate", "411 5.2 30\n41? 5.2 30")
  tab.click("Every row")
  expect tab.texts(css(".partner")) == ["411 5.2 30", "41? 5.2 30", "411 5 30", "412 5.4 30"]
}
