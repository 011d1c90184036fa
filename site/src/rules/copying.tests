import test_tabs { BrowserTab, css, wait }
import ../views/helpers as page { echoes, open_paired, open_with, press_keys, stops, totals }
import ./board
import ./helpers { decide, tie }
import ./pairing { Link }
import ./survey { Side, Survey, Verdict }

type Choice = Int where 0 <= it <= 2
type Gap = Int where 0 <= it <= 3

// The line break may be pasted with the copy, or typed before or after it.
type Way = with_break | break_first | at_line_start | at_line_end
type Change = note | distance | deletion

// README.md gives a limit on deleting one of two identical lines that she didn't just copy.
type Rewrite = Change where it != :deletion

// Knows which line is which, as the page can't. Each has an `identity` that no edit changes.
data Line { identity: Int, text: Text }
data Sheet { entered: Survey, side: Side, lines: List<Line> }

const others = "411 5 30\n412 5.4 30\n520 9 40\n900 20 9"

fn Sheet.new(side: Side, texts: [Str]) -> Sheet {
  lines = List.filled_by(texts.size, at => Line { identity: at, text: texts[at] })
  entered = Survey { register: others, slate: others }
  var sheet = Sheet { entered, side, lines }
  sheet.write(sheet.texts())
  sheet
}

fn Sheet.texts(self) -> List<Text> { @lines.map(line => line.text) }

fn Sheet.write(edit self, take texts: List<Text>) { @entered.set_list(@side, texts.join("\n")) }

// The verdicts that the board shows, each with its line's identity and its row of the other list.
fn Sheet.verdicts(self) -> Set<(Int, Size, Verdict)> {
  laid = board.reconcile(@entered)
  var found = Set<(Int, Size, Verdict)>()
  for verdict in Verdict.all {
    for link in [laid.confirmed, laid.reopened, laid.ruled_out][Int(verdict)] {
      (own, other) = if @side == :slate {
        (link.sighting, link.colony)
      } else {
        (link.colony, link.sighting)
      }

      found.add((@lines[own].identity, other, verdict))
    }
  }

  found
}

fn Sheet.decide(edit self, own: Size, other: Size, verdict: Verdict) {
  (colony, sighting) = if @side == :slate { (other, own) } else { (own, other) }
  decide(edit @entered, colony, sighting, verdict)
}

// Puts a copy of `count` lines above line `at`.
fn Sheet.paste(edit self, from: Size, count: Size, at: Size, way: Way) {
  var texts = @texts()
  copied = @texts()[from..from + count].list()
  match way {
    :break_first => texts.insert(at, "")
    :at_line_start if at < texts.size => texts[at] = "{copied.join("\n")}{texts[at]}"
    :at_line_end if at > 0 => texts[at - 1] += copied.join("\n")
    else => {}
  }

  @write(texts)
  for offset, text in copied {
    @lines.insert(at + offset, Line { identity: @lines.size, text })
  }

  @write(@texts())
}

fn Sheet.change(edit self, identity: Int, change: Change) {
  at = @lines.find_where(line => line.identity == identity) else panic("the line is there")
  match change {
    :note => for key in " copy {identity}".char_list() {
      @lines[at].text.push_char(key)
      @write(@texts())
    }
    :distance => @lines[at].text = @lines[at].text.replace(" 5.2 ", " 1{identity} ")
    :deletion => _ = @lines.remove(at)
  }

  @write(@texts())
}

const samples = ["41? 5.2 30", "41? 5.2 30 pale", "5?0 5.2 40 brown"]

// The list may have identical lines already, and the second copy may be of the first.
test "her decisions stay with their rows, however she pastes copies and then changes those" (
  side: Side,
  picked: [Choice; 3],
  verdicts: List<(Choice, Choice, Verdict)>,
  pastes: [(Choice, Gap, Way); 2],
  changes: [Rewrite; 2],
  is_latest_first: Bool,
) {
  var sheet = Sheet(side, picked.map(it => samples[it]))
  for (own, other, verdict) in verdicts { sheet.decide(own, other, verdict) }

  before = sheet.verdicts()
  for (from, at, way) in pastes {
    // README.md gives a limit on pasting onto some other row that has a twin.
    host = sheet.lines.get(if way == :at_line_end { at - 1 } else { at })?.text else ""
    has_twin = host != sheet.lines[from].text and sheet.texts().count(text => text == host) > 1
    sheet.paste(from, 1, at, if has_twin and way != :break_first { :with_break } else { way })
  }

  for at, change in changes {
    sheet.change(if is_latest_first { 4 - at } else { 3 + at }, change)
  }

  expect sheet.verdicts() == before
  for identity in 0..3 { sheet.change(identity, :note) }
  expect sheet.verdicts() == before
}

test "a row keeps its decision if she deletes the copy again" {
  var sheet = Sheet(each(Side.all), samples)
  sheet.decide(1, 0, :confirmed)
  before = sheet.verdicts()
  sheet.paste(1, 1, each(0..=3), each(Way.all))
  sheet.change(3, :deletion)
  expect sheet.verdicts() == before
}

test "her decisions stay with their rows when she copies several lines at once" {
  (from, count) = each((0, 2), (1, 2), (0, 3))
  var sheet = Sheet(each(Side.all), samples)
  for own in 0..3 { sheet.decide(own, own, :confirmed) }

  before = sheet.verdicts()
  sheet.paste(from, count, each(0..=3), each(Way.all))
  change = each(Change.all)
  for identity in 3..3 + count { sheet.change(identity, change) }
  expect sheet.verdicts() == before
}

test "a decision that she makes while both lines are there follows its own line" {
  var sheet = Sheet(each(Side.all), samples)
  sheet.decide(1, 0, each(Verdict.all))
  before = sheet.verdicts()
  sheet.paste(1, 1, each(1, 2), each(Way.all))
  own = each(1, 2)
  sheet.decide(own, 3, :ruled_out)
  sheet.change(3, :note)
  expect sheet.verdicts()
    == Set.of(before.keys() + [(sheet.lines[own].identity, 3, Verdict.ruled_out)])
}

test "a decision stays with a row that she rewords, if its copy is somewhere else" {
  var sheet = Sheet(each(Side.all), samples)
  (from, at) = each((0, 2), (0, 3), (2, 0), (2, 1))
  sheet.decide(from, 0, :confirmed)
  before = sheet.verdicts()
  sheet.paste(from, 1, at, each(Way.all))
  sheet.change(from, :note)
  expect sheet.verdicts() == before
}

test "a line that she changes and changes back isn't taken for the copy" {
  var sheet = Sheet(:slate, samples)
  sheet.decide(0, 0, :confirmed)
  before = sheet.verdicts()
  sheet.paste(0, 1, each(0, 1), each(Way.all))
  var slipped = sheet.texts()
  slipped[each(0, 1)] += each(" ", "x")
  sheet.write(slipped)
  sheet.write(sheet.texts())
  sheet.change(3, each(Change.all))
  expect sheet.verdicts() == before
}

test "once the copy is changed, the row keeps its decision as she rewords it" {
  var sheet = Sheet(:slate, samples)
  sheet.decide(0, 0, :confirmed)
  before = sheet.verdicts()
  sheet.paste(0, 1, each(0, 1), each(Way.all))
  sheet.change(3, each(Change.note, Change.distance))
  if each(false, true) {
    original = sheet.lines.find_where(line => line.identity == 0) else panic("the line is there")
    sheet.paste(original, 1, 4, each(Way.with_break, Way.break_first))
  }

  sheet.change(0, :note)
  expect sheet.verdicts() == before
}

test "a decision stays on its line if a later one about the other line is in its way" {
  var sheet = Sheet(each(Side.all), samples)
  (verdict, other) = each((Verdict.confirmed, 1), (Verdict.ruled_out, 0))
  sheet.decide(0, 0, verdict)
  sheet.paste(0, 1, 0, :with_break)
  sheet.decide(1, other, verdict)
  before = sheet.verdicts()
  sheet.change(3, :note)
  expect before.size == 2 and sheet.verdicts() == before
}

test "twins keep their own decisions when another row is pasted onto one, and then split off" {
  var sheet = Sheet(:slate, [samples[0], samples[0], samples[2]])
  sheet.decide(1, 0, :confirmed)
  before = sheet.verdicts()
  sheet.paste(2, 1, 0, :at_line_start)
  sheet.change(1, :note)
  expect sheet.verdicts() == before
}

test "a copy of a colony that's pasted higher up doesn't take its decision" {
  var entered = tie
  decide(edit entered, 1, 0, :confirmed)
  entered.set_list(:register, "412 5.4 30\n{tie.register}")
  expect board.reconcile(entered).pairing.links == [Link { colony: 2, sighting: 0 }]
}

// For a slate of one line. It leaves the caret at the end of the copy.
fn paste_copy(tab: BrowserTab, is_above: Bool) {
  tab.click("Lists")
  line = tab.value("Today's slate")
  tab.press_in("Today's slate", if is_above { "ctrl+home" } else { "ctrl+end" })
  tab.paste("Today's slate", if is_above { "{line}\n" } else { "\n{line}" })
  if is_above { tab.press("left") }
}

test "a colony stays ruled out when she copies the row and changes the copy's distance"
    with test_tabs {
  tab = open_with("411 5 30\n522 9 40", "41? 5.1 30")
  for step in ["Look at sighting 41? at 5.1 m", "Undo match", "Rule out 411"] {
    wait(1s)
    tab.click(step)
  }

  is_above = each(true, false)
  paste_copy(tab, is_above)
  press_keys(tab, "left left left left left backspace 2")
  expect tab.value("Today's slate")
    == if is_above { "41? 2.1 30\n41? 5.1 30" } else { "41? 5.1 30\n41? 2.1 30" }
  expect totals(tab) == "0 0 2 2 0" and stops(tab) == ["411 at 5.0 m", "522 at 9.0 m"]
}

test "her pair stays with the row when she copies it and changes the copy's note" with test_tabs {
  tab = open_with("211 9.6 30 pink\n217 10.2 30 brown", "21? 9.9 32 brown")
  tab.click("Matches")
  tab.click("Pair with 217")
  paste_copy(tab, is_above: true)
  if each(false, true) {
    tab.reload()
    tab.click("Lists")
    tab.focus("Today's slate")
    press_keys(tab, "ctrl+home end")
  }

  press_keys(tab, "{"backspace ".repeat(5)} p i n k")
  expect echoes(tab, "chosen") == "217 21?" and echoes(tab, "doubtful") == "211 21?"
  tab.click("Every row")
  expect tab.texts(css(".partner")).has("21? 9.9 32 brown")
}

test "a pair that she made while both lines were there follows its own line" with test_tabs {
  line = "41? 5.2 30"
  is_copied = each(false, true)
  tab = open_with("411 5 30\n412 5.4 30", if is_copied { line } else { "{line}\n{line}" })
  if is_copied { paste_copy(tab, is_above: true) }
  for step in ["Every row", "Open slate line 1", "Pair with 411", "Lists"] { tab.click(step) }
  tab.focus("Today's slate")
  press_keys(tab, "ctrl+home end space a")
  tab.click("Every row")
  expect tab.texts(css(".partner"))[0] == "{line} a" and echoes(tab, "chosen") == "411 41?"
}

test "if she changes both a row and its copy, the one that she changes last keeps her pair"
    with test_tabs {
  tab = open_paired()
  paste_copy(tab, is_above: true)
  (first, second, kept) = each(
    ("ctrl+home end space a", "ctrl+end space b", "21? 9.9 32 b"),
    ("ctrl+end space b", "ctrl+home end space a", "21? 9.9 32 a"),
  )
  press_keys(tab, "{first} {second}")
  expect tab.value("Today's slate") == "21? 9.9 32 a\n21? 9.9 32 b"
  tab.click("Every row")
  expect tab.texts(css(".partner"))[1] == kept and echoes(tab, "chosen") == "217 21?"
}
