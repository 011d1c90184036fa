import ./board
import ./pairing { Link }

type Choice = Int where 0 <= it <= 2
type Gap = Int where 0 <= it <= 3

// The line break may be pasted with the copy, or typed before or after it.
type Way = with_break | break_first | at_line_start | at_line_end
type Change = note | distance | deletion

// Knows which line is which, as the page can't. Each has an `identity` that no edit changes.
data Line { identity: Int, text: Text }
data Sheet { entered: Survey, side: Side, lines: List<Line> }

const others = "411 5 30\n412 5.4 30\n520 9 40\n900 20 9"

fn Sheet.new(side: Side, texts: [Str]) -> Sheet {
  lines = List.filled_by(texts.size, at => Line { identity: at, text: texts[at] })
  entered = Survey { register: others, slate: others }
  var sheet = Sheet { entered, side, lines }
  sheet.write(sheet.texts())
  sheet
}

fn Sheet.texts(self) -> List<Text> { @lines.map(line => line.text) }

fn Sheet.write(edit self, take texts: List<Text>) { @entered.set_list(@side, texts.join("\n")) }

// The verdicts that the board shows, each with its line's identity and its row of the other list.
fn Sheet.verdicts(self) -> Set<(Int, Size, Verdict)> {
  laid = board.reconcile(@entered)
  var found = Set<(Int, Size, Verdict)>()
  for verdict in Verdict.all {
    for link in [laid.confirmed, laid.reopened, laid.ruled_out][Int(verdict)] {
      (own, other) = if @side == :slate {
        (link.sighting, link.colony)
      } else {
        (link.colony, link.sighting)
      }

      found.add((@lines[own].identity, other, verdict))
    }
  }

  found
}

fn Sheet.decide(edit self, own: Size, other: Size, verdict: Verdict) {
  (colony, sighting) = if @side == :slate { (other, own) } else { (own, other) }
  @entered.decide(board.reconcile(@entered).tracks.decision(Link { colony, sighting }, verdict))
}

// Puts a copy of `count` lines above line `at`.
fn Sheet.paste(edit self, from: Size, count: Size, at: Size, way: Way) {
  var texts = @texts()
  copied = @texts()[from..from + count].list()
  match way {
    :break_first => texts.insert(at, "")
    :at_line_start if at < texts.size => texts[at] = "{copied.join("\n")}{texts[at]}"
    :at_line_end if at > 0 => texts[at - 1] += copied.join("\n")
    else => {}
  }

  @write(texts)
  for offset, text in copied {
    @lines.insert(at + offset, Line { identity: @lines.size, text })
  }

  @write(@texts())
}

fn Sheet.change(edit self, identity: Int, change: Change) {
  at = @lines.find_where(line => line.identity == identity) else panic("the line is there")
  match change {
    :note => for key in " copy {identity}".char_list() {
      @lines[at].text.push_char(key)
      @write(@texts())
    }
    :distance => @lines[at].text = @lines[at].text.replace(" 5.2 ", " 1{identity} ")
    :deletion => _ = @lines.remove(at)
  }

  @write(@texts())
}

const samples = ["41? 5.2 30", "41? 5.2 30 pale", "5?0 5.2 40 brown"]

// The list may have identical lines already, and the second copy may be of the first.
test "her decisions stay with their rows, however she pastes copies and then changes those" (
  side: Side,
  picked: [Choice; 3],
  verdicts: List<(Choice, Choice, Verdict)>,
  pastes: [(Choice, Gap, Way); 2],
  changes: [Change; 2],
  is_latest_first: Bool,
) {
  var sheet = Sheet(side, picked.map(it => samples[it]))
  for (own, other, verdict) in verdicts { sheet.decide(own, other, verdict) }

  before = sheet.verdicts()
  for (from, at, way) in pastes { sheet.paste(from, 1, at, way) }
  for at, change in changes {
    sheet.change(if is_latest_first { 4 - at } else { 3 + at }, change)
  }

  expect sheet.verdicts() == before
}

test "her decisions stay with their rows when she copies several lines at once" {
  (from, count) = each((0, 2), (1, 2), (0, 3))
  var sheet = Sheet(each(Side.all), samples)
  for own in 0..3 { sheet.decide(own, own, :confirmed) }

  before = sheet.verdicts()
  sheet.paste(from, count, each(0..=3), each(Way.all))
  change = each(Change.all)
  for identity in 3..3 + count { sheet.change(identity, change) }
  expect sheet.verdicts() == before
}

test "a decision that she makes while both lines are there follows its own line" {
  var sheet = Sheet(each(Side.all), samples)
  sheet.decide(1, 0, each(Verdict.all))
  before = sheet.verdicts()
  sheet.paste(1, 1, each(1, 2), each(Way.all))
  own = each(1, 2)
  sheet.decide(own, 3, :ruled_out)
  sheet.change(3, :note)
  expect sheet.verdicts()
    == Set.of(before.keys() + [(sheet.lines[own].identity, 3, Verdict.ruled_out)])
}

test "a decision stays with a row that she rewords, if its copy is somewhere else" {
  var sheet = Sheet(each(Side.all), samples)
  (from, at) = each((0, 2), (0, 3), (2, 0), (2, 1))
  sheet.decide(from, 0, :confirmed)
  before = sheet.verdicts()
  sheet.paste(from, 1, at, each(Way.all))
  sheet.change(from, :note)
  expect sheet.verdicts() == before
}
