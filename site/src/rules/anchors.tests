import ./example

fn tags(register: Str, slate: Str, is_reversed: Bool = false) -> Text {
  colonies = rows.read_rows(register)
  found = find(colonies, rows.read_rows(slate), is_reversed)
  found.map(it => colonies[it.link.colony].coral()?.tag else "?").join(" ")
}

const three = "550 0.4 25\n101 3 30\n202 4 40\n303 20 20"
const three_seen = "101 2 30\n202 3 40\n303 18.5 20"

test "the limits on drift and spacing include their ends" {
  expect tags(three, three_seen) == "101 202 303"
  expect tags(three, three_seen.replace("18.5", "18.499")) == "101 202"
  expect tags(three, three_seen.replace("202 3", "202 2.999")) == "101 303"
  expect tags(three.replace("202 4", "202 3.999"), three_seen.replace("18.5", "19")) == "101 303"
}

test "a tag that's partly hidden, or that agrees with two rows, is no anchor" {
  expect tags(three, three_seen.replace("303", "3?3")) == "101 202"
  expect tags(three.replace("303", "3?3"), three_seen.replace("303", "3?3")) == "101 202"
  expect tags(three, "{three_seen}\n0303 30 20") == "101 202"
  expect tags("3-03 30 20\n{three}", three_seen) == "101 202"
  expect tags("Tags\n{three}", "303 smudge 20\n3?3 30 20\n{three_seen}") == "101 202 303"
}

test "the example's anchors are the same from either end of the tape" {
  expect tags(example.transect.register, example.transect.slate) == "104 152 240"
  expect tags(example.transect.register, example.laid_backward.slate, is_reversed: true)
    == "104 152 240"
}

test "empty lists, or one tag alone, give no anchor" {
  expect tags(each("", "101 3 30"), each("", "101 3 30")) == ""
}

// Places are in steps of 25 cm, so ties and values that are just at a limit are common.
type Name = Int where 1 <= it <= 40
type Step = Int where 0 <= it <= 24
type Shift = Int where 0 <= it <= 7

// A slow model, from the ticket's words. Each coral is a tag, a place and a drift.
fn model(corals: [(Name, Step, Shift)]) -> Text {
  sole = corals.filter(it => corals.count(other => other.0 == it.0) == 1)
  ordered = sole.sorted_by(it => it.2).sorted_by(it => it.1)
  var chosen = List<(Name, Step, Shift)>()
  for at, (name, place, drift) in ordered {
    alike =
      ordered[max(0, at - 1)..min(ordered.size, at + 2)].count(it => (it.2 - drift).abs() <= 2)
    if alike > 1 and chosen.all(it => place >= it.1 + 4 and place + drift >= it.1 + it.2 + 4) {
      chosen.push((name, place, drift))
    }
  }

  chosen.map(it => "{it.0}").join(" ")
}

test "the anchors are those of a slow model, from either end of any tape" (
  corals: [(Name, Step, Shift); 8],
  beyond: Step,
) {
  register = corals.map(it => "{it.0} {25 * it.1}cm 9").join("\n")
  forward = corals.reversed().map(it => "0{it.0} {25 * (it.1 + it.2)}cm 9").join("\n")
  backward = corals.map(it => "{it.0} {25 * (31 + beyond - it.1 - it.2)}cm 9").join("\n")
  expect tags(register, forward) == model(corals)
  expect tags(register, backward, is_reversed: true) == model(corals)
}
