import test_tabs { css }
import ../views/helpers as page { open_with }
import ./helpers { Choice, Sample, decide, pairs, write }

test "a match that's undone stays apart, whoever made it" {
  var entered = Survey { register: "411 5 30", slate: "411 5 30" }
  if each(true, false) { decide(edit entered, 0, 0, :confirmed) }
  expect pairs(entered) == ["411=411"]
  decide(edit entered, 0, 0, :reopened)
  expect pairs(entered).is_empty()
}

test "undoing a match frees its two rows, and no others" (
  colonies: [Sample; 4],
  sightings: [Sample; 4],
  earlier: List<(Choice, Choice, Verdict)>,
) {
  var entered = Survey { register: write(colonies), slate: write(sightings) }
  tracks = board.reconcile(entered).tracks
  for (colony, sighting, verdict) in earlier {
    entered.decide(tracks.decision(Link { colony, sighting }, verdict))
  }

  before = board.reconcile(entered)
  link = before.pairing.links.first() else return
  after = board.reconcile(undo_match(entered, before, link))
  expect after.tracks == tracks
  expect after.pairing.links == before.pairing.links[1..]
}

test "undoing a match doesn't hand its rows to a clear match that it was blocking" with test_tabs {
  tab = open_with("11 2 9\n22 18 9\n33 10 9", "11 18 9\n33 10 9")
  tab.click("Matches")
  tab.type("Pair by hand", "colony 22 at 18.0 m")
  tab.click("Pair with 22")
  tab.click("Reverse today's tape")
  tab.click("Every row")
  expect tab.texts(css(".state")) == ["unpaired", "paired", "paired", "paired", "paired"]
  tab.click("Undo match of slate line 1")
  expect tab.texts(css(".state")) == ["unpaired", "unpaired", "paired", "unpaired", "paired"]
}
