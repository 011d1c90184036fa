import ../rules/survey { Survey }
import ../rules/tag

test "the evidence is spelled out" {
  grown = Evidence { tags: tag.compare("412", "4?7"), gap: 350, old_width: 300, new_width: 320 }
  expect digits(grown) == "1 of 3 agree, 1 hidden, 1 different"
  expect position(grown) == "0.35 m apart"
  expect size(grown) == "30 cm → 32 cm (+7%)"
  expect size(Evidence { ..grown, new_width: 150 }) == "30 cm → 15 cm (−50%)"

  same = Evidence { tags: tag.compare("412", "?"), gap: 0, old_width: 300, new_width: 300 }
  expect [digits(same), position(same), size(same)] == ["None legible", "Same spot", "Still 30 cm"]
}

// Why the first sighting on `slate` hasn't joined colony 412.
fn reason_for(slate: Str) -> Text {
  laid = board.reconcile(Survey { register: "412 5 30", slate })
  hold(laid, laid.candidates[0])
}

test "each kind of doubt has its own reason" {
  expect reason_for("417 5 30") == "One digit is different. Could it have been misread?"
  expect reason_for("412 9 30") == "It's more than 0.5 m out of place. Could it have moved?"
  expect reason_for("412 5 90") == "That's an unusual change in size for one year."
  expect reason_for("41? 5 30\n4?2 5.2 30") == "It's only just ahead of sighting 4?2 at 5.2 m."
  expect reason_for("41? 5 30\n412 9 30")
    == "It scores higher, but every digit agrees for sighting 412 at 9.0 m."
}

test "a doubt about zeros has its own reason" {
  tie = board.reconcile(Survey { register: "007 5 30\n8 5.4 30", slate: "00? 5.2 30" })
  expect hold(tie, tie.candidates[0])
    == "It scores higher than colony 8 at 5.4 m, but mostly for how its zeros are written."

  stray = board.reconcile(Survey { register: "3-7 5 30", slate: "307 5 30" })
  expect stray.pairing.links == []
  expect digits(stray.candidates[0].evidence) == "2 of 3 agree, 1 perhaps dropped"
  expect hold(stray, stray.candidates[0])
    == "One tag has a zero where the other has a dash. Could they be the same?"
}

test "a doubt about a missing width has its own reason, from each side" {
  tie = board.reconcile(Survey { register: "411 5 30\n412 5.4 ?", slate: "41? 5.2 30" })
  expect tie.candidates.map(it => it.score) == [80, 60]
  expect tie.candidates.map(it => hold(tie, it)) == [
    "It scores higher than colony 412 at 5.4 m, which wasn't measured and may fit as well.",
    "It scores lower than colony 411 at 5.0 m, but only because its size wasn't measured.",
  ]
  expect reason_for("41? 5.1 ?\n4?2 5 30") == "It's a worse fit than sighting 4?2 at 5.0 m."
}
