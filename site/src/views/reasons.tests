import ../rules/tag

test "the evidence is spelled out" {
  grown = Evidence { tags: tag.compare("412", "4?7"), gap: 350, old_width: 300, new_width: 320 }
  expect digits(grown) == "1 of 3 agree, 1 hidden, 1 different"
  expect position(grown) == "0.35 m apart"
  expect size(grown) == "30 cm → 32 cm (+7%)"
  expect size(Evidence { ..grown, new_width: 150 }) == "30 cm → 15 cm (−50%)"

  same = Evidence { tags: tag.compare("412", "?"), gap: 0, old_width: 300, new_width: 300 }
  expect [digits(same), position(same), size(same)] == ["None legible", "Same spot", "Still 30 cm"]
}
