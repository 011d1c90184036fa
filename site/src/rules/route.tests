import ./survey { Survey }

fn stops(register: Str, slate: Str, heading: Heading) -> List<Text> {
  plan(board.reconcile(Survey { register, slate }), heading == :down).map(stop => {
    (before, after) = (stop.before?.colony.coral.tag, stop.after?.colony.coral.tag)
    "{before else "-"} {stop.colony.coral.tag} {after else "-"}"
  })
}

const unsorted = "55 15 9\n11 3 9\n66 18 9\n33 9 9\n22 6 9\n44 12 9\n77 21 9"

test "stops are in swimming order, and a missing colony is nobody's neighbor" {
  slate = "66 18 9\n22 6 9\n55 15 9"
  expect stops(unsorted, slate, :up) == ["- 11 22", "22 33 55", "22 44 55", "66 77 -"]
  expect stops(unsorted, slate, :down) == ["- 77 66", "55 44 22", "55 33 22", "22 11 -"]
}

test "a colony that's level with a stop is its neighbor" {
  expect stops("11 3 9\n22 3 9", "22 3 9", each(Heading.up, Heading.down)) == ["22 11 -"]
}

test "with no sightings every colony is a stop, and with no colonies none is" {
  expect stops("22 6 9\n11 3 9", "", :up) == ["- 11 -", "- 22 -"]
  expect stops("", "11 3 9", :up).is_empty()
}

test "the zero of a reversed tape is at last year's far end" {
  expect [heading_for(false, false), heading_for(true, true)] == [:up, :up]
  expect [heading_for(true, false), heading_for(false, true)] == [:down, :down]
}
