import ./tag

fn link(colony: Size, sighting: Size) -> Link { Link { colony, sighting } }

// It scores 83, less a point for each 10 mm that it has `shrunk`.
fn candidate(colony: Size, sighting: Size, shrunk: Size = 0) -> Candidate {
  tags = tag.compare("412", "41?")
  Candidate(link(colony, sighting), Evidence {
    tags,
    gap: 0,
    old_width: 400,
    new_width: 400 - shrunk,
  })
}

test "a tie waits, whether it's for a colony or for a sighting" {
  rival = each(candidate(0, 1), candidate(1, 0))
  expect pair_up([candidate(0, 0), rival, candidate(2, 2)], [], []).links == [link(2, 2)]
}

test "a lead of ten points is clear, and a lead of nine isn't" {
  expect pair_up([candidate(1, 0, shrunk: 100), candidate(0, 0)], [], []).links == [link(0, 0)]
  expect pair_up([candidate(1, 0, shrunk: 90), candidate(0, 0)], [], []).links.is_empty()
}

test "ruling out one side of a tie doesn't pair the other" {
  expect pair_up([candidate(0, 0), candidate(1, 0)], [], [link(1, 0)]).links.is_empty()
}

test "a decision comes before a clear match" {
  expect pair_up([candidate(0, 0)], [link(0, 5)], []).links == [link(0, 5)]
  expect pair_up([candidate(0, 0)], [], [link(0, 0)]).links.is_empty()
}

test "of two decisions about one row, the first stands" {
  expect pair_up([], [link(0, 0), link(0, 1), link(1, 0)], []).links == [link(0, 0)]
}
