import ./doubts

type Choice = Int where 0 <= it <= 2

// The first two colonies tie for the first sighting, and the last two rows are a clear match.
fn saved_with(verdicts: [(Choice, Choice, Verdict)]) -> Survey {
  lists = Survey {
    register: "411 5 30\n412 5.4 30\n520 9 40",
    slate: "41? 5.2 30\n900 20 9\n520 9 40",
  }

  tracks = board.reconcile(lists).tracks
  decisions = verdicts.map(it => tracks.decision(Link { colony: it.0, sighting: it.1 }, it.2))
  Survey { ..lists, decisions }
}

fn pairs(entered: Survey) -> List<Link> { board.reconcile(entered).pairing.links }

test "a clear match with two verdicts waits, whichever they are" {
  first = each(Verdict.all)
  second = each(Verdict.all.filter(it => it != first))
  laid = board.reconcile(open(saved_with([(2, 2, first), (2, 2, second)])))
  expect doubts.open_links(laid).has(Link { colony: 2, sighting: 2 })
}

test "a clear match doesn't take a row from a pair that waits again" {
  expect pairs(open(saved_with([(0, 2, :confirmed), (1, 2, :confirmed)]))) == []
  expect pairs(open(saved_with([(0, 1, :confirmed), (2, 1, :confirmed)]))) == []
}

test "a clear match that has no part in a contradiction stays" {
  expect pairs(open(saved_with([(0, 0, :confirmed), (1, 0, :confirmed)])))
    == [Link { colony: 2, sighting: 2 }]
}

test "a decision that was saved twice is no contradiction" {
  saved = saved_with([(0, 0, :confirmed), (0, 0, :confirmed)])
  expect open(saved) == saved
}

test "whatever was saved, its order decides nothing, and undoing a match frees just its rows" (
  verdicts: List<(Choice, Choice, Verdict)>,
) {
  entered = open(saved_with(verdicts))
  laid = board.reconcile(entered)
  backward = pairs(open(saved_with(verdicts.reversed())))
  expect Set.of(backward) == Set.of(laid.pairing.links)
  for link in laid.pairing.links {
    expect pairs(open(unpairing.undo_match(entered, laid, link)))
      == laid.pairing.links.filter(it => it != link)
  }
}
