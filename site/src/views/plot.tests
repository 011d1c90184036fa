import ../rules/survey { Survey }

fn plot_of(entered: Survey) -> Plot { Plot(board.reconcile(entered).tracks, 1.0) }

test "labels that would overlap go in different lanes" {
  drawn = plot_of(Survey { register: "1 10 9\n2 10 9\n3 10.1 9\n4 30 9" })
  expect drawn.register.map(blip => blip.lane) == [0, 1, 2, 0]
}

test "a sighting beyond the end of a reversed tape is still on the panel" {
  drawn = plot_of(Survey { slate: "1 0 9\n2 25 9", is_reversed: true, tape_length: 20_000 })
  expect drawn.slate.map(blip => blip.x) == [1144.0, 56.0]
}

test "a crowded transect is stretched until its labels fit" {
  register = List.filled_by(100, n => "CR-{100 + n} {30 * n}cm 9").join("\n")
  expect plot_of(Survey { register }).register.all(blip => blip.lane == 0)
}
