import ../rules/board
import ../rules/survey { Survey }

fn plot_of(entered: Survey) -> Plot { Plot(board.reconcile(entered).tracks, 1.0) }

test "labels that would overlap go in different lanes" {
  drawn = plot_of(Survey { register: "1 10 9\n2 10 9\n3 10.1 9\n4 30 9" })
  expect drawn.register.map(blip => blip.lane) == [0, 1, 2, 0]
}

test "a sighting beyond the end of a reversed tape is still on the panel" {
  drawn = plot_of(Survey { slate: "1 0 9\n2 25 9", is_reversed: true, tape_length: 20_000 })
  expect drawn.slate.map(blip => blip.x) == [1144.0, 56.0]
}

test "a crowded transect is stretched until its labels fit" {
  register = List.filled_by(100, n => "CR-{100 + n} {30 * n}cm 9").join("\n")
  expect plot_of(Survey { register }).register.all(blip => blip.lane == 0)
}

test "when every lane is full, a label goes in the one that it overlaps least" {
  register = "111 10 9\n222 10 9\n3 10 9\n444 10 9\n555 10 9\n666 10 9\n777 10 9"
  expect plot_of(Survey { register }).register.map(blip => blip.lane) == [0, 1, 2, 3, 4, 2, 0]
}

test "a reversed tape's marks run backward, as far as its last sighting" {
  entered = Survey { slate: "1 0 9\n2 1000 9", is_reversed: true, tape_length: 500_000 }
  ticks = plot_of(entered).ticks(:slate, board.reconcile(entered).tracks.tape)
  expect ticks.first() == Tick { mark: 0, x: 1144.0 }
  expect ticks.last() == Tick { mark: 1000 * meter, x: 56.0 }
}

fn lined_up_marks(slate: Str, is_reversed: Bool = false) -> List<Int> {
  entered = Survey { register: "1 0 9\n2 9 9\n3 11 9\n4 20 9", slate, is_reversed, lines_up: true }
  plot_of(entered).ticks(:slate, board.reconcile(entered).tracks.tape).map(it => it.mark / meter)
}

test "a lined-up ruler has just the marks that are on the panel and have room" {
  expect lined_up_marks("1 120 9\n2 111 9\n3 109 9", is_reversed: true)
    == List.filled_by(11, n => 100 + 2 * n)
  expect lined_up_marks("1 0 9\n2 9 9\n3 19 9\n4 28 9")
    == [0, 2, 4, 6, 8, 10, 14, 18, 20, 22, 24, 26, 28]
}

test "every stop is in one label, and no label covers another" (gaps: List<u8>) {
  step = each(0.25, -0.25)
  labels = waypoints(List.filled_by(gaps.size, at => step * F64(gaps[..at].sum(it => Int(it)))))
  expect labels.flat_map(it => List.filled_by(it.last - it.first + 1, n => it.first + n))
    == List.filled_by(gaps.size, at => at + 1)
  for at, label in labels {
    expect labels[..at].all(it => 2.0 * (it.x() - label.x()).abs() > it.width() + label.width())
  }
}

test "zoomed out, a label that has no room is left off" {
  tracks = board.reconcile(Survey { register: "111 10 9\n".repeat(6) + "222 20 9" }).tracks
  expect Plot(tracks, 1.0, least_width: 400.0).register.all(it => it.is_labeled)
  expect Plot(tracks, 0.0, least_width: 400.0).register.map(it => it.is_labeled)
    == [true, true, true, true, true, false, true]
}
