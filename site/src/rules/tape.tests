import ./rows

test "a reversed tape counts from its other end" {
  expect Tape { length: 30_000, is_reversed: true }.convert(4200) == 25_800
  expect Tape { length: 30_000, is_reversed: false }.convert(4200) == 4200
}

fn lined_up(register: Str, slate: Str, is_reversed: Bool = false) -> Tape {
  found = anchors.find(rows.read_rows(register), rows.read_rows(slate), is_reversed)
  Tape { length: 60_000, is_reversed, anchors: found }
}

test "a lined-up tape goes in proportion between its anchors, and by the nearest outside them" {
  tape = lined_up("1 0 9\n2 10 9\n3 20 9\n4 30 9", "1 0.2 9\n2 10.5 9\n3 22.5 9\n4 32.7 9")
  (mark, place) = each((0, -200), (200, 0), (16_500, 15_000), (22_500, 20_000), (42_700, 40_000))
  expect tape.place_of(mark) == place and tape.mark_of(place) == mark
}

test "it works to the nearest millimeter" {
  tape = lined_up("1 0 9\n2 1 9\n3 2 9", "1 0 9\n2 1.4 9\n3 2.8 9")
  expect [1, 2, 1399].map(mark => tape.place_of(mark)) == [1, 1, 999]
  expect [1, 2, 999].map(place => tape.mark_of(place)) == [1, 3, 1399]
}

test "a reversed tape is lined up too" {
  tape = lined_up(
    "1 5 9\n2 15 9\n3 25 9\n4 35 9",
    "1 45 9\n2 34.6 9\n3 23 9\n4 12.6 9",
    is_reversed: true,
  )
  (mark, place) = each((50_000, 0), (34_600, 15_000), (28_800, 20_000), (-400, 48_000))
  expect tape.place_of(mark) == place and tape.mark_of(place) == mark
}

test "two anchors don't line it up" {
  tape = lined_up("1 0 9\n2 10 9", "1 1 9\n2 11 9")
  expect tape.anchors.size == 2 and tape.place_of(1000) == 1000 and tape.mark_of(0) == 0
}
