fn corals(list: Str) -> List<Coral> { rows.corals_in(rows.read_rows(list)) }

test "a reversed tape counts from its other end" {
  expect Tape { length: 30_000, is_reversed: true }.convert(4200) == 25_800
  expect Tape { length: 30_000, is_reversed: false }.convert(4200) == 4200
}

test "legible tags give the length, even if no coral is near the end" {
  colonies = corals("1 20 9\n2 24 9\n3 28 9\n4 29 9")
  expect guess_length(colonies, corals("1 29.8 9\n2 25.9 9\n3 21.9 9\n4 3 9")) == 50_000
}

test "without tags that agree, the farthest row is rounded up" {
  colonies = corals("1 2 9\n2 24 9\n?? 2 9")
  expect guess_length(colonies, corals("1 2 9\n2 25.1 9")) == 30_000
  expect guess_length(colonies, corals("?? 2 9\n?? 2 9")) == 25_000
  expect guess_length([], []) == 5000
}
