// Compares a sighting with colony 412, which was 40 cm wide.
fn sighting(seen: tag.Tag, gap: Size = 0, width: Width = 400) -> Evidence {
  Evidence { tags: tag.compare("412", seen), gap, old_width: 400, new_width: width }
}

test "the score adds up digits, position and size" {
  expect sighting("412").score() == 100
  partial = sighting("4?2", gap: 400, width: 500)
  expect (partial.digit_points(), partial.position_points(), partial.size_points()) == (33, 24, 12)
  expect partial.score() == 69
  expect sighting("???", gap: 9000, width: 100).score() == 0
}

test "a wrong digit counts for less than a hidden one" {
  expect sighting("417").digit_points() == 13
  expect sighting("41?").digit_points() == 33
}

test "a whole tag is offered at any distance, and a partial one within two meters" {
  expect sighting("412", gap: 40_000).is_possible()
  expect sighting("4?2", gap: 2000).is_possible()
  expect not sighting("4?2", gap: 2001).is_possible()
}

test "one wrong digit is offered only if the place and the size fit" {
  expect sighting("417", gap: 500).is_possible()
  expect not sighting("417", gap: 501).is_possible()
  expect not sighting("417", width: 100).is_possible()
  expect not sighting("477").is_possible()
}

test "each tolerance includes its limit" {
  expect sighting("4?2", gap: 500, width: each(320, 540)).weakness() is none
  expect sighting("412", gap: 501).weakness() == :out_of_place
  expect sighting("412", width: each(319, 541)).weakness() == :odd_size
  expect sighting("4??").weakness() == :few_digits
  expect sighting("417").weakness() == :wrong_digit
}

test "three centimeters is never an odd change, even for a small colony" {
  expect Evidence { ..sighting("412", width: 70), old_width: 40 }.is_likely_size()
  expect not Evidence { ..sighting("412", width: 71), old_width: 40 }.is_likely_size()
}

test "a pair that lacks either width gets no points for size, and its size isn't odd" {
  widths: [(Width?, Width?); 3] = [(400, none), (none, 400), (none, none)]
  for (old_width, new_width) in widths {
    whole = Evidence { ..sighting("412"), old_width, new_width }
    expect whole.score() == 80 and whole.weakness() is none
    expect Evidence { ..sighting("417", gap: 500), old_width, new_width }.is_possible()
    expect not Evidence { ..sighting("417", gap: 501), old_width, new_width }.is_possible()
  }
}
