fn of(before: Str, after: Str) -> (Size, Size, Size) {
  found = between(before.bytes, after.bytes)
  (found.earliest, found.start, found.end)
}

test of {
  "abc", "aXYc" => (1, 1, 3)
  "abc", "ac"   => (1, 1, 1)
  "", "ab"      => (0, 0, 2)
  "abc", "abbc" => (1, 2, 3)
  "abbc", "abc" => (1, 2, 2)
}
