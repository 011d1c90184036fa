test "a tag is read in capitals, without its number sign" {
  expect parse("#a-1?") == "A-1?"
  expect parse("???") == "???"
  expect parse(each("", "#", "--", "4.5", "4é2", "1234567890123")) is none
}

test "each digit agrees, differs or is hidden" {
  expect compare("412", "4?7").digits == [:agrees, :hidden, :differs]
  expect compare("?12", "?1?").digits == [:hidden, :agrees, :hidden]
}

test "a wholly overgrown tag fits a tag of any length" {
  expect compare("412", each("?", "???", "?????")).digits.all(digit => digit == :hidden)
}

test "dashes and dropped zeros make no difference" {
  expect compare("A-12", "A12").is_exact()
  expect compare("0042", "42").is_exact()
  expect not compare("420", "42").is_exact()
}

test "a dropped zero that's overgrown is still a hidden digit" {
  expect compare("42", "?42") == compare("042", "?42")
  expect compare("7", "??7").digits == [:hidden, :hidden, :agrees]
}

test "a digit that was left out at either end is one difference" {
  expect compare("412", "41").digits == [:agrees, :agrees, :differs]
  expect compare("412", "12").digits == [:differs, :agrees, :agrees]
}

test "the order of the two tags doesn't matter" (a: u16, b: u16) {
  (first, second) = ("{a}".replace("1", "?"), "{b}".replace("2", "?"))
  expect compare(first, second) == compare(second, first)
}
