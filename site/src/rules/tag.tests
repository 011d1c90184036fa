test "a tag is read in capitals, without its number sign" {
  expect parse("#a-1?") == "A-1?"
  expect parse("???") == "???"
  expect parse(each("", "#", "--", "4.5", "4é2", "1234567890123")) is none
}

test "each digit agrees, differs or is hidden" {
  expect compare("412", "4?7").digits == [:agrees, :hidden, :differs]
  expect compare("?12", "?1?").digits == [:hidden, :agrees, :hidden]
}

test "a wholly overgrown tag fits a tag of any length" {
  expect compare("412", each("?", "???", "?????")).digits.all(digit => digit == :hidden)
}

test "dashes and dropped zeros make no difference" {
  expect compare("A-12", "A12").is_exact()
  expect compare("0042", "42").is_exact()
  expect not compare("420", "42").is_exact()
}

test "a dropped zero that's overgrown is still a hidden digit" {
  expect compare("42", "?42") == compare("042", "?42")
  expect compare("7", "??7").digits == [:hidden, :hidden, :agrees]
}

test "a digit that was left out at either end is one difference" {
  expect compare("412", "41").digits == [:agrees, :agrees, :differs]
  expect compare("412", "12").digits == [:differs, :agrees, :agrees]
}

test "the order of the two tags doesn't matter" (a: u16, b: u16) {
  (first, second) = ("{a}".replace("1", "?"), "{b}".replace("2", "?"))
  expect compare(first, second) == compare(second, first)
}

// The spaces in `shape` are where its two numbers start.
fn with_zeros(shape: Str) -> List<Tag> {
  [start, middle, end] = shape.split(' ').list() else panic("a shape has two spaces")
  zeros = ["", "0", "00"]
  zeros.flat_map(first => zeros.map(second => Tag("{start}{first}{middle}{second}{end}")))
}

fn with_one_hidden(tag: Tag) -> List<Tag> {
  places = List.filled_by(tag.size, at => at).filter(at => tag[at] is not '-' | '_')
  places.map(at => Tag("{tag[..at]}?{tag[at + 1..]}"))
}

test "a tag fits itself, however its zeros are written and whichever digit is hidden" {
  spellings = with_zeros(each("T 1- 7", " 3_ 20", "A- 10- 2", "B 4C 102", " 5A 0", " 1- 2-A"))
  for registered in spellings {
    for seen in spellings {
      expect compare(registered, seen).is_exact()
      for overgrown in with_one_hidden(seen) {
        expect compare(registered, overgrown).digits.filter(it => it != :agrees) == [:hidden]
      }
    }
  }
}

// Every tag of up to `size` of these characters, with no dash at either end.
fn small_tags(size: Int) -> List<Tag> {
  var found = List<Text>(), latest: List<Text> = ["A", "0", "1"]
  for _ in 0..size {
    found.extend(latest)
    latest = latest.flat_map(tag => ["A", "0", "1", "-"].map(next => "{tag}{next}"))
  }

  found.filter(tag => not tag.ends_with("-")).map(tag => Tag(tag))
}

// A slow model: all that `tag` can become as zeros are dropped from its start, or a number's.
fn with_fewer_zeros(tag: Str) -> List<Text> {
  var found: List<Text> = [tag]
  for at in 0..tag.size - 1 {
    starts_number = at == 0 or (not tag[at - 1].is_digit() and tag[at + 1].is_digit())
    if starts_number and tag[at] == '0' {
      found.extend(with_fewer_zeros("{tag[..at]}{tag[at + 1..]}"))
    }
  }

  found
}

fn undashed_spellings(tag: Str) -> List<Text> {
  with_fewer_zeros(tag).flat_map(it => with_fewer_zeros(it.replace("-", "")))
}

// The spellings of each of a legible tag's parts, which end at a dash between two numerals.
fn spellings_by_part(tag: Str) -> List<List<Text>> {
  var parts: List<Text> = [""]
  for piece in tag.split('-').list().filter(it => not it.is_empty()) {
    if piece[0].is_digit() and parts[parts.size - 1].bytes.last() is some('0'..='9') {
      parts.push("")
    }

    parts[parts.size - 1].add(piece)
  }

  parts.map(part => with_fewer_zeros(part))
}

fn share_a_spelling(ours: [Text], theirs: [Text]) -> Bool { ours.any(it => theirs.has(it)) }

test "legible tags are the same just when their parts are, and one digit out if only dashes differ" {
  tags = small_tags(4) + small_tags(5).filter(tag => tag.bytes.count(c => c == '-') == 2)
  models = tags.map(tag => (tag, undashed_spellings(tag), spellings_by_part(tag)))
  (first, our_spellings, ours) = each(models)
  for (second, their_spellings, theirs) in models {
    agree_undashed = share_a_spelling(our_spellings, their_spellings)
    parts_agree = min(ours.size, theirs.size) == 1
      or (ours.size == theirs.size
        and List.filled_by(ours.size, at => share_a_spelling(ours[at], theirs[at])).all(it => it))
    found = compare(first, second)
    expect found.is_exact() == (agree_undashed and parts_agree)
    if agree_undashed and not parts_agree { expect found.count(:differs) == 1 }
  }
}

test "a tag with a hidden digit only fits one that it could turn out to be" {
  tags = small_tags(4)
  for overgrown in with_one_hidden(each(tags.filter(tag => tag.size > 1))) {
    for other in tags.filter(tag => compare(overgrown, tag).count(:differs) == 0) {
      cleaned = ["A", "0", "1"].map(digit => Tag(overgrown.replace("?", digit)))
      expect cleaned.any(tag => compare(tag, other).count(:differs) == 0)
    }
  }
}

test "a misread digit is one difference, with or without the zeros" {
  expect compare("A-012", each("A-13", "A-013", "A-0013", "A-112", "B12")).count(:differs) == 1
}

test "tags that both have parts count their wrong digits part by part" {
  expect compare("1-12", each("1-13", "01_013", "2-12", "1-2", "1-12-3", "4-1-12")).count(:differs)
    == 1
  expect compare("1-12", each("11-3", "1-1-3", "100-12", "2-13")).count(:differs) > 1
  expect not compare("1-12", "1-13").dashes_differ
}

test "a dash in another place is one wrong digit, with hidden digits and dropped zeros too" {
  found = compare("1-12", each("11-2", "11_2", "1-1-2", "11-?", "?1-2", "011-02"))
  expect found.dashes_differ and found.count(:differs) == 1
}

test "a dash beside a letter is ignored, even if the letter is hidden" {
  expect compare(each("A-1-12", "A1-12"), each("A-1-12", "?-1-12", "?1-12")).count(:differs) == 0
  expect compare("A-112", "A1-12").is_exact()
}

test "the order of two tags doesn't matter when they have letters and dashes" {
  tags = small_tags(4)
  for first in with_one_hidden(each(tags)) {
    for second in tags {
      (forward, backward) = (compare(first, second), compare(second, first))
      expect Digit.all.map(it => forward.count(it)) == Digit.all.map(it => backward.count(it))
    }
  }
}

// Otherwise the claim on `compare` could hold just because its rule lets too much through.
test "the rule for what could be one tag allows no two that have a digit counted wrong" {
  tags = small_tags(4) + small_tags(5).filter(tag => tag.bytes.count(c => c == '-') == 2)
  legible = each(tags)
  for first in with_one_hidden(legible) + [legible] {
    for second in tags.filter(it => compare(first, it).digits.has(:differs)) {
      by_parts = parts_of(first).size > 1 and parts_of(second).size > 1
      claim not spelling.could_be_same(first, second, by_parts)
    }
  }
}
