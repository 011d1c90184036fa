// Tags, and how two of them compare when growth hides some of their digits.

import ./zeros

const longest_tag = 12
const tag_characters = ascii_set_where(c => c is 'A'..='Z' | '0'..='9' | '?' | '-' | '_')

// A score is a share of a tag's digits, so it needs at least one, hidden or not.
pub type Tag = Text where it.size <= longest_tag and it.bytes.any(is_digit)

// Returns the tag in capitals and without a leading "#", or none if the text can't be a tag.
pub fn parse(text: Str) -> Tag? {
  tag = text.trim_prefix("#").upper_ascii()
  if not tag.bytes.all(c => tag_characters.has(c)) { return none }
  Tag.of(tag)
}

pub fn is_legible(tag: Str) -> Bool { not tag.has('?') }

// What's the same in every spelling of a tag. It's quicker to compare than the tags are.
pub fn outline(tag: Str) -> List<u8> { tag.bytes.filter(c => is_digit(c) and c != '0') }

// How two tags compare at one place. A letter counts as a digit. The zero of 307 is stray against
// 3-7, which may or may not be short for 3-07.
pub type Digit = agrees | hidden | stray_zero | differs

pub data Comparison { digits: List<Digit> } where 1 <= digits.size <= longest_tag

pub fn Comparison.count(self, kind: Digit) -> Size { @digits.count(digit => digit == kind) }

pub fn Comparison.is_exact(self) -> Bool { @digits.all(digit => digit == :agrees) }

pub fn Comparison.fits_as_well_as(self, other: Comparison) -> Bool {
  @count(:differs) == 0 and @count(:hidden) <= other.count(:hidden)
}

pub fn compare(first: Tag, second: Tag) -> Comparison {
  spec ours = digits_of(first)
  spec theirs = digits_of(second)
  spec are_numbers = is_number(first) and is_number(second)

  // Tags of one length are compared place by place, unless that fails and they could have zeros
  // inside. A hidden digit counts neither way.
  claim if ours.size == theirs.size and (are_numbers or could_be_one_tag(ours, theirs)) {
    result.digits.size == ours.size and every at, digit in result.digits {
      if ours[at] == '?' or theirs[at] == '?' {
        digit == :hidden
      } else if ours[at] == theirs[at] {
        digit == :agrees
      } else {
        digit == :differs
      }
    }
  }

  // Whatever their lengths, nothing is held against two readings of what could be one tag.
  claim if could_be_one_tag(ours, theirs) { not result.digits.has(:differs) }

  // Two numbers that can't be one tag always differ somewhere, unless one is wholly overgrown.
  claim if are_numbers and not result.digits.has(:differs) {
    could_be_one_tag(ours, theirs) or ours.all(c => c == '?') or theirs.all(c => c == '?')
  }

  (a, b) = (digits_of(first), digits_of(second))

  // Nobody can count the digits of a tag that's wholly overgrown, so it fits one of any length.
  if a.all(c => c == '?') or b.all(c => c == '?') {
    return Comparison { digits: List.filled(max(a.size, b.size), Digit.hidden) }
  }

  as_written = compare_digits(a, b)
  if not as_written.digits.has(:differs) or (is_number(first) and is_number(second)) {
    return as_written
  }

  if zeros.fit(first, second) is some(digits) { return Comparison { digits } }
  without_zeros = compare_digits(bare(first), bare(second))
  if 0 < without_zeros.count(:differs) < as_written.count(:differs) {
    without_zeros
  } else {
    as_written
  }
}

// Counting from the right, with any dropped zeros put back, no two legible digits disagree.
spec fn could_be_one_tag(ours: [u8], theirs: [u8]) -> Bool {
  every place in 1..=max(ours.size, theirs.size) {
    (a, b) = (ours.get(ours.size - place) else '0', theirs.get(theirs.size - place) else '0')
    a == b or a == '?' or b == '?'
  }
}

fn compare_digits(a: [u8], b: [u8]) -> Comparison {
  require 1 <= a.size <= longest_tag, 1 <= b.size <= longest_tag

  (longer, shorter) = if a.size >= b.size { (a, b) } else { (b, a) }

  // A spreadsheet turns 042 into 42.
  trimmed = longer[min(leading_zeros(longer), longer.size - shorter.size)..]

  // Growth may hide those zeros too.
  extra = trimmed.size - shorter.size
  if trimmed[..extra].all(c => c is '0' | '?') {
    padded = line_up(trimmed, List.filled(extra, u8('0')) + shorter, 0)
    if not padded.digits.has(:differs) { return padded }
  }

  // If a digit was left out, it may have been at either end.
  from_left = line_up(trimmed, shorter, 0)
  from_right = line_up(trimmed, shorter, extra)
  if from_right.count(:differs) < from_left.count(:differs) { from_right } else { from_left }
}

fn line_up(longer: [u8], shorter: [u8], offset: Size) -> Comparison {
  require 1 <= longer.size <= longest_tag

  // With no difference, every digit has one opposite it, and the two could be the same.
  claim if not result.digits.has(:differs) {
    offset == 0 and shorter.size >= longer.size and every at in 0..longer.size {
      longer[at] == shorter[at] or longer[at] == '?' or shorter[at] == '?'
    }
  }

  Comparison {
    digits: List.filled_by(longer.size, at => compare_digit(longer[at], shorter.get(at - offset))),
  }
}

pub fn compare_digit(digit: u8, opposite: u8?) -> Digit {
  other = opposite else return :differs
  if digit == '?' or other == '?' { :hidden } else if digit == other { :agrees } else { :differs }
}

fn leading_zeros(digits: [u8]) -> Size { digits.find_where(c => c != '0') else digits.size }

fn digits_of(tag: Str) -> List<u8> { tag.bytes.filter(is_digit) }

// A tag's digits, without the zeros at the start of its numbers.
fn bare(tag: Tag) -> List<u8> {
  claim 1 <= result.size <= tag.size

  var kept = List<u8>(), is_at_start = true
  for at, character in tag.bytes {
    is_spare = character == '0' and is_at_start and tag.bytes.get(at + 1) is some('0'..='9' | '?')
    if is_spare { continue }
    if is_digit(character) { kept.push(character) }
    is_at_start = character is not '0'..='9' | '?'
  }

  kept
}

fn is_number(tag: Str) -> Bool { tag.bytes.all(c => c is '0'..='9' | '?') }

pub fn is_digit(character: u8) -> Bool { character is not '-' | '_' }
