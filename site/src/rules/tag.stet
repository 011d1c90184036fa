// Tags, and how two of them compare when growth hides some of their digits.

import ./spelling
import ./zeros

pub const longest_tag = 12
const tag_characters = ascii_set_where(c => c is 'A'..='Z' | '0'..='9' | '?' | '-' | '_')

// A score is a share of a tag's digits, so it needs at least one, hidden or not.
pub type Tag = Text where it.size <= longest_tag and it.bytes.any(is_digit)

// Returns the tag in capitals and without a leading "#", or none if the text can't be a tag.
pub fn parse(text: Str) -> Tag? {
  tag = text.trim_prefix("#").upper_ascii()
  if not tag.bytes.all(c => tag_characters.has(c)) { return none }
  Tag.of(tag)
}

pub fn is_legible(tag: Str) -> Bool { not tag.has('?') }

// What's the same in every spelling of a tag.
pub fn outline(tag: [u8]) -> List<u8> { tag.filter(c => is_digit(c) and c != '0') }

// Two tags that agree in full have the same one. It's much quicker to compare than they are.
pub fn fingerprint(tag: [u8]) -> u16 { checksum(outline(tag)) }

fn checksum(bytes: [u8]) -> u16 {
  var sum: u16 = 0
  for byte in bytes { sum = sum *% 31 +% u16(byte) }

  sum
}

// How two tags compare at one place. A letter counts as a digit. The zero of 307 is stray against
// 3-7, which may or may not be short for 3-07.
pub type Digit = agrees | hidden | stray_zero | differs

// If only the `dashes_differ`, one of the digits is counted as wrong for it.
pub data Comparison { digits: List<Digit>, dashes_differ: Bool = false } where 1 <= digits.size

pub fn Comparison.count(self, kind: Digit) -> Size { @digits.count(digit => digit == kind) }

pub fn Comparison.is_exact(self) -> Bool { @digits.all(digit => digit == :agrees) }

pub fn Comparison.fits_as_well_as(self, other: Comparison) -> Bool {
  @count(:differs) == 0 and @count(:hidden) <= other.count(:hidden)
}

// Counts a digit as wrong, unless one is already.
pub fn Comparison.with_a_wrong_digit(self) -> Comparison {
  claim result.digits.has(:differs)

  var digits = @digits
  if not @digits.has(:differs) { digits[@digits.find(:agrees) else 0] = :differs }
  Comparison { ..self, digits }
}

pub fn compare(first: Tag, second: Tag) -> Comparison {
  spec ours = digits_of(first)
  spec theirs = digits_of(second)
  spec are_numbers = is_number(first) and is_number(second)
  spec are_in_parts = spelling.has_parts(first) and spelling.has_parts(second)
  spec fit_as_written = could_be_one_tag(ours, theirs) and not are_in_parts

  // Tags of one length are compared place by place, if they're numbers or fit that way.
  // A hidden digit counts neither way.
  claim if ours.size == theirs.size and (are_numbers or fit_as_written) {
    is_place_by_place(result.digits, ours, theirs)
  }

  // Whatever their lengths, nothing is held against two readings of what could be one tag.
  claim if fit_as_written { not result.digits.has(:differs) }

  // Two numbers that can't be one tag always differ somewhere, unless one is wholly overgrown.
  claim if are_numbers and not result.digits.has(:differs) {
    could_be_one_tag(ours, theirs) or ours.all(c => c == '?') or theirs.all(c => c == '?')
  }

  // So do any two tags, by the rules for the zeros and parts of those with letters or dashes.
  claim if not result.digits.has(:differs) {
    fit_as_written
      or spelling.could_be_same(first, second, are_in_parts)
      or ours.all(c => c == '?')
      or theirs.all(c => c == '?')
  }

  // Two tags that agree in full differ in nothing but zeros and dashes.
  claim if result.is_exact() { outline(first) == outline(second) }

  (a, b) = (digits_of(first), digits_of(second))

  // Nobody can count the digits of a tag that's wholly overgrown, so it fits one of any length.
  if a.all(c => c == '?') or b.all(c => c == '?') {
    return Comparison { digits: List.filled(max(a.size, b.size), Digit.hidden) }
  }

  // What holds of the digits' outlines holds of the tags'.
  proof dashes_leave_the_outline(first.bytes)
  proof dashes_leave_the_outline(second.bytes)
  if is_number(first) and is_number(second) { return compare_digits(a, b) }
  (our_parts, their_parts) = (parts_of(first), parts_of(second))
  if our_parts.size == 1 or their_parts.size == 1 { return compare_undashed(first, second) }
  if zeros.fit(first, second, by_parts: true) is some(fitted) { return fitted }

  // They can't be one tag, even if their parts fit as tags of their own, as with 1-? and 1-0A.
  compare_parts(our_parts, their_parts).with_a_wrong_digit()
}

spec fn is_place_by_place(digits: [Digit], ours: [u8], theirs: [u8]) -> Bool {
  digits.size == ours.size and every at, digit in digits {
    if ours[at] == '?' or theirs[at] == '?' {
      digit == :hidden
    } else if ours[at] == theirs[at] {
      digit == :agrees
    } else {
      digit == :differs
    }
  }
}

// Counting from the right, with any dropped zeros put back, no two legible digits disagree.
spec fn could_be_one_tag(ours: [u8], theirs: [u8]) -> Bool {
  every place in 1..=max(ours.size, theirs.size) {
    (a, b) = (ours.get(ours.size - place) else '0', theirs.get(theirs.size - place) else '0')
    a == b or a == '?' or b == '?'
  }
}

// If a part was left out, it may have been at either end.
fn compare_parts(a: [Part], b: [Part]) -> Comparison {
  require 1 <= a.size <= longest_tag, 1 <= b.size <= longest_tag

  (longer, shorter) = if a.size >= b.size { (a, b) } else { (b, a) }
  from_left = line_up_parts(longer, shorter, 0)
  if a.size == b.size { return from_left }
  closer(from_left, line_up_parts(longer, shorter, longer.size - shorter.size))
}

fn line_up_parts(longer: [Part], shorter: [Part], offset: Size) -> Comparison {
  require 1 <= longer.size <= longest_tag

  var digits = List<Digit>()
  for at, part in longer {
    digits.extend(match shorter.get(at - offset) {
      some(opposite) => compare_undashed(part.digits, opposite.digits).digits
      none => List.filled(part.digits.size, Digit.differs)
    })
  }

  Comparison { digits }
}

fn compare_undashed(first: [u8], second: [u8]) -> Comparison {
  proved require first.size <= longest_tag, first.any(is_digit)
  proved require second.size <= longest_tag, second.any(is_digit)
  spec ours = digits_of(first)
  spec theirs = digits_of(second)
  claim if could_be_one_tag(ours, theirs) { result == compare_digits(ours, theirs) }
  claim result.digits.size <= 2 * longest_tag
  claim if result.is_exact() { outline(first) == outline(second) }

  proof dashes_leave_the_outline(first)
  proof dashes_leave_the_outline(second)
  as_written = compare_digits(digits_of(first), digits_of(second))
  if not as_written.digits.has(:differs) { return as_written }
  if zeros.fit(first, second) is some(fitted) { return fitted }

  // A digit is wrong, but the others may only seem so because zeros have pushed them along.
  without_zeros = compare_digits(bare(first), bare(second))
  if without_zeros.digits.has(:differs) { closer(as_written, without_zeros) } else { as_written }
}

fn closer(take first: Comparison, take second: Comparison) -> Comparison {
  if second.count(:differs) < first.count(:differs) { second } else { first }
}

fn compare_digits(a: [u8], b: [u8]) -> Comparison {
  require 1 <= a.size <= longest_tag, 1 <= b.size <= longest_tag
  claim if a.size == b.size { is_place_by_place(result.digits, a, b) }
  claim result.digits.has(:differs) != could_be_one_tag(a, b)
  claim if result.is_exact() { outline(a) == outline(b) }

  (longer, shorter) = if a.size >= b.size { (a, b) } else { (b, a) }

  // A spreadsheet turns 042 into 42.
  trimmed = longer[min(leading_zeros(longer), longer.size - shorter.size)..]

  proof zeros_leave_the_outline(longer, longer.size - trimmed.size)

  // Growth may hide those zeros too.
  extra = trimmed.size - shorter.size
  if trimmed[..extra].all(c => c is '0' | '?') {
    padded = line_up(trimmed, List.filled(extra, u8('0')) + shorter, 0)
    prove if padded.is_exact() { extra == 0 and trimmed == shorter }
    if not padded.digits.has(:differs) { return padded }
  }

  // If a digit was left out, it may have been at either end.
  closer(line_up(trimmed, shorter, 0), line_up(trimmed, shorter, extra))
}

fn line_up(longer: [u8], shorter: [u8], offset: Size) -> Comparison {
  require 1 <= longer.size <= longest_tag

  // With no difference, every digit has one opposite it, and the two could be the same.
  claim if not result.digits.has(:differs) {
    offset == 0 and shorter.size >= longer.size and every at in 0..longer.size {
      longer[at] == shorter[at] or longer[at] == '?' or shorter[at] == '?'
    }
  }

  claim if result.is_exact() and shorter.size <= longer.size { longer == shorter }

  Comparison {
    digits: List.filled_by(longer.size, at => compare_digit(longer[at], shorter.get(at - offset))),
  }
}

proof fn dashes_leave_the_outline(tag: [u8]) {
  claim outline(digits_of(tag)) == outline(tag)

  if tag.size > 0 { dashes_leave_the_outline(tag[..tag.size - 1]) }
}

proof fn zeros_leave_the_outline(tag: [u8], count: Size) {
  require count <= tag.size, every at in 0..count { tag[at] == '0' }
  claim outline(tag[count..]) == outline(tag)
}

pub fn compare_digit(digit: u8, opposite: u8?) -> Digit {
  other = opposite else return :differs
  if digit == '?' or other == '?' { :hidden } else if digit == other { :agrees } else { :differs }
}

fn leading_zeros(digits: [u8]) -> Size { digits.find_where(c => c != '0') else digits.size }

fn digits_of(tag: [u8]) -> List<u8> { tag.filter(is_digit) }

type Part { digits: List<u8> }
  claim @digits.size <= longest_tag and @digits.any(is_digit)

// Only a dash between two numerals ends a part, so A-1-12 has the parts A1 and 12.
fn parts_of(tag: Tag) -> List<Part> {
  claim 1 <= result.size <= longest_tag
  claim (result.size > 1) == spelling.has_parts(tag)

  var parts = List<Part>(), part = List<u8>(), follows_dash = false
  for at, character in tag.bytes {
    invariant parts.size + part.size <= at

    // A part has been ended just when another has started.
    invariant (parts.size > 0) == any earlier in 0..at { spelling.starts_part(tag, earlier) }
    invariant is_numeral(part.last()) == spelling.follows_numeral(tag, at)
    invariant follows_dash == (at > 0 and not is_digit(tag[at - 1]))

    if follows_dash and is_numeral(part.last()) and is_numeral(character) {
      parts.push(Part { digits: part })
      part = []
    }

    follows_dash = not is_digit(character)
    if not follows_dash { part.push(character) }
  }

  parts.push(Part { digits: part })
  parts
}

// A tag's digits, without the zeros at the start of its numbers.
fn bare(tag: [u8]) -> List<u8> {
  proved require tag.size <= longest_tag, tag.any(is_digit)
  claim 1 <= result.size <= tag.size

  var kept = List<u8>(), is_at_start = true
  for at, character in tag {
    invariant kept.size <= at and (kept.size >= 1 or tag[at..].any(is_digit))

    if character == '0' and is_at_start and is_numeral(tag.get(at + 1)) { continue }
    if is_digit(character) { kept.push(character) }
    is_at_start = not is_numeral(character)
  }

  kept
}

fn is_number(tag: Str) -> Bool { tag.bytes.all(c => is_numeral(c)) }

// A hidden digit may be one.
pub fn is_numeral(character: u8?) -> Bool { character is some('0'..='9' | '?') }

pub fn is_digit(character: u8) -> Bool { character is not '-' | '_' }
